fn summary(xml: Str) -> Text {
  var reader = Reader(xml), found = List<Text>()
  while reader.next() is some(token) {
    match token {
      :start(tag) => {
        found.push("start {tag.name.prefix},{tag.name.local}")
        for each in tag.attributes { found.push("{each.name.spelling}={each.value}") }
        if tag.is_empty { found.push("empty") }
      }
      :end(spelling) => found.push("end {spelling}")
      :text(text) | :space(text) | :comment_or_instruction(text) => found.push(text)
    }
  }

  found.join("|")
}

test summary {
  `<p:a b = 'x"' p:c=">"><é /></p:a >`          => `start p,a|b=x"|p:c=>|start ,é|empty|end p:a`
  "&lt;&gt;&amp;&quot;&apos;&#233;&#x0001F600;" => "<>&\"'é😀"
  "a\r\nb\rc&#13;"                              => "a\nb\nc\r"
  "<a b='\r\n\t&#10;'>"                         => "start ,a|b=  \n"
  "<![CDATA[<&amp;]]]>"                         => "<&amp;]"
  "<!-- <a> --><?xml-model a?>"                 => "<!-- <a> -->|<?xml-model a?>"
  "\u{feff}<?xml version='1.0' ?><a>"           => "start ,a"
}

test "any of XML's spaces can be wherever one can" {
  gap = each(" ", "\t", "\n", "\r", "\r\n\t ")
  expect summary("<a{gap}b{gap}={gap}'c'{gap}></a{gap}>") == "start ,a|b=c|end a"
  expect summary("<?xml{gap}version='1.1'{gap}encoding='UTF-16'{gap}?>\n") == "\n"
  expect summary("<?a{gap}b?>") == "<?a{gap}b?>"
}

test "only the first byte order mark is dropped" {
  expect summary("\u{feff}\u{feff}a") == "\u{feff}a"
}

test "no instruction can be called xml, in any case" {
  target = each("xml", "XML", "xMl")
  expect summary("<a><?{target} version='1.0'?>") fails :malformed_fragment(:bad_instruction, 3)
}

test "broken tags are refused, with their place" {
  broken = each(
    "<",
    "<a",
    "< a>",
    "<a b>",
    "<a b=c>",
    "<a b='<'>",
    "<a b=''c=''>",
    "<a:b:c>",
    "<:a>",
    "<1:a>",
    "<a:1>",
    "</a b>",
  )
  expect summary("<é>{broken}") fails :malformed_fragment(:bad_tag, 4)
}

test "a reference has to stand for a character that XML allows" {
  broken = each(
    "&",
    "&amp",
    "&nbsp;",
    "&#;",
    "&#X41;",
    "&#+65;",
    "&#0;",
    "&#xD800;",
    "&#xFFFE;",
    "&#x100000041;",
  )
  expect summary(broken) fails :malformed_fragment(:bad_reference, 0)
  expect summary("<a b='{broken}'>") fails :malformed_fragment(:bad_reference, 0)
}

test "other broken markup is refused" {
  expect summary(each("<!-->", "<!-- a -- b -->", "<!-- a --->")) fails :malformed_fragment(
    :bad_comment,
    0,
  )
  expect summary(each("<?a", "<? a?>", " <?XML?>", "<?xml ><a/><?b?>")) fails :malformed_fragment(
    :bad_instruction, _,
  )
  expect summary(each("<![CDATA[a", "a]]>")) fails :malformed_fragment(:bad_cdata, 0)
  expect summary("<!DOCTYPE a><a/>") fails :malformed_fragment(:doctype, 0)
  expect summary("<!--\u{1}-->") fails :forbidden_character('\u{1}')
}

test "a broken XML declaration is blamed as one, where it begins" {
  expect summary("<?xml version=1.0?>") fails :malformed_fragment(:bad_instruction, 0)
  expect summary("\u{feff}<?xml version='1.0'>") fails :malformed_fragment(:bad_instruction, 3)
}
