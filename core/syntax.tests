test first_forbidden {
  ""            => none
  "\t\n\r \u{7f}\u{85}\u{d7ff}\u{e000}\u{fffd}\u{10000}\u{10ffff}" => none
  "a\u{0}"      => '\u{0}'
  "é\u{b}\u{c}" => '\u{b}'
  "\u{1f}"      => '\u{1f}'
  "\u{fffe}"    => '\u{fffe}'
  "\u{ffff}"    => '\u{ffff}'
}

test "names may be in any script" {
  expect is_ncname(each("a", "_", "a-1.b", "größe", "名前", "a\u{b7}", "e\u{301}", "\u{10000}"))
}

test "a name has no colon, space or markup, and starts with a letter" {
  expect not is_ncname(
    each("", "a:b", "a b", "a>", "1a", "-a", ".a", "\u{301}e", "a×b", "a\u{37e}")
  )
}

test "only XML's four spaces are whitespace" {
  expect is_whitespace(" \t\r\n")
  expect not is_whitespace(each(" a", "\u{c}", "\u{a0}"))
}

test "text and values escape what a parser would change" {
  var text = "", value = ""
  add_text(edit text, "é<&]]>\"'\t\r\n")
  add_value(edit value, "é<&]]>\"'\t\r\n")
  expect text == "é&lt;&amp;]]&gt;\"'\t&#13;\n"
  expect value == "é&lt;&amp;]]&gt;&quot;'&#9;&#13;&#10;"
}
