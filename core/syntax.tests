test first_forbidden {
  ""            => none
  "\t\n\r \u{7f}\u{85}\u{d7ff}\u{e000}\u{fffd}\u{10000}\u{10ffff}" => none
  "a\u{0}"      => '\u{0}'
  "é\u{b}\u{c}" => '\u{b}'
  "\u{1f}"      => '\u{1f}'
  "\u{fffe}"    => '\u{fffe}'
  "\u{ffff}"    => '\u{ffff}'
}

test "names may be in any script" {
  expect is_ncname(each("a", "_", "a-1.b", "größe", "名前", "a\u{b7}", "e\u{301}", "\u{10000}"))
}

test "a name has no colon, space or markup, and starts with a letter" {
  expect not is_ncname(
    each("", "a:b", "a b", "a>", "1a", "-a", ".a", "\u{301}e", "a×b", "a\u{37e}")
  )
}

// Each gap between the standard's ranges above ASCII, by its first and last characters.
const gaps: List<(Int, Int)> = [
  (0x7B, 0xB6),
  (0xB8, 0xBF),
  (0xD7, 0xD7),
  (0xF7, 0xF7),
  (0x37E, 0x37E),
  (0x2000, 0x200B),
  (0x200E, 0x203E),
  (0x2041, 0x206F),
  (0x2190, 0x2BFF),
  (0x2FF0, 0x3000),
  (0xE000, 0xF8FF),
  (0xFDD0, 0xFDEF),
  (0xFFFE, 0xFFFF),
  (0xF0000, 0x10FFFF),
]

fn continues_name(code: Int) -> Bool { Char.of(u32(code)) is some(c) and is_ncname("a{c}") }

test "a name's characters stop at both ends of each gap" {
  (first, last) = each(gaps)
  expect not continues_name(first) and not continues_name(last)
  expect continues_name(if first == 0xE000 { 0xD7FF } else { first - 1 })
  expect last == 0x10FFFF or continues_name(last + 1)
}

test "only XML's four spaces are whitespace" {
  expect is_whitespace(" \t\r\n")
  expect not is_whitespace(each(" a", "\u{c}", "\u{a0}"))
}

test "text and values escape what a parser would change" {
  var text = "", value = ""
  add_text(edit text, "é<&]]>\"'\t\r\n")
  add_value(edit value, "é<&]]>\"'\t\r\n")
  expect text == "é&lt;&amp;]]&gt;\"'\t&#13;\n"
  expect value == "é&lt;&amp;]]&gt;&quot;'&#9;&#13;&#10;"
}
