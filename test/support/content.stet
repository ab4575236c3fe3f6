// Random XML content, with few enough names that they often clash. Some of it is malformed, as when
// it uses a prefix that it hasn't declared.

import random { Rng }

const names: List<Text> = ["a", "é", "b", "p:a", "q:a", "xml:a"]
const declarations: List<Text> = ["xmlns", "xmlns:p", "xmlns:q"]
pub const uris: List<Text> = ["A", "B", "&#65;", "A", "B", ""]
const gaps: List<Text> = [" ", "\t", "\n", "\r", " \r\n"]
const values: List<Text> = ["name(x)", "name(p:x)", "path(q:x)", "\r\n\t&#9;&#13;", "\">&lt;"]

const leaves: List<Text> = [
  "]]", ">", "\r", "\n", "&#xD;&amp;", "<![CDATA[<\r\n]]>", "<!--c-\r-d-->", "<?t d?>", "<?t\td?>",
]

pub fn any_content(edit rng: Rng) -> Text {
  var xml = ""
  add_content(edit xml, edit rng, 3)
  xml
}

pub fn pick<T: Copy>(edit rng: Rng, choices: [T]) -> T { choices[rng.below(choices.size)] }

fn add_content(edit xml: Text, edit rng: Rng, depth: Size) {
  decreases depth

  for _ in 0..=rng.below(2) {
    if depth == 0 or rng.below(3) == 0 {
      xml.add(pick(edit rng, leaves))
      continue
    }

    name = pick(edit rng, names)
    xml.add("<{name}")
    for _ in 0..rng.below(3) {
      xml.add("{pick(edit rng, gaps)}{pick(edit rng, names)}='{pick(edit rng, values)}'")
    }

    for declaration in declarations {
      if rng.below(3) > 0 { xml.add("\n{declaration} = \"{pick(edit rng, uris)}\"") }
    }

    if rng.below(3) == 0 {
      xml.add("/>")
    } else {
      xml.add(">")

      // allow(deep-input): the depth starts at 3.
      add_content(edit xml, edit rng, depth - 1)
      xml.add("</{name}{if rng.below(4) == 0 { pick(edit rng, gaps) } else { "" }}>")
    }
  }
}
