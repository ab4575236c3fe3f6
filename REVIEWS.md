# Reviews

## 2027-01-06, at b1dd5e1
**No bug was found.**

### What was tried
All of it went through a separate program that adds the package as a user would.
- 40,000 random documents, byte for byte against a model of the rules in README.md and NOTES.md. They had up to 30 namespaces, clashing and reserved prefixes, ns1 to ns30 taken in any order, names in values and text, refused calls, drains and indents.
- 234,000 odd or broken fragments, against Expat: references, comments, instructions, CDATA, line ends and reserved namespaces. The verdicts agreed, and the 42,000 well-formed ones read the same once spliced.
- About 1,600 real XML files, spliced into an element with a default namespace, and as an indented root. Each read back the same, but for the whitespace in gap 4. Another 260 were refused for their DOCTYPE, as README.md says.
- Fifteen kinds of large input, such as a deeply rebound prefix, a huge default namespace and many refusals on a wide tag. At 400,000 items, each took under a second, and about four times as long as at 100,000.
- README.md's three whole examples print what it shows.

### For the owner to decide
README.md or NOTES.md names each of these gaps, but they could hurt a user. The worst are first.
1. **A list of names from two namespaces is refused.** Start Types, name n:Camera in urn:net, text " ", name p:Printer in urn:print. The last call fails with `:namespace_not_in_scope`, unless urn:print was declared first. The ticket says that names can be repeated and mixed with text, and lists no such refusal. This is the open question in NOTES.md.
2. **A fragment can change its meaning without warning.** Start a in urn:host with no preference, and splice `<v type="ns1:T"/>`. That gives `<ns1:a xmlns:ns1="urn:host"><v type="ns1:T"/></ns1:a>`, so T is now in urn:host. Likewise `<p href="x">Hi</p>` takes on the document's xml:lang and xml:base, so its language and its link change.
3. **An indent changes prose that begins with markup, unless the caller remembers `keep_inline`.** With an indent, start p, element b "un", element i "able", end. Nothing is refused, and the word is split over two lines. Splicing `<b>No</b> <i>way</i>` there swaps its space for a line break and an indent.
4. **A file with no `<?xml … ?>` brings its last line feed along as text.** Splicing `<b/>` and a line feed into a, with no indent, gives that line feed before `</a>`. Nine of the real files gained whitespace in this way.
5. **`declare` does nothing for no namespace, if that prefers a prefix.** Start a in urn:x as the default, `declare(Namespace("", "p"))`, text "x ", and then a name in that namespace as text. It's refused, with advice to call `declare`. So README.md's loop for a list fails for such a name, though it works with `Namespace("")`.
6. **A name runs into the text before it.** With p declared, text "x" and then the name p:b gives `xp:b`, which has another prefix. The ticket asks for nothing to be written around a name.
7. **An XML 1.1 fragment is read as 1.0.** In `<?xml version="1.1"?><b>x…y</b>`, with U+0085 for the dots, that character means a line feed. Once spliced, it's U+0085.
8. **Some names that are accepted can't be read by Python.** Expat refuses the document `<ș/>`, which XML 1.0's fifth edition allows.
