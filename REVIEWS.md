# Reviews

## 2027-01-06, at b1dd5e1
**No bug was found.**

### What was tried
All of it went through a separate program that adds the package as a user would.
- 40,000 random documents, byte for byte against a model of the rules in README.md and NOTES.md. They had up to 30 namespaces, clashing and reserved prefixes, ns1 to ns30 taken in any order, names in values and text, refused calls, drains and indents.
- 234,000 odd or broken fragments, against Expat: references, comments, instructions, CDATA, line ends and reserved namespaces. The verdicts agreed, and the 42,000 well-formed ones read the same once spliced.
- About 1,600 real XML files, spliced into an element with a default namespace, and as an indented root. Each read back the same, but for the whitespace in gap 4. Another 260 were refused for their DOCTYPE, as README.md says.
- Fifteen kinds of large input, such as a deeply rebound prefix, a huge default namespace and many refusals on a wide tag. At 400,000 items, each took under a second, and about four times as long as at 100,000.
- README.md's three whole examples print what it shows.

### For the owner to decide
README.md or NOTES.md names each of these gaps, but they could hurt a user. The worst are first.
1. **A list of names from two namespaces is refused.** Start Types, name n:Camera in urn:net, text " ", name p:Printer in urn:print. The last call fails with `:namespace_not_in_scope`, unless urn:print was declared first. The ticket says that names can be repeated and mixed with text, and lists no such refusal. This is the open question in NOTES.md.
2. **A fragment can change its meaning without warning.** Start a in urn:host with no preference, and splice `<v type="ns1:T"/>`. That gives `<ns1:a xmlns:ns1="urn:host"><v type="ns1:T"/></ns1:a>`, so T is now in urn:host. Likewise `<p href="x">Hi</p>` takes on the document's xml:lang and xml:base, so its language and its link change.
3. **An indent changes prose that begins with markup, unless the caller remembers `keep_inline`.** With an indent, start p, element b "un", element i "able", end. Nothing is refused, and the word is split over two lines. Splicing `<b>No</b> <i>way</i>` there swaps its space for a line break and an indent.
4. **A file with no `<?xml … ?>` brings its last line feed along as text.** Splicing `<b/>` and a line feed into a, with no indent, gives that line feed before `</a>`. Nine of the real files gained whitespace in this way.
5. **`declare` does nothing for no namespace, if that prefers a prefix.** Start a in urn:x as the default, `declare(Namespace("", "p"))`, text "x ", and then a name in that namespace as text. It's refused, with advice to call `declare`. So README.md's loop for a list fails for such a name, though it works with `Namespace("")`.
6. **A name runs into the text before it.** With p declared, text "x" and then the name p:b gives `xp:b`, which has another prefix. The ticket asks for nothing to be written around a name.
7. **An XML 1.1 fragment is read as 1.0.** In `<?xml version="1.1"?><b>x…y</b>`, with U+0085 for the dots, that character means a line feed. Once spliced, it's U+0085.
8. **Some names that are accepted can't be read by Python.** Expat refuses the document `<ș/>`, which XML 1.0's fifth edition allows.

## 2027-01-06, at 6fcf219
**One bug was found.** It's in using the package, and no wrong XML was seen.

### Bug: a program that adds the package and writes a document can't be released
**Input.** Run `stet new user tool`, and in that folder, `stet add PATH/TO/THIS/FOLDER local/xmlwriter`, as README.md says. Delete the starter's src/rules.stet, src/main.tests and test/run.sh, put this in src/main.stet, and run `stet release`.
```stet
import local/xmlwriter { Name, Writer }

fn main() {
  var writer = Writer()
  writer.element(Name("a"), "b")
  Console.print(writer.finish())
}
```

**The right answer** is a release in out/main. SPEC.md asks for "a package that other programs import", a release is how they ship, and this program has no claims of its own.

**What happened.** With stet 20270105-b000e3838, no release was built:
```
deps/local.xmlwriter/core/scope.stet:29: not proved: `Scope.new` couldn't be proved to preserve it. The search got stuck where the function ends at line 41.
  It couldn't prove `may_declare(prefix, uri)`.
…
release: FAILED: the claim at deps/local.xmlwriter/core/scope.stet:29 isn't proved.
```
- README.md's first example failed in the same way, three times out of three. So did `stet prove` on it, even with `--thorough`.
- In that example's project, `stet run`, `stet build` and `stet prove deps` pass. The starter also releases with the package added but not imported.
- The gate doesn't show this. In this repository, `stet prove --thorough`, `stet release` and `stet release demo/main.stet` all pass.

### What else was tried
All of it went through separate programs that add the package, and are built by `stet build`.
- 3,000 sets of an XML Schema, an instance and an XSLT stylesheet, all written with random clashing prefixes and indents. Java's validator and XSLT processor gave the known answer for each, so xsi:type, lists of names as text and path names mean what they should. A `--dev` build wrote the same bytes.
- The same documents, spliced through five writers, one inside another. No binding was repeated, and the verdicts held once each was cut out with the bindings in scope. Java's DOMSource misreads a schema below an ancestor's `xmlns=""`, but it does so for a handwritten one too.
- A signed fragment in 40 kinds of host element. Its signature always held under exclusive canonicalization. For inclusive, see gap 4.
- Five million drained elements, each with new namespaces, a fragment and two refusals. Memory peaked at 14 MB or less. One undrained document of 4.5 GB, from a fragment of 2.2 GB, had the right size and ending.
- 64 tasks with copies of one writer and one constant Fragment, which wrote what a plain loop did.
- A document cut short at every character, prefixes such as ns01, XML and ns18446744073709551617, references past 32 and 64 bits, calls after `finish`, and bad indents given at run time.

### For the owner to decide
These follow from rules in README.md or NOTES.md, but could hurt a user. They add to the last review's list, and the worst are first.
1. **A broken file can be spliced without warning.** `Fragment.parse` accepts `Bad Gateway`, a file that's cut off just after its `<?xml version="1.0"?>`, and `<?xml version="1.0"?><a/>Warning: oops`. Inside r, the last gives `<r><a/>Warning: oops</r>`. A caller who expects a whole document has to check `root_count` and `has_outer_text`, which README.md doesn't mention.
2. **A prefix can't be written safely without a local name.** XPath's `p:*` is refused as an invalid name, and no call gives a bare prefix, as `mc:Ignorable` and `exclude-result-prefixes` need. Spelling it out can go wrong silently: start a in urn:x preferring p, declare urn:y preferring p, and a value of "p" means urn:x.
3. **With an indent, a comment changes an empty value.** Start name, splice `<!--unknown-->`, end. The element's text is now two line feeds and their indents, unless `keep_inline` was called.
4. **A fragment's signature can break when it's spliced.** One made with inclusive canonicalization failed whenever the host had a prefix that the fragment lacked, here ns1. Any writer would do that, but README.md only warns about signing and indents.
