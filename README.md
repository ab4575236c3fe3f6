# xmlwriter

This Stet package writes XML that mixes several vocabularies, such as a SOAP message or an invoice. You write the elements in order and give each name in full, with the prefix that you'd prefer. You can take the output in chunks as you go, so a large document needn't fit in memory.

It spares you from tracking which prefixes are in scope, declaring them, inventing new ones when two clash, and escaping text. It also spells the names that appear inside values and text, and splices in XML that was built elsewhere. A call that would make the document malformed is refused, and writes nothing.

## Your first program
In an empty folder, create a project and add the package to it:
```sh
stet new . tool empty
stet add PATH/TO/THIS/FOLDER local/xmlwriter
```
The word `empty` leaves out the starter's sample code and its tests, which would fail once you replaced that code.

Replace src/main.stet with this program. It drains the document after each item, and carries on when one is refused.
```stet
import system { Stdout }
import local/xmlwriter { Fragment, Name, Namespace, Writer }

fn main() {
  orders = Namespace("urn:orders", "o")
  offers = Namespace("urn:offers", "o")  // This prefix clashes, so it gets another.

  var writer = Writer(indent: "  ")
  writer.start(orders.name("order"))
  writer.name_attribute(Name("kind"), offers.name("Sale"))
  for item in ["Fish & chips", "Bell\u{7}", "Tea"] {
    // A call that's refused writes nothing, so the document can go on without it.
    writer.element(orders.name("item"), item) catch refusal {
      Log.line("left out an item: {refusal}")
    }

    Stdout.write(writer.drain())
  }

  writer.splice(Fragment.parse(`<o:paid xmlns:o="urn:orders"/>`))
  writer.end()
  Stdout.write(writer.finish())
}
```
Then release it and run it:
```sh
stet release
out/main
```
It prints this document, and logs `left out an item: "XML forbids the character U+0007"` to standard error.
```xml
<o:order xmlns:o="urn:orders" xmlns:ns1="urn:offers" kind="ns1:Sale">
  <o:item>Fish &amp; chips</o:item>
  <o:item>Tea</o:item>
  <o:paid/>
</o:order>
```

Write chunks with `Stdout.write`, since `Console.print` would add a line break to the document after each one. Your release proves some of the package's claims again, so your first one takes longer.

demo/main.stet is a longer example, which shows each chunk on its own line. `stet build demo/main.stet` builds it.

## Calls
`Namespace(uri, prefix)` prefers that prefix, `Namespace(uri, "")` prefers to be the default namespace, and `Namespace(uri)` has no preference. `namespace.name(local)` is a name in it, and `Name(local)` is one in no namespace. xml:lang is `xmlwriter.xml_namespace.name("lang")`.

| Call | What it does |
|-|-|
| `Writer()` | Begins a document. `Writer(xml_declaration: true)` begins it with `<?xml … ?>`, and `Writer(indent: "  ")` indents it. |
| `start(name)`, `end()` | Start and end an element. `depth()` counts those that are open. |
| `attribute(name, value)` | Adds an attribute. This and the next four come before the element's content. |
| `name_attribute(name, value)` | Adds one whose value is a Name, as with xsi:type. |
| `mixed_attribute(name, parts)` | Adds one that's made of `:text(…)`, `:name(…)` and `:path_name(…)` parts, with nothing put between them. A path name never relies on the default namespace, which XPath 1.0 ignores. |
| `declare(namespace)` | Declares a namespace here, so that the children needn't each do so, or so that a later `name_text` can use it. |
| `keep_inline()` | Keeps the element, and all that's inside it, from being indented. |
| `text(text)` | Writes escaped text. |
| `name_text(name)` | Writes a Name as text, as with SOAP's faultcode. |
| `element(name, text)` | Writes a whole element that holds only text. |
| `splice(fragment)` | Writes a `Fragment.parse(xml)`, which can be used many times. |
| `drain()` | Removes and returns the output so far, but for a start tag that can still take attributes. |
| `finish()` | Drains the rest, and fails unless the root has been ended. |

A call fails with a `Refusal` for a forbidden character, an invalid or reserved name, a duplicate attribute, a second root, a malformed fragment, text in an element that's laid out, a name as text that's too late to have its namespace declared, or for being out of order. It then changes nothing, and you can carry on.

XML 1.0's fifth edition says which names are allowed, and some older parsers can't read them all. Expat, and so Python, refuses `ș`, for instance.

## Names as text
```stet
import local/xmlwriter { Name, Namespace, Writer }

fn main() {
  soap = Namespace("http://schemas.xmlsoap.org/soap/envelope/", "s")

  var writer = Writer()
  writer.start(soap.name("Fault"))
  writer.start(Name("faultcode"))
  writer.name_text(soap.name("Server"))
  writer.end()
  writer.element(Name("faultstring"), "Try later")
  writer.end()
  Console.print(writer.finish())
}
```
```xml
<s:Fault xmlns:s="http://schemas.xmlsoap.org/soap/envelope/"><faultcode>s:Server</faultcode><faultstring>Try later</faultstring></s:Fault>
```

`name_text` spells a name as `name_attribute` does: with a prefix, or with none if it's in the default namespace. It counts as text, and nothing is written around it, so a list is names with `text(" ")` between them.

**Only a name that's its element's first content can have its namespace declared for it.** After that the start tag is written, and may have been drained. A later name is refused with `:namespace_not_in_scope` unless its namespace is in scope, and so is one in no namespace if there's a default namespace. So for a list, declare them all first:
```stet
writer.start(Name("Types"))
for name in types { writer.declare(name.namespace) }
for at, name in types {
  if at > 0 { writer.text(" ") }
  writer.name_text(name)
}
```

## Indenting
```stet
import local/xmlwriter { Name, Writer }

fn main() {
  var writer = Writer(indent: "  ")
  writer.start(Name("order"))
  writer.start(Name("lines"))
  writer.element(Name("item"), "Fish & chips")
  writer.end()

  writer.start(Name("note"))
  writer.keep_inline()  // This prose begins with markup, so it would be taken for data.
  writer.element(Name("b"), "No")
  writer.text(" vinegar, please.")
  writer.end()

  writer.end()
  Console.print(writer.finish())
}
```
```xml
<order>
  <lines>
    <item>Fish &amp; chips</item>
  </lines>
  <note><b>No</b> vinegar, please.</note>
</order>
```

An indent is one or more spaces or tabs. Any other literal doesn't compile, and any other text panics, so check one from outside with `Indent.of(text) else …`.

An element is *inline*, and written just as without an indent, if:
- its first content is text, even empty or blank text;
- it has xml:space="preserve";
- you call `keep_inline()`, as you should for prose that begins with markup, and for content to be signed; or
- it's inside an inline element.

Any other element is *laid out* from its first child on: each element, comment and processing instruction directly inside it begins a line, and so does its end tag. It then refuses text, even blank text, since the layout would become part of it. A line feed follows the root, and each comment or processing instruction outside it.

Nothing is added or dropped inside a fragment's elements. A fragment with only plain whitespace beside its top-level children counts as those children, so unless it's in inline content, each gets a line and that whitespace is dropped. An empty fragment is neither text nor a child, and any other counts as text.

With an indent, an element that holds only a comment gains whitespace, so its value is no longer empty, unless it's kept inline.

## Prefixes
- A namespace that's in scope is reused, whatever you prefer. An attribute can't use the default namespace, so that may get a prefix too.
- Otherwise it gets your prefix if that's free, or else the first free one of ns1, ns2 and so on. So pass a name inside a value or in text as a Name, and never spell out its prefix yourself.
- Where preferences clash on a tag, the element's name ranks first, then what you `declare`, then attributes' names, then names inside values, and last a name as text. Among those of one kind, the earliest wins.
- A name in no namespace gets `xmlns=""` where it needs it, even inside a value or as an element's first content. Declaring no namespace does that too. No prefix can stand for it, so one that it prefers is left free.
- No call writes a bare prefix, as `mc:Ignorable` needs, or XPath's `p:*`.

## Fragments
A fragment is any well-formed mix of elements, text, comments and processing instructions, or a whole document without a DOCTYPE, such as another Writer's. It has to declare its own prefixes, and it keeps them, so the names in its values keep their meaning. Declarations that are already in scope are left out, and your default namespace doesn't leak in. Its exact bytes aren't kept: CDATA becomes escaped text, for instance. A document that begins with `<?xml … ?>` loses that, and the whitespace around its root. Any other whitespace is kept as text, unless it's beside children that are laid out. That includes the line feed that ends an indented document with no `<?xml … ?>`.

A fragment that begins with `<?xml … ?>`, after any byte order mark, has to be a whole document: one root element, with only plain whitespace, comments and processing instructions beside it. If it has no root, or anything else beside it, even a blank reference or an empty CDATA section, it's refused as malformed. The refusal says what's wrong, and at which byte.

**Without a declaration, a broken file can pass for content.** `Bad Gateway` is text, and an empty file is an empty fragment. If you expect one whole document, check for it:
```stet
fragment = Fragment.parse(xml)
is_document = fragment.root_count == 1 and not fragment.has_outer_text
```

Every fragment is read as XML 1.0. In XML 1.1, U+0085 and U+2028 end a line, so a fragment whose declaration gives the version 1.1 is refused as malformed if either appears anywhere in it as itself. References to them are fine.

A fragment inherits your document's xml:lang, xml:space and xml:base, and any prefix that only its values use and that it never declares. So an English fragment with no xml:lang is French inside `<a xml:lang="fr">`.

Your document's prefixes can break a fragment's signature, if it uses inclusive canonicalization.

## What's proved, and what's only tested
The proofs have three limits, whatever the subject:
- They hold for calls that return, and don't rule out a panic. A few guards and three explicit panics are checked at run time, on counters, lookups and places in a fragment that only a bug here could make fail.
- They cover one name, value or tag at a time, so keeping a name apart from the text beside it is up to you.
- No proof parses a whole document. So it's only tested that a whole document is well-formed, including its `<?xml … ?>` declaration.

The claims take what XML allows from core/standard.stet, which restates the standards and shares nothing with the code.

### Refusals
**Proved.** The writer refuses each of these, and nothing else: a forbidden character, an invalid or reserved name or namespace, a duplicate attribute, a second root, text in an element that's laid out, a name as text whose namespace isn't in scope once the start tag is written, and a call that's out of order. A refused call leaves the writer exactly as it was, its layout included.

**Only tested.** Tests check which `Refusal` a call fails with.

### Names and prefixes, outside fragments
**Proved.**
- Each element, attribute, name inside a value and name as text reads back with the namespace and the local name that you gave, under the declarations in force where it's written.
- No two attributes of a tag are spelled alike, and none is spelled as a declaration. An end tag is spelled as its start tag was.
- A tag declares only what XML allows, and no prefix twice. It never repeats a declaration that's already in force. Ending an element restores what every prefix means.
- Each namespace that you `declare` is in scope for that element's text, whatever is preferred.
- A namespace that isn't in scope gets the prefix that you preferred, if that's free, and nothing that ranks higher on the tag has the same namespace or wants the same prefix.

**Only tested.**
- A tag's preferences are collected, and ranked as under Prefixes.
- A namespace that's in scope is reused, and declaring no namespace does the same whatever it prefers.
- Tests also check when a wish to be the default namespace is granted, and which prefix is invented.

### Text and values, outside fragments
**Proved.** Each call adds exactly the markup for what you gave it, and any line breaks and indents that are due. Escaped text, values and namespace names hold no markup, and read back exactly.

### Drains
**Proved.** A drain returns the finished output, and makes no difference to what later calls accept or write. So the chunks add up to the same document (proved.stet).

### Indents
**Proved.**
- An element is inline or laid out just as described under Indenting, and never changes from one to the other. Text only goes into an inline element.
- An indent adds nothing but whitespace, and only outside the root or directly inside a laid-out element. It drops nothing, except from a fragment.
- The only calls that an indent causes to be refused are those that put text in a laid-out element. The same prefixes are in scope as without an indent, and text and inline content are written alike (proved.stet).

### Reading and splicing fragments
**Proved.**
- `Fragment.parse` always ends, refuses a forbidden character, and never turns a reference such as `&#0;` into one.
- If it accepts a fragment that begins with an XML declaration, it has counted one root and found no text beside it.
- `splice` writes what `parse` prepared, and leaves out those of its outermost declarations that are already in scope.
- With an indent, each child is copied unchanged from what would be written without one.

**Only tested.** The proofs trust `parse` for the rest:
- It accepts just the fragments that are well-formed, and refuses the right ones as XML 1.1.
- It finds a fragment's outermost declarations, its roots and any text beside them, and tells whether it counts as children, as text or as empty.
- What's inside a fragment keeps its names, text and values, and repeats no binding.
- With an indent, no child is lost, and only whitespace is dropped.

## How it's tested
tests/ has a file of tests for each subject, and `stet test --scripts` also runs the scripts in test/.

Those have Expat, by way of Python 3, read back 30,000 random documents. Half have fragments among the calls, and a third have names as text. Half are indented, and are also compared with what the same calls give without an indent. Expat also judges 55,000 random fragments, 15,000 of them with an XML declaration. The scripts write documents that are 200,000 elements long, 200,000 deep (or 20,000 if they're laid out) and 200,000 attributes wide, and one with 400,000 names as text. They check that 20,000 bindings in scope don't make an element slow to write.

test/release.py adds the package to new projects as shown above, and releases each whole example and a program that makes every call. slow/release.py, which is run by hand after a proof changes, releases each call alone, with no cache.
