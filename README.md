# xmlwriter

A Stet package that streams XML from start, attribute and text calls. You give full names, with the prefixes that you'd prefer, and it declares or invents what's needed.

Add it with `stet add PATH/TO/THIS/FOLDER local/xmlwriter`.

```stet
import local/xmlwriter { Fragment, Name, Namespace, Writer }

fn main() {
  orders = Namespace("urn:orders", "o")
  offers = Namespace("urn:offers", "o")  // This prefix clashes.

  var writer = Writer()
  writer.start(orders.name("order"))
  writer.name_attribute(Name("kind"), offers.name("Sale"))
  writer.element(orders.name("item"), "Fish & chips")
  writer.splice(Fragment.parse(`<o:paid xmlns:o="urn:orders"/>`))
  writer.end()
  Console.print(writer.finish())
}
```
```xml
<o:order xmlns:o="urn:orders" xmlns:ns1="urn:offers" kind="ns1:Sale"><o:item>Fish &amp; chips</o:item><o:paid/></o:order>
```

demo/main.stet drains a document as it goes. `stet build demo/main.stet` builds it.

## Calls
`Namespace(uri, prefix)` prefers that prefix, `Namespace(uri, "")` prefers to be the default namespace, and `Namespace(uri)` has no preference. `namespace.name(local)` is a name in it, and `Name(local)` is one in no namespace. xml:lang is `xmlwriter.xml_namespace.name("lang")`.

| Call | What it does |
|-|-|
| `Writer()` | Begins a document. `Writer(xml_declaration: true)` begins it with `<?xml … ?>`. |
| `start(name)`, `end()` | Start and end an element. `depth()` counts those that are open. |
| `attribute(name, value)` | Adds an attribute. This and the next three come before the element's content. |
| `name_attribute(name, value)` | Adds one whose value is a Name, as with xsi:type. |
| `mixed_attribute(name, parts)` | Adds one that's made of `:text(…)`, `:name(…)` and `:path_name(…)` parts, with nothing put between them. A path name never relies on the default namespace, which XPath 1.0 ignores. |
| `declare(namespace)` | Declares a namespace here, so that the children needn't each do so. |
| `text(text)` | Writes escaped text. Nothing is ever indented for you. |
| `element(name, text)` | Writes a whole element that holds only text. |
| `splice(fragment)` | Writes a `Fragment.parse(xml)`, which can be used many times. |
| `drain()` | Removes and returns the output so far, but for a start tag that can still take attributes. |
| `finish()` | Drains the rest, and fails unless the root has been ended. |

A call fails with a `Refusal` for a forbidden character, an invalid or reserved name, a duplicate attribute, a second root, a malformed fragment, or for being out of order. It then changes nothing, and you can carry on.

## Prefixes
- A namespace that's in scope is reused, whatever you prefer. An attribute can't use the default namespace, so that may get a prefix too.
- Otherwise it gets your prefix if that's free, or else ns1, ns2 and so on. So pass a name inside a value as a Name, and never spell out its prefix in text.
- A name in no namespace gets `xmlns=""` where it needs it, even inside a value.

## Fragments
A fragment is any well-formed mix of elements, text, comments and processing instructions, or a whole document without a DOCTYPE, such as another Writer's. It has to declare its own prefixes, and it keeps them, so the names in its values keep their meaning. Declarations that are already in scope are left out, and your default namespace doesn't leak in. Its exact bytes aren't kept: CDATA becomes escaped text, for instance.

## What's proved
For calls that return:
- Once a tag's prefixes are chosen, each namespace that was asked for can be written in a way that resolves to it. None of the bindings chosen was already in scope, and no other binding changes.
- A refused call leaves the writer exactly as it was.
- `start`, `attribute` and `mixed_attribute` refuse forbidden characters, duplicate attributes, a second root, bad names and an attribute with no start tag, and accept all else. `text` refuses forbidden characters, and `splice` refuses a second root.
- A drain returns the finished output, and changes nothing else.

## What's only tested
Collecting a tag's namespaces, writing and escaping its text, restoring the scope when an element ends, which names are valid, and all the reading and rewriting of fragments, including counting their roots. The scripts in test/ have Expat, by way of Python 3, read back 5,000 random documents and judge 40,000 random fragments. They also write documents that are 200,000 elements long, 200,000 deep and 200,000 attributes wide.
