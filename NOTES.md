# Notes

## Open questions
None.

## Rules that must always hold
1. Every element, every attribute and every name inside a value or given to `name_text` reads back in the namespace that I gave, whatever prefixes I preferred.
2. A binding, which is a prefix with its namespace, is never declared again while it's in scope.
3. Forbidden characters, duplicate attributes and a second root are refused, and a refused call changes nothing, the layout included, so I can carry on.
4. A finished document is well-formed, and its text and values read back exactly as I gave them.
5. A fragment means the same in my document as it did alone: it keeps its names, text and values. But it inherits my document's xml:lang, xml:space and xml:base, and any prefix that only its values use and that it never declares.
6. The chunks add up to the same document, whenever I drain them.
7. Indenting never changes my data. The calls that are accepted give the same document as without an indent, but for whitespace outside the root, and directly inside laid-out elements, which hold no other text. That whitespace is the only exception to rules 4 and 5.
8. A program that uses the package can be released, whichever calls it makes, with no extra step.
9. Once I've declared a namespace on an element, a name in it is never refused as that element's text for being out of scope, whatever either prefers.

## Other rules
These are the rules that neither SPEC.md nor README.md gives.

### Namespaces
- The output follows Namespaces 1.0. Namespace names are compared exactly, and aren't checked to be URIs.
- Two preferences for one namespace on a tag count as a clash, and so does preferring xml or xmlns for another namespace. A preferred prefix that isn't a valid name is refused, even if it wouldn't have been used.
- The writer's own calls never rebind a prefix that's in scope. They replace the default namespace only if no name on the tag relies on it, or to clear it for a name in no namespace. A namespace that's given to `declare` without a prefix counts as such a name, as does no namespace with any prefix, and a name that's the element's first content.
- A fragment keeps its own prefix even for a namespace that's in scope under another.

### Content
- Any content closes the start tag, even empty text or an empty fragment. No attribute may follow it, and an element with nothing else is written as `<a></a>`.
- A fragment's byte order mark is dropped, so one with nothing else is empty. Its XML declaration only has to hold well-formed attributes, whose names aren't checked. It's XML 1.1 if any `version` there is exactly `1.1`.
- A fragment's references and CDATA sections are text even if they're blank or empty, so they can't be spliced outside the root.

### Which refusal is given
- Text or a name as text is refused first for what it holds: a forbidden character, or an invalid or reserved name. Next it's refused for being outside the root or in a laid-out element. Last, a name is refused for its namespace not being in scope.
- A fragment with several faults is refused for the first kind in this list, even if another comes earlier in its text:
  1. Any flaw but those below, including an element that's still open at the end.
  2. In XML 1.1, its first U+0085 or U+2028, at that byte.
  3. With an XML declaration, its first stray text or its second root, at the byte where that begins. Text begins with any whitespace that leads up to it.
  4. With an XML declaration, having no root, at its end.

### With an indent
- An indent may mix spaces and tabs. A line has one indent for each element around it, so an end tag is level with its start tag. Line breaks are line feeds, and no tag is wrapped.
- What counts for xml:space is the value that's written. It may be made of several parts, or of a name that gets no prefix, and has to be exactly `preserve`. Inside an inline element, xml:space="default" changes nothing.
- An element that's laid out refuses even empty text.
- `keep_inline` is refused unless a start tag can still take attributes, with or without an indent, and it leaves that tag open.
