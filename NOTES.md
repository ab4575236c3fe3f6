# Notes

## Open questions
None.

## Rules that must always hold
1. Every element, every attribute and every name inside a value or given to `name_text` reads back in the namespace that I gave, whatever prefixes I preferred.
2. A binding that's already in scope is never declared again.
3. Forbidden characters, duplicate attributes and a second root are refused, and a refused call changes nothing, the layout included, so I can carry on.
4. A finished document is well-formed, and its text and values read back exactly as I gave them.
5. A fragment means the same in my document as it did alone: it keeps its names, text and values. But it inherits my document's xml:lang, xml:space and xml:base, and any prefix that only its values use and that it never declares.
6. The chunks add up to the same document, whenever I drain them.
7. Indenting never changes my data. The calls that are accepted give the same document as without an indent, but for whitespace outside the root, and directly inside laid-out elements, which hold no other text. That whitespace is the only exception to rules 4 and 5.
8. A program that uses the package can be released, whichever calls it makes, with no extra step.
9. Once I've declared a namespace on an element, a name in it is never refused as that element's text for being out of scope, whatever either prefers.

## Other rules
- The output is XML 1.0 (fifth edition) with Namespaces 1.0. Every name that it allows is written, even one such as `ș` that some older parsers can't read.
- A binding is a prefix with its namespace. The writer's own calls reuse a namespace under whatever prefix it has. A fragment keeps its own prefixes, even for a namespace that's in scope under another.
- Where preferences clash on one tag, the element's wins, then those given to `declare`, then the attributes', then those of names inside values, and then that of a name that's the element's first content. Among those of one kind, the earliest wins. That goes for two preferences for one namespace too.
- The writer's own calls never rebind a prefix that's in scope. They replace the default namespace only if no name on the tag relies on it, or to clear it for a name in no namespace. A namespace that's given to `declare` without a prefix counts as such a name, as does no namespace with any prefix, and a name that's the element's first content.
- Preferring xml or xmlns for another namespace counts as a clash. A preferred prefix that isn't a valid name is refused, even if it wouldn't have been used.
- Namespace names are compared exactly, and aren't checked to be URIs.
- Empty text or an empty fragment counts as content, so no attribute may follow it, and the element is written as `<a></a>`.
- A fragment is XML text, from another Writer or from any other program.
- A fragment's byte order mark and XML declaration are dropped. The declaration only has to hold well-formed attributes, and their names aren't checked.
- A fragment is XML 1.1 if any `version` in its declaration is exactly `1.1`. It's then refused at the byte of its first U+0085 or U+2028. That's reported before its not being a whole document, and after any other flaw.
- A fragment with an XML declaration that isn't a whole document is refused at the byte where its first stray text or its second root begins, or else at its end if it has no root. Text begins with any whitespace that leads up to it. Any other flaw is reported first, even a later one.
- A fragment's whitespace is kept, but for that around the root of one that has an XML declaration, and that beside children that are laid out. Without a declaration, `<b/>` and a line break is content, and not a document.
- A fragment's references and CDATA sections are text even if they're blank, so they can't be spliced outside the root.

### A name as text
- `name_text` spells a name as `name_attribute` spells its value, and writes nothing around it. It counts as text, so no attribute may follow it, and it makes its element inline.
- If it's the element's first content, the start tag declares what it needs. After any content, even empty text or an empty fragment, it's refused unless its namespace is in scope, whether or not anything has been drained, and a drain holds nothing back for it. A name in no namespace is then refused if there's a default namespace. Declaring no namespace clears that beforehand, whatever prefix it prefers, and leaves that prefix free.
- It's refused first for being invalid or reserved, then for being outside the root or in a laid-out element, and last for its namespace not being in scope.

### With an indent
- An indent is one or more spaces or tabs, in any mix.
- An element is inline, and so written as without an indent, if its first content is text (even empty or blank), if it has xml:space="preserve", if `keep_inline` was called on it, or if it's inside an inline element (even with xml:space="default").
- What counts for xml:space is the value that's written. It may be made of several parts, or of a name that gets no prefix, and has to be exactly `preserve`.
- `keep_inline` is refused unless a start tag can still take attributes, with or without an indent, and it leaves that tag open.
- Any other element is laid out from its first child on. Each element, comment and processing instruction directly inside it begins a line, with one indent for each element around it, and its end tag gets a line level with its start tag. Line breaks are line feeds, and no tag is wrapped.
- Text in an element that's already laid out is refused, even if it's empty or blank. If it has a forbidden character, it's refused for that.
- A fragment whose top level has children, and at most plain whitespace beside them, counts as those children. Unless it's in inline content, each gets a line, and that whitespace is dropped. Nothing changes inside its elements.
- An empty fragment closes the start tag, but is neither text nor a child. One with only a byte order mark is empty too. Any other fragment is text, even an empty CDATA section.
- Outside the root, a line feed follows the root, and each comment or processing instruction.
