# Notes

## Open questions
- **What is a fragment "built elsewhere"?** It's taken to be XML text, from another Writer or from any other program.
- **Is a "binding" a namespace, or a prefix with its namespace?** It's taken to be the pair. The writer's own calls go further, and reuse a namespace under whatever prefix it has. A fragment keeps its own prefixes, even for a namespace that's in scope under another, since its values may use them in ways that the writer can't see.
- **Does a fragment's meaning include what it inherits?** It's taken to be its names, text and values. So the document's xml:lang, xml:space and xml:base apply inside it, as does a prefix that only its values use and that it never declares. An English fragment with no xml:lang is thus French inside `<a xml:lang="fr">`. The alternative is to reset xml:lang and xml:space on its roots, which their schema may not allow.
- **Is `<b/>` and a line break, with no XML declaration, a document or content?** It's taken to be content, so the line break becomes text where it's spliced. The alternative is a second call, by which the caller says that it's a document.
- **Do older parsers have to be able to read every name?** Names follow XML 1.0's fifth edition, which allows some, such as `ș`, that Expat refuses, and so Python does too. The alternative is to refuse whatever the fourth edition did.

## Rules that must always hold
1. Every element, every attribute and every name inside a value reads back in the namespace that I gave, whatever prefixes I preferred.
2. A binding that's already in scope is never declared again.
3. Forbidden characters, duplicate attributes and a second root are refused, and a refused call changes nothing, so I can carry on.
4. A finished document is well-formed, and its text and values read back exactly as I gave them.
5. A fragment means the same in my document as it did alone.
6. The chunks add up to the same document, whenever I drain them.

## Other rules
- The output is XML 1.0 (fifth edition) with Namespaces 1.0.
- Where preferences clash on one tag, the element's wins, then those given to `declare`, then the attributes', and then those of names inside values. Among those of one kind, the earliest wins. That goes for two preferences for one namespace too.
- The writer's own calls never rebind a prefix that's in scope. They replace the default namespace only if no name on the tag relies on it, or to clear it for a name in no namespace. A namespace that's given to `declare` without a prefix counts as such a name.
- Preferring xml or xmlns for another namespace counts as a clash. A preferred prefix that isn't a valid name is refused, even if it wouldn't have been used.
- Namespace names are compared exactly, and aren't checked to be URIs.
- Empty text or an empty fragment counts as content, so no attribute may follow it, and the element is written as `<a></a>`.
- A fragment's byte order mark and XML declaration are dropped, whatever version or encoding that names. The declaration only has to hold well-formed attributes, and their names aren't checked.
- A fragment's whitespace is kept, but for that around the root of a whole document that has an XML declaration.
- A fragment's references and CDATA sections are text even if they're blank, so they can't be spliced outside the root.
