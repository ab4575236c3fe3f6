"""Turns a JSON list of documents into their events, which expat.stet describes."""
import json
import re
import sys
from xml.parsers import expat

SEPARATOR = "\x01"  # No namespace name can contain this.


def full_name(name):
    uri, _, local = name.rpartition(SEPARATOR)
    return "{%s}%s" % (uri, local)


def parse(xml):
    events = []
    scopes = [{"": "", "xml": "http://www.w3.org/XML/1998/namespace"}]
    declared = {}

    def declare(prefix, uri):
        prefix, uri = prefix or "", uri or ""
        if scopes[-1].get(prefix) == uri:
            events.append(f"redeclared {prefix}")
        declared[prefix] = uri

    def resolve(match):
        kind, name = match.groups()
        prefix, _, local = name.rpartition(":")
        uri = "" if kind == "path" and not prefix else scopes[-1].get(prefix, "unbound")
        return "%s({%s}%s)" % (kind, uri, local)

    def start(name, attributes):
        scopes.append(scopes[-1] | declared)
        declared.clear()
        events.append(f"start {full_name(name)}")
        for key, value in attributes.items():
            value = re.sub(r"(name|path)\(([\w:]+)\)", resolve, value)
            events.append(f"attribute {full_name(key)} {value}")

    def text(characters):
        for match in re.finditer(r"(?:([a-z0-9]+):)?Ω|.", characters, re.DOTALL):
            item = match[0]
            if item.endswith("Ω"):
                item = "{%s}Ω" % scopes[-1].get(match[1] or "", "unbound")
            events.append(f"text {item}")

    def end(_name):
        scopes.pop()
        events.append("end")

    parser = expat.ParserCreate("UTF-8", SEPARATOR)
    parser.StartNamespaceDeclHandler = declare
    parser.StartElementHandler = start
    parser.EndElementHandler = end
    parser.buffer_text = True  # A name mustn't be cut in two.
    parser.CharacterDataHandler = text
    parser.CommentHandler = lambda text: events.append(f"comment {text}")
    parser.ProcessingInstructionHandler = lambda name, text: events.append(f"pi {name} {text}")
    try:
        parser.Parse(xml.encode(), True)
    except expat.ExpatError:
        return None
    return events


print(json.dumps([parse(xml) for xml in json.load(sys.stdin.buffer)]))
