// Compares the writer with a model that knows nothing of prefixes: it lists what the caller asked
// for, and Expat has to read just that from the output.

import random { Rng }
import xmlwriter { Name, Namespace, Writer }
import ./support/expat

// There are few of each, so that they often clash.
const uris: List<Text> = [
  "", "urn:a", "urn:b", "urn:\"c\" &\n", "http://www.w3.org/XML/1998/namespace",
]

const prefixes: List<Text?> = [none, "", "p", "ns1", "ns2", "xml", "xmlns"]
const locals: List<Text> = ["x", "é", "x", "é", "xmlns", "not:valid"]
const texts: List<Text> = ["", " \r\n\t", "]]", ">", "<&amp;\"'", "\u{85}\u{10ffff}", "a\u{b}"]

type Call =
  | start(Name)
  | element(Name, Text)
  | attribute(Name, Text)
  | name_value(Name, Name)
  | path_value(Name, Name)
  | declare(Namespace)
  | text(Text)
  | end

fn any_namespace(edit rng: Rng) -> Namespace {
  Namespace { uri: uris[rng.below(uris.size)], prefix: prefixes[rng.below(prefixes.size)] }
}

fn any_name(edit rng: Rng) -> Name { any_namespace(edit rng).name(locals[rng.below(locals.size)]) }

fn any_call(edit rng: Rng) -> Call {
  name = any_name(edit rng)
  text = texts[rng.below(texts.size)]
  match rng.below(10) {
    0 | 1 => :start(name)
    2 => :element(name, text)
    3 | 4 => :attribute(name, text)
    5 => :name_value(name, any_name(edit rng))
    6 => :path_value(name, any_name(edit rng))
    7 => :declare(name.namespace)
    8 => :text(text)
    else => :end
  }
}

fn make(edit writer: Writer, call: Call) -> Bool {
  {
    match call {
      :start(name) => writer.start(name)
      :element(name, text) => writer.element(name, text)
      :attribute(name, value) => writer.attribute(name, value)
      :name_value(name, value) =>
        writer.mixed_attribute(name, [:text("name("), :name(value), :text(")")])
      :path_value(name, value) =>
        writer.mixed_attribute(name, [:text("path("), :path_name(value), :text(")")])
      :declare(namespace) => writer.declare(namespace)
      :text(text) => writer.text(text)
      :end => writer.end()
    }
  } catch _ {
    return false
  }

  true
}

type Model {
  events: List<Text> = [],
  depth: Int = 0,
  attributes: List<Text>? = none,  // This is none unless a start tag is open.
}

fn full(name: Name) -> Text { "\{{name.namespace.uri}}{name.local}" }

fn is_valid(name: Name) -> Bool { name.local != "not:valid" }

fn is_legal(text: Str) -> Bool { not text.contains("\u{b}") }

// Returns whether the call should be accepted.
fn Model.make(edit self, call: Call) -> Bool {
  decreases Int(call is :element(_, _) | :name_value(_, _) | :path_value(_, _))

  match call {
    :start(name) => {
      if not is_valid(name) or (@depth == 0 and not @events.is_empty()) { return false }
      @events.push("start {full(name)}")
      @depth += 1
      @attributes = List<Text>()
    }
    :attribute(name, value) => {
      edit seen = @attributes else return false
      if not is_valid(name) or not is_legal(value) { return false }
      if full(name) == `{}xmlns` or seen.has(full(name)) { return false }
      seen.push(full(name))
      @events.push("attribute {full(name)} {value}")
    }
    :text(text) => {
      if @depth == 0 { return text.chars.all(c => c is ' ' | '\t' | '\r' | '\n') }
      if not is_legal(text) { return false }
      for c in text.chars { @events.push("text {c}") }
      @attributes = none
    }
    :end => {
      if @depth == 0 { return false }
      @events.push("end")
      @depth -= 1
      @attributes = none
    }
    :element(name, text) =>
      return is_legal(text) and @make(:start(name)) and @make(:text(text)) and @make(:end)
    :name_value(name, value) =>
      return is_valid(value) and @make(:attribute(name, "name({full(value)})"))
    :path_value(name, value) =>
      return is_valid(value) and @make(:attribute(name, "path({full(value)})"))
    :declare(_) => return @attributes is not none
  }

  true
}

// Makes random calls, and returns the document with the events that it should have.
fn write_document(seed: Int) -> (Text, List<Text>) {
  var rng = random.new(seed), calls = List<Call>()
  for _ in 0..rng.below(60) { calls.push(any_call(edit rng)) }

  // Whatever came before, these leave a root that has been ended.
  calls.push(:start(Name("x")))
  calls.grow_by(calls.size, :end)

  // The second writer isn't drained until the end, and never sees a call that's refused.
  var writer = Writer(), undisturbed = Writer(), model = Model {}, xml = ""
  for call in calls {
    is_accepted = model.make(call)
    if make(edit writer, call) != is_accepted { panic("seed {seed}: wrong verdict on {call}") }
    if is_accepted { _ = make(edit undisturbed, call) }
    if rng.below(3) == 0 { xml += writer.drain() }
  }

  xml += writer.finish()
  if xml != undisturbed.finish() { panic("seed {seed}: a drain or a refusal changed {xml}") }
  (xml, model.events)
}

fn main() {
  written = List.filled_by(5000, seed => write_document(seed))
  parsed = expat.parse_all(written.map(((xml, _)) => xml))
  for seed, (xml, events) in written {
    if parsed[seed] != events { panic("seed {seed}: {xml} doesn't read back as {events}") }
  }

  Console.print("{written.size} documents read back as they were written")
}
