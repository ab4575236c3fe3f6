// Compares the writer with a model that knows nothing of prefixes: it lists what the caller asked
// for, and Expat has to read just that from the output. Fragments are spliced in at any point.
// With an indent, the model lists the layout's whitespace too.

import random { Rng }
import xmlwriter { Fragment, Indent, Name, Namespace, Refusal, Writer, xml_namespace }
import ./support/content { any_content, pick }
import ./support/expat

// There are few of each, so that they often clash, with one another and with those in fragments.
const uris: List<Text> = ["", "A", "B", "urn:\"c\" &\n", "http://www.w3.org/XML/1998/namespace"]
const prefixes: List<Text?> = [none, "", "p", "q", "ns1", "ns2", "xml", "xmlns"]

const bad_namespaces: List<Namespace> = [
  Namespace("urn:\u{0}", "p"),
  Namespace("http://www.w3.org/2000/xmlns/", "p"),
  Namespace("A", "1"),
]

const locals: List<Text> = ["x", "é", "x", "é", "xmlns", "not:valid"]
const texts: List<Text> = ["", " \r\n\t", "]]", ">", "<&amp;\"'", "\u{85}\u{10ffff}", "a\u{b}"]

// A fragment, and what Expat reads in it when it's alone.
data Sample { xml: Text, events: List<Text> }

type Call =
  | start(Name)
  | element(Name, Text)
  | attribute(Name, Text)
  | name_value(Name, Name)
  | path_value(Name, Name)
  | declare(Namespace)
  | text(Text)
  | name_text(Name)
  | splice(Sample)
  | keep_inline
  | space(Text, Text)  // xml:space, given as some text and then a name in no namespace.
  | end

type Kind =
  | start
  | element
  | attribute
  | name_value
  | path_value
  | declare
  | text
  | name_text
  | splice
  | layout
  | end

// A kind of call is drawn as often as it's listed.
const basic: List<Kind> = [
  :start,
  :start,
  :element,
  :attribute,
  :attribute,
  :name_value,
  :path_value,
  :declare,
  :text,
  :end,
]

const splices: List<Kind> = [:splice, :splice]
const layout: List<Kind> = [:layout]
const names: List<Kind> = [:name_text, :name_text, :name_text]

const layout_calls: List<Call> = [
  :keep_inline,
  :keep_inline,
  :space("pre", "serve"),
  :space("", "default"),
]

// What some documents are made of.
data Batch { kinds: List<Kind>, samples: List<Sample> = [], indent: Indent? = none }

fn any_namespace(edit rng: Rng) -> Namespace {
  if rng.below(30) == 0 { return pick(edit rng, bad_namespaces) }
  Namespace { uri: pick(edit rng, uris), prefix: pick(edit rng, prefixes) }
}

fn any_name(edit rng: Rng) -> Name { any_namespace(edit rng).name(pick(edit rng, locals)) }

fn any_call(edit rng: Rng, batch: Batch) -> Call {
  name = any_name(edit rng)
  text = pick(edit rng, texts)
  match pick(edit rng, batch.kinds) {
    :start => :start(name)
    :element => :element(name, text)
    :attribute => :attribute(name, text)
    :name_value => :name_value(name, any_name(edit rng))
    :path_value => :path_value(name, any_name(edit rng))
    :declare => :declare(name.namespace)
    :text => :text(text)
    // Expat's side knows a name in text by its local name.
    :name_text =>
      :name_text(name.namespace.name(if rng.below(20) == 0 { "not:valid" } else { "Ω" }))
    :splice => :splice(pick(edit rng, batch.samples))
    :layout => pick(edit rng, layout_calls)
    :end => :end
  }
}

// Returns why the call was refused, if it was.
fn make(edit writer: Writer, call: Call) -> Refusal? {
  {
    match call {
      :start(name) => writer.start(name)
      :element(name, text) => writer.element(name, text)
      :attribute(name, value) => writer.attribute(name, value)
      :name_value(name, value) =>
        writer.mixed_attribute(name, [:text("name("), :name(value), :text(")")])
      :path_value(name, value) =>
        writer.mixed_attribute(name, [:text("path("), :path_name(value), :text(")")])
      :declare(namespace) => writer.declare(namespace)
      :text(text) => writer.text(text)
      :name_text(name) => writer.name_text(name)
      :splice(sample) => writer.splice(Fragment.parse(sample.xml))
      :keep_inline => writer.keep_inline()
      :space(text, local) =>
        writer.mixed_attribute(xml_namespace.name("space"), [:text(text), :name(Name(local))])
      :end => writer.end()
    }
  } catch refusal {
    return refusal
  }

  none
}

type Content = undecided | inline | laid_out

// `declared` has the namespaces that it was asked to declare.
data OpenElement { content: Content, declared: List<Text> = [] }

type Model {
  indent: Indent?,
  open: List<OpenElement> = [],
  events: List<Text> = [],
  has_root: Bool = false,
  attributes: List<Text>? = none,  // This is none unless a start tag is open.
}

fn full(name: Name) -> Text { "\{{name.namespace.uri}}{name.local}" }

fn is_valid(name: Name) -> Bool {
  name.local != "not:valid" and not bad_namespaces.has(name.namespace)
}

fn is_legal(text: Str) -> Bool { not text.contains("\u{b}") }

// Returns whether the call should be accepted.
fn Model.make(edit self, call: Call) -> Bool {
  decreases Int(call is not :start(_) | :attribute(_, _) | :text(_) | :end)

  match call {
    :start(name) => {
      if not is_valid(name) or (@open.is_empty() and @has_root) { return false }
      @has_root = true
      @begin_child()
      @open.push(OpenElement { content: if @is_inline() { :inline } else { :undecided } })
      @events.push("start {full(name)}")
      @attributes = List<Text>()
    }
    :attribute(name, value) => {
      edit seen = @attributes else return false
      if not is_valid(name) or not is_legal(value) { return false }
      if full(name) == `{}xmlns` or seen.has(full(name)) { return false }
      seen.push(full(name))
      @events.push("attribute {full(name)} {value}")
      if full(name) == full(xml_namespace.name("space")) and value == "preserve" { @make_inline() }
    }
    :text(text) => {
      if @open.is_empty() { return text.chars.all(c => c is ' ' | '\t' | '\r' | '\n') }
      if not is_legal(text) or not @begin_text() { return false }
      for c in text.chars { @events.push("text {c}") }
    }
    :end => {
      element = @open.pop() else return false
      if element.content == :laid_out { @begin_line() }
      @events.push("end")
      @attributes = none
    }
    :element(name, text) =>
      return is_legal(text) and @make(:start(name)) and @make(:text(text)) and @make(:end)
    :name_text(name) => {
      if not is_valid(name) or @open.is_empty() or not @begin_text() { return false }
      @events.push("text {full(name)}")
    }
    :name_value(name, value) =>
      return is_valid(value) and @make(:attribute(name, "name({full(value)})"))
    :path_value(name, value) =>
      return is_valid(value) and @make(:attribute(name, "path({full(value)})"))
    :declare(namespace) => {
      if @attributes is none or bad_namespaces.has(namespace) { return false }
      @innermost().declared.push(namespace.uri)
    }
    :space(text, local) => return @make(:attribute(xml_namespace.name("space"), text + local))
    :keep_inline => {
      if @attributes is none { return false }
      @make_inline()
    }
    :splice(sample) => {
      var after = copy self
      if not after.splice(sample) { return false }
      self = after
    }
  }

  true
}

// The model can't tell all that's in scope, but only a closed start tag can leave a name out of it,
// and never one whose namespace it was asked to declare.
fn Model.may_lack(self, name: Name) -> Bool {
  @attributes is none
    and @open.last() is some(element)
    and not element.declared.has(name.namespace.uri)
}

fn Model.innermost(self) -> edit OpenElement { @open[@open.size - 1] }

fn Model.is_inline(self) -> Bool {
  @indent is none or @open.any(each => each.content == :inline)
}

fn Model.make_inline(edit self) { @innermost().content = :inline }

// Returns whether the innermost element can take text.
fn Model.begin_text(edit self) -> Bool {
  if @innermost().content == :laid_out { return false }
  @make_inline()
  @attributes = none
  true
}

fn Model.begin_child(edit self) {
  if @is_inline() or @open.is_empty() { return }
  @innermost().content = :laid_out
  @begin_line()
}

fn Model.begin_line(edit self) {
  indent = @indent else panic("only an indented document is laid out")
  for c in "\n{indent.repeat(@open.size)}".chars { @events.push("text {c}") }
}

// No sample has a blank reference at its top level without other text, so such whitespace is plain.
fn is_whitespace(event: Str) -> Bool { event is "text  " | "text \t" | "text \n" }

fn depth_change(event: Str) -> Int { Int(event.starts_with("start ")) - Int(event == "end") }

fn counts_as_text(sample: Sample) -> Bool {
  var depth = 0
  for event in sample.events {
    if depth == 0 and event.starts_with("text ") and not is_whitespace(event) { return true }
    depth += depth_change(event)
  }

  not sample.events.is_empty() and sample.events.all(is_whitespace)
}

// Returns whether the fragment should be accepted, and may stop partway through it if not. Its own
// elements don't go in `open`, since nothing inside them is laid out.
fn Model.splice(edit self, sample: Sample) -> Bool {
  if not @open.is_empty() and counts_as_text(sample) and not @begin_text() { return false }
  var depth = 0
  for event in sample.events {
    is_outside_root = depth == 0 and @open.is_empty()
    is_laid_out = depth == 0 and not @is_inline()
    if (is_outside_root or is_laid_out) and is_whitespace(event) { continue }
    if is_outside_root and event.starts_with("text ") { return false }
    if is_outside_root and event.starts_with("start ") {
      if @has_root { return false }
      @has_root = true
    }

    if is_laid_out { @begin_child() }
    @events.push(event)
    depth += depth_change(event)
  }

  @attributes = none
  true
}

// A document, the events that it should have, and what its accepted calls give without an indent.
data Written { xml: Text, events: List<Text>, unindented: Text }

// Makes random calls.
fn write_document(edit rng: Rng, batch: Batch) -> Written {
  var calls = List<Call>()

  // Without this, too many documents would be over with their first element or fragment.
  if rng.below(2) == 0 { calls.push(:start(any_namespace(edit rng).name("x"))) }

  // A batch with more kinds has longer documents, so that no kind comes up less often.
  for _ in 0..rng.below(6 * batch.kinds.size) { calls.push(any_call(edit rng, batch)) }

  // Whatever came before, these leave a root that has been ended.
  calls.push(:start(Name("x")))
  calls.grow_by(calls.size, :end)

  // The second writer isn't drained until the end, and never sees a call that's refused.
  indent = batch.indent
  var writer = Writer(indent: indent), undisturbed = Writer(indent: indent), unindented = Writer()
  var model = Model { indent }, xml = ""
  for at, call in calls {
    refusal = make(edit writer, call)
    if refusal is some(:namespace_not_in_scope(name)) and model.may_lack(name) { continue }

    is_accepted = model.make(call)
    if (refusal is none) != is_accepted { panic("wrong verdict on {call} after {calls[..at]}") }
    if is_accepted and (make(edit undisturbed, call) else make(edit unindented, call)) is not none {
      panic("another writer refused {call} after {calls[..at]}")
    }

    if rng.below(3) == 0 { xml += writer.drain() }
  }

  xml += writer.finish()
  if xml != undisturbed.finish() { panic("a drain or a refusal changed {xml} in {calls}") }
  Written { xml, events: model.events, unindented: unindented.finish() }
}

// Returns the well-formed ones, but for those with a value whose prefix they never declare, which
// has no meaning to keep.
fn samples_of(fragments: [Text]) -> List<Sample> {
  var samples = List<Sample>()
  for at, parsed in expat.parse_fragments(fragments) {
    events = parsed else continue
    if events.any(expat.has_unbound_prefix) { continue }
    samples.push(Sample { xml: fragments[at], events: expat.without_redeclarations(events) })
  }

  samples
}

// Returns the text that's directly inside each element, in the order that they end. A form feed,
// which is blank but can't be in a document, stands for each piece of markup in it.
fn texts_of(events: [Text]) -> List<Text> {
  var open: List<Text> = [""], ended = List<Text>()
  for event in events {
    open[open.size - 1].add(event.strip_prefix("text ") else "\u{c}")
    if event.starts_with("start ") { open.push("") }
    if event == "end" { ended.push(open.pop() else panic("Expat's events nest")) }
  }

  ended
}

fn without_whitespace(text: Str) -> Text { text.words().list().join("") }

// This knows nothing of the layout's rules: all that may differ is whitespace, and only in an
// element that has no other text.
fn check_data(written: [Written]) {
  for at, parsed in expat.parse_all(written.map(document => document.unindented)) {
    Written { xml, events, unindented } = written[at]
    plain = texts_of(parsed else panic("{unindented} is malformed"))
    if without_whitespace(xml) != without_whitespace(unindented) {
      panic("{xml} has other markup than {unindented}")
    }

    for element, text in texts_of(events) {
      if text != plain[element] and not (text + plain[element]).is_blank() {
        panic("{xml} has other text than {unindented}")
      }
    }
  }
}

// Returns the batch's documents, once each has read back as it was written.
fn check_documents(edit rng: Rng, batch: Batch) -> List<Text> {
  written = List.filled_by(5000, _ => write_document(edit rng, batch))
  documents = written.map(document => document.xml)
  parsed = expat.parse_all(documents)
  for at, Written { xml, events, .. } in written {
    if parsed[at] != events { panic("{xml} doesn't read back as {events}") }
  }

  if batch.indent is not none { check_data(written) }
  documents
}

fn main() {
  var rng = random.new(1)
  plain = check_documents(edit rng, Batch { kinds: basic })

  // Other writers' documents use the prefixes that this one invents, for other namespaces.
  var fragments = plain[..500] + [""]
  for _ in 0..3000 { fragments.push(any_content(edit rng)) }
  var samples = samples_of(fragments)
  if samples.size < 1000 { panic("only {samples.size} fragments can be spliced") }
  spliced = check_documents(edit rng, Batch { kinds: basic + splices, samples })

  // There are few kinds of these, so they're repeated until they come up often.
  few = samples_of(["", " ", "<!--c--> <?t d?>\n", "\t<a> <b/></a><c/>"])
  for _ in 0..samples.size / 10 { samples.extend(few) }
  indented = check_documents(edit rng, Batch { kinds: basic + layout, indent: "  " })
    + check_documents(edit rng, Batch { kinds: basic + layout + splices, samples, indent: "\t" })
  nested = indented.count(xml => xml.contains("\n    <") or xml.contains("\n\t\t<"))
  if nested < 1000 {
    panic("only {nested} documents are laid out two levels deep")
  }

  // A name in a fragment's text has to keep its meaning too.
  named = check_documents(edit rng, Batch { kinds: basic + names })
  samples.extend(samples_of(named[..1000]))
  every_kind = basic + layout + splices + names
  mixed = check_documents(edit rng, Batch { kinds: every_kind, samples, indent: "  " })
  lists = (named + mixed).count(xml => xml.count(":Ω") > 1)
  if lists < 1000 {
    panic("only {lists} documents have several prefixed names as text")
  }

  count = plain.size + spliced.size + indented.size + named.size + mixed.size
  Console.print("{count} documents read back as they were written")
}
