// Laws about several calls. This file is only here for its proofs, and users can't import it.
//
// Each is proved for one kind of call at a time, since a search over them all takes far longer.

import ./core/fragment { kind_of }
import ./xmlwriter { Fragment, Name, Namespace, Part, Refusal, Writer }

pub type Call =
  | start(Name)
  | attribute(Name, Text)
  | name_attribute(Name, Name)
  | mixed_attribute(Name, List<Part>)
  | declare(Namespace)
  | keep_inline
  | element(Name, Text)
  | text(Text)
  | name_text(Name)
  | splice(Fragment)
  | end

// A drain before a call changes neither whether it's accepted, nor the output, nor the writer
// that's left. So the chunks add up to the same document, wherever the drains are.
pub fn drain_then_call(writer: Writer, call: Call) -> ProofOnly<Bool> {
  claim result by { cases call }

  var drained = copy writer, undrained = copy writer
  early = drained.drain()
  agree = is_accepted(edit drained, call) == is_accepted(edit undrained, call)
  late = drained.drain()
  whole = undrained.drain()

  // Without this step, the proof takes the prover's longer search.
  prove identical(drained, undrained) by { cases call }
  proof_only(agree and early + late == whole and identical(drained, undrained))
}

// The only calls that an indent has refused are those that would put text in a laid-out element.
pub fn indent_refuses_only_text(writer: Writer, twin: Writer, call: Call) -> ProofOnly<Bool> {
  proved require writer.is_twin_of(twin)

  claim result by { cases call }

  var indented = copy writer, plain = copy twin
  with_indent = is_accepted(edit indented, call)
  without_indent = is_accepted(edit plain, call)
  proof_only(with_indent == (without_indent and not (is_text(call) and writer.is_laid_out())))
}

// After a call that both accept, writers with and without an indent still have the same tags,
// prefixes and declarations.
pub fn indent_keeps_prefixes(writer: Writer, twin: Writer, call: Call) -> ProofOnly<Bool> {
  proved require writer.is_twin_of(twin)

  claim result by { cases call }

  var indented = copy writer, plain = copy twin
  both_accept = is_accepted(edit indented, call) and is_accepted(edit plain, call)
  proof_only(if both_accept { indented.is_twin_of(plain) })
}

// Text is written just as without an indent, and so is everything inside an inline element.
pub fn indent_keeps_content(writer: Writer, twin: Writer, call: Call) -> ProofOnly<Bool> {
  proved require writer.is_twin_of(twin) and writer.has_output_of(twin)

  claim result by { cases call }

  var indented = copy writer, plain = copy twin
  both_accept = is_accepted(edit indented, call) and is_accepted(edit plain, call)
  spec is_content = is_text(call) or (writer.is_inline_at(writer.depth()) and indented.depth() > 0)
  proof_only(if both_accept and is_content { indented.has_output_of(plain) })
}

spec fn is_text(call: Call) -> Bool {
  call is :text(_) | :name_text(_) or (call is :splice(fragment) and kind_of(fragment) is :text)
}

fn is_accepted(edit writer: Writer, call: Call) -> Bool {
  {
    match call {
      :start(name) => writer.start(name)
      :attribute(name, value) => writer.attribute(name, value)
      :name_attribute(name, value) => writer.name_attribute(name, value)
      :mixed_attribute(name, value) => writer.mixed_attribute(name, value)
      :declare(namespace) => writer.declare(namespace)
      :keep_inline => writer.keep_inline()
      :element(name, text) => writer.element(name, text)
      :text(text) => writer.text(text)
      :name_text(name) => writer.name_text(name)
      :splice(fragment) => writer.splice(fragment)
      :end => writer.end()
    }
  } catch _ {
    return false
  }

  true
}
