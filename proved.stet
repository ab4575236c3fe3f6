// Laws about several calls. This file is only here for its proofs, and users can't import it.

import ./xmlwriter { Fragment, Name, Namespace, Part, Refusal, Writer }

pub type Call =
  | start(Name)
  | attribute(Name, Text)
  | name_attribute(Name, Name)
  | mixed_attribute(Name, List<Part>)
  | declare(Namespace)
  | element(Name, Text)
  | text(Text)
  | splice(Fragment)
  | end

// A drain before a call changes neither whether it's accepted, nor the output, nor the writer
// that's left. So the chunks add up to the same document, wherever the drains are.
pub fn drain_then_call(writer: Writer, call: Call) -> ProofOnly<Bool> {
  claim result

  var drained = copy writer, undrained = copy writer
  early = drained.drain()
  agree = is_accepted(edit drained, call) == is_accepted(edit undrained, call)
  late = drained.drain()
  whole = undrained.drain()
  proof_only(agree and early + late == whole and identical(drained, undrained))
}

fn is_accepted(edit writer: Writer, call: Call) -> Bool {
  {
    match call {
      :start(name) => writer.start(name)
      :attribute(name, value) => writer.attribute(name, value)
      :name_attribute(name, value) => writer.name_attribute(name, value)
      :mixed_attribute(name, value) => writer.mixed_attribute(name, value)
      :declare(namespace) => writer.declare(namespace)
      :element(name, text) => writer.element(name, text)
      :text(text) => writer.text(text)
      :splice(fragment) => writer.splice(fragment)
      :end => writer.end()
    }
  } catch _ {
    return false
  }

  true
}
