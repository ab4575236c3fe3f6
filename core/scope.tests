import random

// Enters an element in one namespace that has attributes in the others.
fn Scope.enter_tag(edit self, element: Namespace, attributes: [Namespace] = []) -> Frame {
  var used: List<Use> = [Use { namespace: element, follows_default: true }]
  for namespace in attributes { used.push(Use { namespace, follows_default: false }) }
  @enter(used)
}

fn Frame.summary(self) -> Text { @declared.map(each => "{each.prefix}={each.uri}").join(" ") }

test "a namespace in scope is reused, whatever prefix is preferred" {
  var scope = Scope()
  expect scope.enter_tag(Namespace("A", "a")).summary() == "a=A"
  expect scope.enter_tag(Namespace("A", each("a", "b", ""))).summary() == ""
  expect scope.enter_tag(Namespace(xml_uri, each("x", ""))).summary() == ""
}

test "a prefix that's taken or reserved is replaced" {
  var scope = Scope()
  expect scope.enter_tag(Namespace("A", "a"), [Namespace("B", "a")]).summary() == "a=A ns1=B"
  expect scope.enter_tag(Namespace("C", each("a", "ns1", "xml", "xmlns"))).summary() == "ns2=C"
}

test "an invented prefix gives way to a preferred one" {
  var scope = Scope()
  expect scope.enter_tag(Namespace("A"), [Namespace("B", "ns1")]).summary() == "ns1=B ns2=A"
}

test "an attribute can't use the default namespace" {
  var scope = Scope()
  expect scope.enter_tag(Namespace("A", ""), [Namespace("A", "")]).summary() == "=A ns1=A"
  expect scope.prefix_for("A", follows_default: true) == ""
    and scope.prefix_for("A", follows_default: false) == "ns1"
}

test "an element in no namespace clears the default, once" {
  var scope = Scope()
  expect scope.enter_tag(Namespace("")).summary() == ""
  expect scope.enter_tag(Namespace("A", ""), [Namespace("")]).summary() == "=A"
  expect scope.enter_tag(Namespace("", "p")).summary() == "="
  expect scope.enter_tag(Namespace("")).summary() == ""
}

type Pick = Int where 0 <= it < 16

fn picked(pick: Pick) -> Namespace {
  Namespace(["", "A", "B", "C"][pick / 4], ["", "a", "ns1", "ns2"][pick % 4])
}

test "leaving an element puts the scope back as it was" (tags: List<(Pick, List<Pick>)>) {
  var scope = Scope(), entered = List<(Scope, Frame)>()
  for (element, attributes) in tags {
    before = copy scope
    entered.push((before, scope.enter_tag(picked(element), attributes.map(picked))))
  }

  while entered.pop() is some((before, frame)) {
    scope.leave(frame)
    expect scope == before
  }
}

// The long numbers are at the limits of a Size, an Int and a u64, and the prefixes after them only
// look like those that are invented.
const numbered: List<Text> = [
  "ns1", "ns2", "ns3", "ns4", "ns5", "ns6", "ns7", "ns72057594037927935", "ns72057594037927936",
  "ns9223372036854775807", "ns18446744073709551617", "ns0", "ns01", "ns", "ns1a", "NS1",
]

test "an invented prefix is the first of ns1, ns2 and so on that's free" (seed: Int) {
  var rng = random.new(seed), scope = Scope(), entered = List<(Scope, Frame)>()
  for step in 0..100 {
    if rng.below(2) == 0 and entered.pop() is some((before, frame)) {
      scope.leave(frame)
      expect scope == before
      continue
    }

    wanted = List.filled_by(rng.below(4), at => {
      Namespace("{step}.{at}", numbered[rng.below(numbered.size)])
    })

    outer = copy scope
    entered.push((outer, scope.enter_tag(Namespace("{step}"), wanted)))

    var number = 1
    while scope.resolve("ns{number}") is some(uri) and uri != "{step}" { number += 1 }
    expect scope.prefix_for("{step}", follows_default: true) == "ns{number}"
  }
}
