// Tracks which of the prefixes ns1, ns2 and so on are taken, so that the first free one is found
// without a search. Callers can prefer these prefixes too, so they may be taken in any order.

// Numbers that are taken, with no gap between them.
data Run { first: Size, last: Size }

// Each number that's taken has an entry, in the order of taking. Only those at the two ends of a
// run are kept up to date, since a free number can't be next to any other.
pub type Numbering { runs: Map<Int, Run> = Map() }

pub fn Numbering.new() -> Numbering { Numbering {} }

pub fn Numbering.taken_count(self) -> Size { @runs.size }

pub fn Numbering.first_free(self) -> Size { (@runs.get(1)?.last else 0) + 1 }

// Notes that a free prefix has been taken. One that isn't of this form is ignored.
pub fn Numbering.add(edit self, prefix: Str) {
  number = number_of(prefix) else return
  first = @runs.get(number - 1)?.first else number
  last = @runs.get(number + 1)?.last else number
  @runs[number] = Run { first, last }
  @runs[first].last = last
  @runs[last].first = first
}

// Frees the prefixes that were taken last, until only `count` are left.
pub fn Numbering.truncate(edit self, count: Size) {
  for at in reverse count..@runs.size {
    number = @runs.key_at(at)
    Run { first, last } = @runs.value_at(at)
    if first < number { @runs[first].last = number - 1 }
    if number < last { @runs[last].first = number + 1 }
    @runs.swap_remove(number)
  }
}

fn number_of(prefix: Str) -> Size? {
  digits = try prefix.strip_prefix("ns")
  if digits.starts_with("0") { return none }

  // A number that's too large for a Size can't be the first free one, so it needs no entry.
  Size.of(try digits.to_u64())
}
