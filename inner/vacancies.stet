// The numbers that have no file or folder.

import bitset { BitSet }

const span_size = 4096

pub type Vacancies {
  numbers: BitSet = BitSet.new(),
  // The spans that have any of those, so that finding the lowest skips the numbers that are in use.
  spans: BitSet = BitSet.new(),
}

pub fn Vacancies.new() -> Vacancies { Vacancies {} }

pub fn Vacancies.has(self, number: Size) -> Bool { @numbers.has(number) }

pub fn Vacancies.lowest(self) -> Size? {
  @numbers.first_from((try @spans.first_from(0)) * span_size)
}

// Returns the other numbers below `end`, in order.
pub fn Vacancies.in_use(self, end: Size) -> List<Size> { @numbers.complement(end).list() }

pub fn Vacancies.add(edit self, number: Size) {
  @numbers.add(number)
  @spans.add(number / span_size)
}

pub fn Vacancies.remove(edit self, number: Size) {
  if not @numbers.remove(number) { return }
  span = number / span_size
  if @numbers.count_in(span * span_size, (span + 1) * span_size) == 0 { @spans.remove(span) }
}
