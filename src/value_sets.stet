// The values that a mode or a condition lists, which may be tens of thousands, in any order.

import ./sorted_lists { is_among, is_sorted, share_a_number }

pub type ValueSet { sorted: List<Int> }
  claim is_sorted(@sorted)

pub spec fn ValueSet.is_of(self, values: [Int]) -> Bool {
  (every value in values { @sorted.has(value) }) and every value in @sorted { values.has(value) }
}

pub fn ValueSet.new(values: [Int]) -> ValueSet {
  claim never panics
  claim result.is_of(values)

  ValueSet { sorted: values.sorted() }
}

pub fn ValueSet.has(self, value: Int) -> Bool {
  claim never panics
  claim every values: List<Int> {
    if @is_of(values) { result == values.has(value) }
  }

  is_among(@sorted, value)
}

pub fn ValueSet.shares_a_value_with(self, other: ValueSet) -> Bool {
  claim never panics
  claim every these: List<Int>, those: List<Int> {
    if @is_of(these) and other.is_of(those) {
      result == any value in these { those.has(value) }
    }
  }

  share_a_number(@sorted, other.sorted)
}
