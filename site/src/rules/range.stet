// The whole millimetres from `low` to `high`, including both. It's empty if `high` is the smaller.
pub data Range { low: Int, high: Int }

pub fn exactly(value: Int) -> Range { Range { low: value, high: value } }

pub fn around(middle: Int, reach: Int) -> Range {
  Range { low: middle - reach, high: middle + reach }
}

pub fn Range.is_empty(self) -> Bool { @high < @low }

pub fn Range.has(self, value: Int) -> Bool { @low <= value <= @high }

pub fn Range.within(self, other: Range) -> Range {
  Range { low: max(@low, other.low), high: min(@high, other.high) }
}

pub fn Range.moved(self, distance: Int) -> Range {
  Range { low: @low + distance, high: @high + distance }
}

// Every sum of a value from each. Neither may be empty.
pub fn Range.plus(self, other: Range) -> Range {
  Range { low: @low + other.low, high: @high + other.high }
}

// Every difference of a value from each. Neither may be empty.
pub fn Range.minus(self, other: Range) -> Range {
  Range { low: @low - other.high, high: @high - other.low }
}
