// A stretch of the line that one launching gantry erects, a span at a time.

pub type DailyNumber = Int where 1 <= it <= 10

// `first` and `last` are the places of its end piers in the line, so either may be the greater.
pub data Run { name: Text, first: Size, last: Size, per_day: DailyNumber }

pub fn Run.is_rising(self) -> Bool { @first < @last }

pub fn Run.has(self, span: Int) -> Bool { min(@first, @last) <= span < max(@first, @last) }

// Both spans are in the run, and the gantry comes to `one` first.
pub fn Run.is_before(self, one: Int, other: Int) -> Bool {
  claim result == (@has(one) and @has(other) and (one - @first).abs() < (other - @first).abs())

  @first <= one < other < @last or @last <= other < one < @first
}

// How many of its spans come before this one.
pub spec fn Run.turn_of(self, span: Int) -> Int {
  if @first < @last { span - @first } else { @first - 1 - span }
}

// Its spans, as the gantry comes to them.
pub fn Run.spans(self) -> List<Size> {
  claim every span in result { @has(span) }
  claim every span: Size {
    not @has(span) or (@turn_of(span) < result.size and result[@turn_of(span)] == span)
  }

  claim every later in 0..result.size {
    every earlier in 0..later { @is_before(result[earlier], result[later]) }
  }

  List.filled_by((@last - @first).abs(), turn => {
    Size(if @is_rising() { @first + turn } else { @first - 1 - turn })
  })
}

expect Run { name: "East", first: 1, last: 4, per_day: 1 }.spans() == [1, 2, 3]
expect Run { name: "West", first: 4, last: 1, per_day: 1 }.spans() == [3, 2, 1]
