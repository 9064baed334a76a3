// A stretch of the line that one launching gantry erects, a span at a time.

pub type DailyNumber = Int where 1 <= it <= 10

// `first` and `last` are the places of its end piers in the line, so either may be the greater.
pub data Run { name: Text, first: Size, last: Size, per_day: DailyNumber }

pub fn Run.is_rising(self) -> Bool { @first < @last }

pub fn Run.has(self, span: Int) -> Bool { min(@first, @last) <= span < max(@first, @last) }

// Both spans are in the run, and the gantry comes to `one` first.
pub fn Run.is_before(self, one: Int, other: Int) -> Bool {
  @first <= one < other < @last or @last <= other < one < @first
}

// Its spans, as the gantry comes to them.
pub fn Run.spans(self) -> List<Size> {
  List.filled_by((@last - @first).abs(), turn => {
    Size(if @is_rising() { @first + turn } else { @first - 1 - turn })
  })
}

expect Run { name: "East", first: 1, last: 4, per_day: 1 }.spans() == [1, 2, 3]
expect Run { name: "West", first: 4, last: 1, per_day: 1 }.spans() == [3, 2, 1]
