// The projects that the page's tests start from.
import time { Date }
import ../../rules/records { Chainage, Girder, Length, Pier, Records, Span }
import ../../rules/run { Run }
import ../../sample

// The sample's dates are counted from the day on which it's opened.
pub fn in_days(days: Int) -> Date {
  time.date(Clock.now()).plus_days(days) else panic("that's within the calendar")
}

// A line of 32 m boxes on ordinary piers, which stand just as drawn. Each span is due in so many
// `days`. The first is meant to get G1, which has the first of the `lengths`, and so on.
pub fn plain_line(lengths: [Length], days: [Int]) -> Records {
  var records = Records {
    ..sample.empty(),
    piers: List.filled_by(days.size + 1, at => {
      Pier {
        name: "P{at}",
        chainage: Chainage(1_000_000 + at * 32_700),
        back_seat: 600,
        ahead_seat: 600,
      }
    }),
    spans: List.filled_by(days.size, at => {
      Span { kind: sample.empty().kinds[0], date: in_days(days[at]), intended: "G{at + 1}" }
    }),
  }

  for at, length in lengths { add_girder(edit records, "G{at + 1}", length) }
  records
}

// A plain line of girders that are all as drawn, which the run East erects from P0 to its end.
pub fn gantry_line(days: [Int] = [1, 2, 3, 4, 5]) -> Records {
  Records {
    ..plain_line(List.filled(days.size, 32_600), days),
    runs: [Run { name: "East", first: 0, last: days.size, per_day: 2 }],
  }
}

// P2–P3 is 60 mm too long for any of its girders.
pub fn line_with_long_span(days: [Int] = [1, 2, 3, 4, 5]) -> Records {
  var records = gantry_line(days: days)
  for pier in 3..=5 { records.piers[pier].chainage += 60 }
  records
}

// It has been ready for a month.
pub fn add_girder(edit records: Records, mark: Str, length: Length) {
  records.girders[mark] = Girder { mark, kind: records.kinds[0], length, ready: in_days(-30) }
}
