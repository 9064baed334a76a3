// Small lines for tests, whose figures are easy to work out by hand.
import time { Date }
import ./records { Chainage, Girder, Kind, Length, Pier, Records, Span, Tolerances }

pub const box = Kind { name: "32 m", length: 32_600, inset: 550 }
pub const short_box = Kind { name: "24 m", length: 24_600, inset: 550 }

// The days run on past the end of the month, for long lines.
pub fn march(day: Int) -> Date {
  Date.of(2027, 3, 1)?.plus_days(day - 1) else panic("that's within the calendar")
}

// A line that's built exactly as drawn, with a span for each of `excesses`. Span 0 is erected on
// March 10 and is meant to get G0, which is longer than drawn by the first excess, and so on. With
// no excess, every bearing is on the centre of its seat and every joint is 100 mm wide.
pub fn line(excesses: [Int]) -> Records {
  count = excesses.size
  Records {
    title: "Test line",
    tolerances: Tolerances { bearing: 15, min_joint: 90, max_joint: 110 },
    kinds: [box, short_box],
    piers: List.filled_by(count + 1, at => pier(at, count)),
    spans: List.filled_by(count, at => Span { kind: box, date: march(10 + at), intended: "G{at}" }),
    girders: Map.of(
      List.filled_by(count, at => girder("G{at}", excesses[at])),
      it => (it.mark, it),
    ),
  }
}

pub fn girder(mark: Str, excess: Int) -> Girder {
  Girder { mark, kind: box, length: Length(32_600 + excess), ready: march(1) }
}

// The first wall is at 99,950, so a centred girder with no excess starts at 100,050 + 32,700 ×
// span.
fn pier(at: Int, last: Int) -> Pier {
  wall = if at == 0 { -50 } else if at == last { 50 } else { 0 }
  seat = if wall == 0 { 600 } else { 650 }
  Pier {
    name: "P{at}",
    chainage: Chainage(100_000 + at * 32_700 + wall),
    back_seat: seat,
    ahead_seat: seat,
    is_abutment: wall != 0,
  }
}
