// The projects that someone can start from.
import time { Date }
import ./rules/fit
import ./rules/records { Girder, Kind, Length, Pier, Records, Setback, Shift, Span, Tolerances }
import ./rules/run { Run }

const long_box = Kind { name: "32 m box", length: 32_600, inset: 550 }
const short_box = Kind { name: "24 m box", length: 24_600, inset: 550 }

pub fn empty() -> Records {
  Records {
    title: "New viaduct",
    tolerances: Tolerances { bearing: 15, min_joint: 90, max_joint: 110 },
    kinds: [long_box, short_box],
  }
}

// `gap` and `cast` are how far the span and its girder are from their drawn lengths. The girder is
// ready `lead` days before its span's date.
data Entry { kind: Kind = long_box, gap: Int, cast: Int, lead: Int = 9, erected_at: Shift? = none }

const entries: List<Entry> = [
  Entry { gap: 2, cast: 5, erected_at: 0 },
  Entry { gap: -3, cast: -6, erected_at: -2 },
  Entry { gap: 4, cast: 9, erected_at: 3 },
  Entry { gap: -2, cast: 13 },
  Entry { gap: 3, cast: -9 },
  Entry { gap: -9, cast: 27 },
  Entry { kind: short_box, gap: 1, cast: -6 },
  Entry { gap: -6, cast: -2 },
  Entry { gap: 19, cast: -6 },
  Entry { gap: -3, cast: 1, lead: -2 },
  Entry { gap: 2, cast: -2 },
  Entry { gap: 2, cast: 4 },
  Entry { kind: short_box, gap: 4, cast: -37 },
  Entry { gap: -4, cast: 1 },
]

// A made-up viaduct, partly built, with one of each kind of trouble. Its next span is due today.
pub fn viaduct(today: Date) -> Records {
  var records = Records {
    ..empty(),
    title: "Qingshui River Viaduct (sample)",
    piers: piers(),
    spans: List.filled_by(entries.size, at => {
      Span { kind: entries[at].kind, date: day(today, at - 3), intended: "G{101 + at}" }
    }),
    runs: [Run { name: "East", first: 0, last: entries.size, per_day: 2 }],
  }

  for at, entry in entries {
    mark = "G{101 + at}"
    ready = day(records.spans[at].date, -entry.lead)
    girder = Girder {
      mark,
      kind: entry.kind,
      length: Length(entry.kind.length + entry.cast),
      ready,
    }

    records.girders[mark] = girder
    if entry.erected_at is some(shift) {
      records.spans[at].decision = :erected(mark, fit.place(records, at, girder, shift).start)
    }
  }

  records.girders["G115"] = Girder {
    mark: "G115",
    kind: short_box,
    length: 24_609,
    ready: day(today, 16),
  }

  records
}

// Piers are drawn 100 mm further apart than their girders are long, and a wall takes a whole joint.
fn piers() -> List<Pier> {
  var piers: List<Pier> = [
    Pier { name: "A0", chainage: 128_450_200, back_seat: 650, ahead_seat: 650, is_abutment: true },
  ]
  var centre = 128_450_250
  for at, entry in entries {
    centre += entry.kind.length + 100 + entry.gap
    piers.push(
      if at + 1 < entries.size {
        Pier { name: "P{at + 1}", chainage: centre, back_seat: 600, ahead_seat: 600 }
      } else {
        Pier {
          name: "A{at + 1}",
          chainage: centre + 50,
          back_seat: 650,
          ahead_seat: 650,
          is_abutment: true,
        }
      }
    )
  }

  piers
}

fn day(from: Date, days: Int) -> Date { from.plus_days(days) else from }
