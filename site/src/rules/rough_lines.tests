// Lines with every kind of trouble, for tests that are generated. Their tolerances are a few
// millimetres, as are the errors in everything, so that most limits are close to being reached.
import random
import ./fixtures { march }
import ./records {
  Chainage, Girder, Kind, Length, Limit, Pier, Position, Records, Setback, Shift, Span, Tolerances,
}
import ./run { DailyNumber, Run }

// Two types have one length, so only the rule keeps them apart. No two have the same inset.
const kinds: List<Kind> = [
  Kind { name: "32 m", length: 32_600, inset: 550 },
  Kind { name: "32 m curved", length: 32_600, inset: 552 },
  Kind { name: "24 m", length: 24_600, inset: 400 },
]

// Nothing is decided, and each span has an intended girder that's ready. No length is out by more
// than `error`. Each end is an abutment or an ordinary pier.
pub fn undecided_line(seed: u64, count: Size, error: Int) -> Records {
  var rng = random.new(seed)
  types = List.filled_by(count, _ => kinds[max(rng.below(5) - 2, 0)])
  var piers = List<Pier>(), centre = 900_000
  for at in 0..=count {
    is_abutment = (at == 0 or at == count) and rng.below(2) == 0
    half_joint = if is_abutment { 100 } else { 50 }
    wall = if not is_abutment { 0 } else if at == 0 { -50 } else { 50 }
    piers.push(Pier {
      name: "P{at}",
      chainage: Chainage(centre + wall + rng.below(3) - 1),
      back_seat: Setback(types[max(at - 1, 0)].inset + half_joint + rng.below(3) - 1),
      ahead_seat: Setback(types[min(at, count - 1)].inset + half_joint + rng.below(3) - 1),
      is_abutment,
    })

    if at < count { centre += types[at].length + 100 }
  }

  girders = List.filled_by(count, at => cast("G{at}", types[at], rng.below(2 * error + 1) - error))
  Records {
    title: "Rough line",
    tolerances: Tolerances {
      bearing: Limit(2 + rng.below(3)),
      min_joint: Limit(99 - rng.below(3)),
      max_joint: Limit(100 + rng.below(4)),
    },
    kinds,
    piers,
    spans: List.filled_by(count, at => {
      Span { kind: types[at], date: march(10 + rng.below(5)), intended: "G{at}" }
    }),
    girders: Map.of(girders, it => (it.mark, it)),
  }
}

// The same with pins, erected girders, spares, late girders, and intentions that can't be met.
pub fn troubled_line(seed: u64, count: Size) -> Records {
  var records = undecided_line(seed, count, 6), rng = random.new(~seed)
  for at in 0..count {
    (mark, pier, kind) = ("G{at}", copy records.piers[at], copy records.spans[at].kind)
    seated = pier.chainage + pier.ahead_seat - kind.inset
    match rng.below(16) {
      0 => records.spans[at].decision = :pinned(mark, Shift(rng.below(7) - 3))
      1 => records.spans[at].decision = :erected(mark, Position(seated + rng.below(7) - 3))
      2 | 3 => records.girders[mark].ready = march(10 + rng.below(7))
      4 => records.spans[at].intended = "G{rng.below(count + 1)}"
      5 => records.spans[at].last_planned = "G{rng.below(count)}"
      6 | 7 => records.girders["S{at}"] = cast("S{at}", kind, rng.below(13) - 6)
      8 => _ = records.girders.swap_remove(mark)
      else => {}
    }
  }

  records
}

// The same with a pin on most of the odd spans, at any shift, so that many are out of tolerance.
pub fn badly_pinned_line(seed: u64, count: Size) -> Records {
  var records = troubled_line(seed, count)
  for at, edit span in records.spans {
    girder = records.girders.get("G{at}") else continue
    if at % 2 == 1 and span.decision is :open and girder.can_serve(span) {
      span.decision = :pinned(girder.mark, Shift((Int(seed % 13) + at) % 13 - 6))
    }
  }

  records
}

// The line is cut into stretches, and most become runs, in either direction. Their dates are put in
// order, apart from a few.
pub fn with_runs(take line: Records, seed: u64) -> Records {
  var records = line, rng = random.new(seed ^ 0x5eed), from = 0
  while from < records.spans.size {
    to = min(from + 1 + rng.below(12), records.spans.size)
    (first, last) = if rng.below(2) == 0 { (from, to) } else { (to, from) }
    from = to
    if rng.below(5) == 0 { continue }
    run = Run { name: "R{to}", first, last, per_day: DailyNumber(1 + rng.below(3)) }
    records.runs.push(run)
    dates = run.spans().map(span => records.spans[span].date).sorted()
    for turn, span in run.spans() {
      if rng.below(12) > 0 { records.spans[span].date = dates[turn] }

      // A project can't have a pin on a girder that's late.
      if records.spans[span].decision.mark() is some(mark) {
        records.girders[mark].ready = march(1)
      }
    }
  }

  records
}

fn cast(mark: Str, kind: Kind, excess: Int) -> Girder {
  Girder { mark, kind, length: Length(kind.length + excess), ready: march(1) }
}
