import ./decisions
import ./fixtures { girder, line, march }
import ./long_model { SpanCount, chosen_in, least_cost }
import ./memory
import ./planner { suggest }
import ./project { Project }
import ./records { Length, Shift }
import ./rough_lines { troubled_line }

test "each span's status says what the plan does with it" {
  var records = line([0, 0, 0, 0, 0, 60, 0, 0, 12, 12, 0, 60])
  records.spans[0].decision = :erected("G0", 100_050)
  records.spans[1].decision = :pinned("G1", 0)
  records.girders["G2"].ready = march(13)
  records.girders["S"] = girder("S", 0)
  records.girders["S"].ready = march(15)
  plan = suggest(Project(records))
  expect List.filled_by(12, span => status_of(plan, span).name).join(" ")
    == "erected pinned swap swap fits spare fits fits shift shift fits unresolved"
}

test "just the lengths that the remedy names would resolve the span" {
  var records = line([0, 6, 60, 0])
  records.spans[3].decision = :pinned("G3", -4)
  lengths = remedy_for(suggest(Project(records)), 2).lengths else panic("there's room")
  expect lengths == Range { low: 32_571, high: 32_621 }

  for length in lengths.low - 2..=lengths.high + 2 {
    var recast = copy records
    recast.girders["G2"].length = length
    recast.girders["G2"].ready = march(12)
    recast.girders["G1"].ready = march(11)
    expect suggest(Project(recast)).is_unresolved(2) == not lengths.has(length)
  }
}

test "a late girder is offered only if it would fit, and nothing is if the seats are too far out" {
  var records = line([0, 60, 0])
  for (mark, excess, day) in [("LONG", 50, 13), ("LATER", 0, 15), ("LATE", 4, 14)] {
    records.girders[mark] = Girder { ..girder(mark, excess), ready: march(day) }
  }

  expect remedy_for(suggest(Project(records)), 1).late?.mark == "LATE"
  records.piers[1].ahead_seat += 41
  expect remedy_for(suggest(Project(records)), 1) == Remedy { lengths: none, late: none }
}

test "no length is asked for that a girder couldn't have" {
  // The middle span is as short as a mistyped chainage could make it, and then as long.
  for (gap, lengths) in [
    (60, none),
    (1100, some(Range { low: 1000, high: 1020 })),
    (1_032_700, none),
  ] {
    var records = line([0, 0, 0])
    for pier in 2..=3 { records.piers[pier].chainage += gap - 32_700 }
    records.spans[0].decision = :pinned("G0", 0)
    records.spans[2].decision = :pinned("G2", 0)
    expect remedy_for(suggest(Project(records)), 1).lengths == lengths
  }
}

// The proof says that there's a way to fit it. This sees that the engineer can get that plan.
test "a girder cast to either end of the range can be pinned, and costs no other span" (
  seed: u64,
  count: SpanCount,
) {
  plan = suggest(Project(troubled_line(seed, count)))
  for at, placed in plan.layout {
    if placed is not none { continue }
    lengths = remedy_for(plan, at).lengths else continue
    for length in [lengths.low, lengths.high] {
      cast = Girder {
        mark: "NEW",
        kind: plan.records.spans[at].kind,
        length: Length(length),
        ready: march(1),
      }

      shifts = shifts_that_fit(plan, at, room_on(plan, at), cast)
      for shift in [shifts.low, shifts.high] {
        var records = copy plan.records
        records.girders["NEW"] = cast
        memory.set_girders(edit records, plan)
        decisions.pin(edit records, at, "NEW", Shift(shift))
        pinned = suggest(Project(records))
        expect pinned.fits(at) and empty_spans(pinned) < empty_spans(plan)
      }
    }
  }
}

test "a new girder narrows the range of just the spans that are named as its rivals" (
  seed: u64,
  count: SpanCount,
) {
  plan = suggest(Project(troubled_line(seed, count)))
  empty = List.filled_by(count, span => span).filter(span => plan.layout[span] is none)
  for at in empty {
    remedy = remedy_for(plan, at)
    lengths = remedy.lengths else continue
    narrowed = empty.filter(other => {
      others = remedy_for(plan, other).lengths else return false
      other != at and not can_cast_both(plan, at, lengths, other, others)
    })

    expect remedy.rivals == narrowed
  }
}

// Whether the model finds room for every pair of lengths from the ends of two spans' ranges.
fn can_cast_both(plan: Plan, one: Size, lengths: Range, other: Size, others: Range) -> Bool {
  var girders = chosen_in(plan)
  for first in [lengths.low, lengths.high] {
    for second in [others.low, others.high] {
      girders[one] = Girder { ..girder("A", 0), length: Length(first) }
      girders[other] = Girder { ..girder("B", 0), length: Length(second) }
      if least_cost(plan.records, girders) is none { return false }
    }
  }

  true
}

fn empty_spans(plan: Plan) -> Int { plan.layout.count(placed => placed is none) }
