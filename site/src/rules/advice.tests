import ./fixtures { girder, line, march }
import ./planner { suggest }
import ./project { Project }

test "each span's status says what the plan does with it" {
  var records = line([0, 0, 0, 0, 0, 60, 0, 0, 12, 12, 0, 60])
  records.spans[0].decision = :erected("G0", 100_050)
  records.spans[1].decision = :pinned("G1", 0)
  records.girders["G2"].ready = march(13)
  records.girders["S"] = girder("S", 0)
  records.girders["S"].ready = march(15)
  plan = suggest(Project(records))
  expect List.filled_by(12, span => status_of(plan, span).name).join(" ")
    == "erected pinned swap swap fits spare fits fits shift shift fits unresolved"
}

test "just the lengths that the remedy names would resolve the span" {
  var records = line([0, 6, 60, 0])
  records.spans[3].decision = :pinned("G3", -4)
  lengths = remedy_for(suggest(Project(records)), 2).lengths else panic("there's room")
  expect lengths == Range { low: 32_571, high: 32_621 }

  for length in lengths.low - 2..=lengths.high + 2 {
    var recast = copy records
    recast.girders["G2"].length = length
    recast.girders["G2"].ready = march(12)
    recast.girders["G1"].ready = march(11)
    expect suggest(Project(recast)).is_unresolved(2) == not lengths.has(length)
  }
}

test "a late girder is offered only if it would fit, and nothing is if the seats are too far out" {
  var records = line([0, 60, 0])
  for (mark, excess, day) in [("LONG", 50, 13), ("LATER", 0, 15), ("LATE", 4, 14)] {
    records.girders[mark] = Girder { ..girder(mark, excess), ready: march(day) }
  }

  expect remedy_for(suggest(Project(records)), 1).late?.mark == "LATE"
  records.piers[1].ahead_seat += 41
  expect remedy_for(suggest(Project(records)), 1) == Remedy { lengths: none, late: none }
}
