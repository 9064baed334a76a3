import ./fixtures { line, march }
import ./records { Shift }

fn offer(edit plan: Plan, span: Size, mark: Str, shift: Shift) -> Bool {
  placement = fit.place(plan.records, span, plan.records.girders[mark], shift)
  plan.offer(span, placement)
}

test "an offer is taken only if the girder is free, ready and in tolerance" {
  var records = line([0, 0, 0])
  records.girders["G2"].ready = march(12)
  records.spans[0].decision = :erected("G0", 100_058)
  var plan = Plan(Project(records))

  expect not offer(edit plan, 0, "G1", 0)
  expect not offer(edit plan, 1, "G0", 0)
  expect not offer(edit plan, 1, "G2", 0)
  expect not offer(edit plan, 1, "G1", -3)
  expect offer(edit plan, 1, "G1", -2)
  expect not offer(edit plan, 2, "G2", 9)
  expect offer(edit plan, 2, "G2", 8)
  expect plan.layout.map(placed => placed?.start) == [100_058, 132_748, 165_458]
}

test "a pin that's out of tolerance is unresolved, but an erected girder is past resolving" {
  var records = line([40, 0, 40])
  records.spans[0].decision = :erected("G0", 100_030)
  records.spans[2].decision = :pinned("G2", 0)
  plan = Plan(Project(records))
  expect List.filled_by(3, span => plan.is_unresolved(span)) == [false, true, true]
}
