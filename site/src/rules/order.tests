import ./fixtures { line, march }
import ./planner { suggest }
import ./project { Project }

test "the order goes by date and then along the line, and holds what's unresolved" {
  var records = line([0, 0, 60, 0, 0, 0])
  records.spans[0].decision = :erected("G0", 100_050)
  records.spans[1].date = march(14)
  records.spans[5].decision = :pinned("G5", 16)
  steps = erection_order(suggest(Project(records)))
  expect steps.map(step => (step.span, step.date.day, step.placement?.girder.mark))
    == [(2, 12, none), (3, 13, "G3"), (1, 14, "G1"), (4, 14, "G4"), (5, 15, none)]
}
