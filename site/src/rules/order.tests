import ../words
import ./faults
import ./fixtures { line, march }
import ./planner { suggest }
import ./project { Project }

fn mark_of(step: Step) -> Text? {
  if step.clearance is :released(placement) { placement.girder.mark } else { none }
}

test "the order goes by date and then along the line, and holds what's unresolved" {
  var records = line([0, 0, 60, 0, 0, 0])
  records.spans[0].decision = :erected("G0", 100_050)
  records.spans[1].date = march(14)
  records.spans[5].decision = :pinned("G5", 16)
  steps = erection_order(suggest(Project(records)))
  expect steps.map(step => (step.span, step.date.day, mark_of(step)))
    == [(2, 12, none), (3, 13, "G3"), (1, 14, "G1"), (4, 14, "G4"), (5, 15, none)]
}

// The seats on P2 are 16 mm too far apart, and G2 starts 11 mm ahead of its own. G1 closes that
// joint only by lying 22 mm off its seat, and a girder in tolerance would leave at least 112 mm.
test "a girder isn't sent up if only a girder on hold could close its joint" {
  var records = line([0, 28, -30, 0])
  records.piers[2].back_seat += 8
  records.piers[2].ahead_seat += 8
  records.spans[1].decision = :pinned("G1", 4)
  plan = suggest(Project(records))
  expect erection_order(plan).map(step => mark_of(step)) == ["G0", none, none, "G3"]
  expect words.hold(plan, faults.check_intended(records), 2)
    == "G2 leaves a joint at P2 that no girder in tolerance could close. It's beside the held pin on P1–P2. Change or remove the pin on P1–P2."
}
