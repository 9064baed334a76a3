import ./decisions
import ./edits
import ./fixtures { girder, line, march }
import ./planner { suggest }
import ./project { Project }

test "each kind of change is told from the others" {
  var records = line([0, 0, 0])
  records.spans[2].decision = :pinned("G2", 0)
  plan = suggest(Project(records))
  change = each(Change.all)
  match change {
    :planned_recording => decisions.erect(edit records, 0, "G0", 0, march(10), march(10))
    :other_recording => decisions.erect(edit records, 0, "G0", 1, march(10), march(10))
    :new_girders => edits.put_girder(edit records, none, girder("N", 0))
    :suggested_pin => decisions.pin(edit records, 1, "G1", 0)
    :other_pin => decisions.pin(edit records, 1, "G1", 1)
    :unpin => decisions.unpin(edit records, 2)
    :correction => edits.put_girder(edit records, "G2", girder("G2A", 0))
    :new_facts => records.girders["G1"].length += 1
  }

  expect kind_of(records, plan) == change
}

test "a pin that's lost with its girder is a new fact, and not her decision to unpin" {
  var records = line([0, 0])
  records.spans[1].decision = :pinned("G1", 0)
  plan = suggest(Project(records))
  edits.remove_girder(edit records, "G1")
  _ = edits.remove_broken_pins(edit records)
  expect kind_of(records, plan) == :new_facts
}
