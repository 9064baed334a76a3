import ./rules/fixtures { line }
import ./rules/planner { suggest }
import ./rules/project { Project }

expect listed(["A"]) == "A" and listed(["A", "B", "C"]) == "A, B and C"
expect listed(["A", "B", "C", "D", "E"]) == "A, B, C and 2 more"

test "a trial that mends a bad joint resolves the pin on the other side of it" {
  var records = line([0, 0, 0])
  records.spans[0].decision = :pinned("G0", 6)
  records.spans[1].decision = :pinned("G1", -6)
  saved = suggest(Project(records))
  records.spans[1].decision = :pinned("G1", 0)
  expect consequences(saved, suggest(Project(records)), 1) == "It would resolve P0–P1."
}
