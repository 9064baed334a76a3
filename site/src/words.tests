import ./rules/fixtures { line }
import ./rules/planner { suggest }
import ./rules/project { Project }

expect listed(["A"]) == "A" and listed(["A", "B", "C"]) == "A, B and C"
expect listed(["A", "B", "C", "D", "E"]) == "A, B, C and 2 more"

test "a trial that mends a bad joint resolves the pin on the other side of it" {
  var records = line([0, 0, 0])
  records.spans[0].decision = :pinned("G0", 6)
  records.spans[1].decision = :pinned("G1", -6)
  saved = suggest(Project(records))
  records.spans[1].decision = :pinned("G1", 0)
  expect consequences(saved, suggest(Project(records)), 1) == "It would resolve P0–P1."
}

// Two girders of 32,630 mm would leave a joint of 70 mm between them.
test "the yard is warned when two spans' lengths to cast can't both be used in full" {
  plan = suggest(Project(line([0, 60, 60, 0, 0, 0, 0, 60, 0])))
  expect remedy(plan, 1)
    == "It needs a 32 m of 32,570 to 32,630 mm, ready by 2027-03-11. It shares its room with P2–P3, so enter one new girder before casting the next."
  expect remedy(plan, 7) == "It needs a 32 m of 32,570 to 32,630 mm, ready by 2027-03-17."
}
