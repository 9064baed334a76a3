import ./rules/fixtures { line }
import ./rules/long_model { SpanCount }
import ./rules/order
import ./rules/planner { suggest }
import ./rules/project { Project }
import ./rules/rough_lines { badly_pinned_line }

expect listed(["A"]) == "A" and listed(["A", "B", "C"]) == "A, B and C"
expect listed(["A", "B", "C", "D", "E"]) == "A, B, C and 2 more"

test "a trial that mends a bad joint resolves the pin on the other side of it" {
  var records = line([0, 0, 0])
  records.spans[0].decision = :pinned("G0", 6)
  records.spans[1].decision = :pinned("G1", -6)
  saved = suggest(Project(records))
  records.spans[1].decision = :pinned("G1", 0)
  expect consequences(saved, suggest(Project(records)), 1) == "It would resolve P0–P1."
}

// Two girders of 32,630 mm would leave a joint of 70 mm between them.
test "the yard is warned when two spans' lengths to cast can't both be used in full" {
  plan = suggest(Project(line([0, 60, 60, 0, 0, 0, 0, 60, 0])))
  expect remedy(plan, 1)
    == "It needs a 32 m of 32,570 to 32,630 mm, ready by 2027-03-11. It shares its room with P2–P3, so enter one new girder before casting the next."
  expect remedy(plan, 7) == "It needs a 32 m of 32,570 to 32,630 mm, ready by 2027-03-17."
}

test "the plan counts the order's holds, and one beside a held pin is told of that pin" (
  seed: u64,
  count: SpanCount,
) {
  records = badly_pinned_line(seed, count)
  (plan, intended) = (suggest(Project(records)), faults.check_intended(records))
  held = order.erection_order(plan).filter(step => step.clearance is :held).map(step => step.span)
  expect held.is_empty() or summary(plan, intended).ends_with("leaves {held.size} unresolved.")

  for span in held {
    if records.spans[span].decision is not :open { continue }
    said = hold(plan, intended, span)
    pins = held.filter(it => (it - span).abs() == 1 and records.spans[it].decision is not :open)
    expect pins.all(it => said.contains(records.span_name(it)))
    expect said.contains("pin") == not pins.is_empty()
    expect said.contains("counts on the pin")
      == (said.contains("It needs a") and not pins.is_empty())
    expect pins.is_empty() or not said.contains("survey")
  }
}
