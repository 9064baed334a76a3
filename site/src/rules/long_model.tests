// Compares the search with a model that tries every shift of every girder, a span at a time. That
// suits lines of any length, with mixed types and either kind of end. The model knows nothing of
// rooms or chains, and only asks fit.stet whether a girder is in tolerance where it lies.
import ./edits
import ./fit
import ./fixtures { march }
import ./memory
import ./pairing
import ./plan { Plan }
import ./planner
import ./project { Project }
import ./records { Girder, Records, Shift }
import ./rough_lines { troubled_line, undecided_line }

pub type SpanCount = Int where 1 <= it <= 40

// The least sum of squared shifts at which these girders all fit, or none if they can't. A span
// with none here is empty, unless it's pinned or erected.
pub fn least_cost(records: Records, girders: [Girder?]) -> Int? {
  var layout = List.filled_by(girders.size, span => fit.decided_placement(records, span))
  reach = records.tolerances.bearing

  // Each way in which the span behind could lie, with the least cost of the line up to there.
  var ways: List<(fit.Placement?, Int)> = [(none, 0)]
  for span, chosen in girders {
    girder = chosen else {
      ways = [(layout[span], try ways.map(way => way.1).min())]
      continue
    }

    var next = List<(fit.Placement?, Int)>()
    for shift in -reach..=reach {
      layout[span] = fit.place(records, span, girder, Shift(shift))
      var costs = List<Int>()
      for (behind, cost) in ways {
        if span > 0 { layout[span - 1] = behind }
        if fit.fits(records, layout, span) { costs.push(cost + shift * shift) }
      }

      if costs.min() is some(least) { next.push((layout[span], least)) }
    }

    ways = next
  }

  ways.map(way => way.1).min()
}

// The girders that the search chose, with none for a span that's decided or left empty.
pub fn chosen_in(plan: Plan) -> List<Girder?> {
  List.filled_by(plan.layout.size, span => {
    if plan.records.spans[span].decision is :open { plan.layout[span]?.girder } else { none }
  })
}

test "the plan takes all that the search finds, at the smallest shifts" (
  seed: u64,
  count: SpanCount,
) {
  project = Project(troubled_line(seed, count))
  (records, plan) = (project.records, planner.suggest(project))
  pairs = pairing.pair_up(records, Plan(project).layout, [], :best)
  expect chosen_in(plan) == List.filled_by(count, span => pairs.girder(span))

  var cost = 0
  for span, girder in chosen_in(plan) {
    if girder is not none and plan.layout[span] is some(placement) {
      cost += fit.shift_of(records, span, placement).pow(2)
    }
  }

  expect least_cost(records, chosen_in(plan)) == cost
}

test "intended girders stay just when shifts are enough, whatever was last planned" (
  seed: u64,
  count: SpanCount,
) {
  var records = undecided_line(seed, count, 3)
  for span in 0..count { records.spans[span].last_planned = "G{(span + 1) % count}" }
  if seed % 2 == 0 {
    records.spans[count / 2].decision = :pinned("G{count / 2}", 1)
  }

  intended = List.filled_by(count, span => {
    if records.spans[span].decision is :open { records.girders.get("G{span}") } else { none }
  })

  chosen = chosen_in(planner.suggest(Project(records)))
  if least_cost(records, intended) is none {
    expect chosen != intended
  } else {
    expect chosen == intended
  }
}

test "a span isn't left empty while an unused girder would fit there" (
  seed: u64,
  count: SpanCount,
) {
  records = troubled_line(seed, count)
  plan = planner.suggest(Project(records))
  for at, span in records.spans {
    if plan.layout[at] is not none { continue }
    for mark, girder in records.girders {
      if plan.span_of(mark) is none and girder.kind == span.kind and girder.ready <= span.date {
        var girders = chosen_in(plan)
        girders[at] = girder
        expect least_cost(records, girders) is none
      }
    }
  }
}

test "a span isn't left empty if another's girder would fit it, and a spare could take its place" (
  seed: u64,
  count: SpanCount,
) {
  records = troubled_line(seed, count)
  plan = planner.suggest(Project(records))
  spares = records.girders.values().filter(girder => plan.span_of(girder.mark) is none)
  for empty, placed in plan.layout {
    if placed is not none { continue }
    for donor, chosen in chosen_in(plan) {
      moved = chosen else continue
      if not moved.can_serve(records.spans[empty]) { continue }
      for spare in spares.filter(it => it.can_serve(records.spans[donor])) {
        var girders = chosen_in(plan)
        (girders[empty], girders[donor]) = (moved, spare)
        expect least_cost(records, girders) is none
      }
    }
  }
}

test "renaming a girder changes nothing in the plan but its mark" (
  seed: u64,
  count: SpanCount,
  is_remembered: Bool,
) {
  var records = troubled_line(seed, count)
  if is_remembered {
    memory.set_girders(edit records, planner.suggest(Project(records)))
  }

  layout = planner.suggest(Project(records)).layout
  span = Size(seed % u64(count))
  if records.spans[span].is_erected() { return }
  placement = layout[span] else return
  renamed = Girder { ..placement.girder, mark: "NEW" }
  edits.put_girder(edit records, placement.girder.mark, renamed)
  var expected = copy layout
  expected[span] = fit.Placement { ..placement, girder: renamed }
  expect planner.suggest(Project(records)).layout == expected
}

// No girder lies on a span that it wasn't intended for, if it could serve an earlier one that's
// empty. The spans that a gantry has `reached` may keep theirs.
pub fn expect_spares_by_date(plan: Plan, reached: [Size] = []) {
  spans = plan.records.spans
  for empty, placed in plan.layout {
    if placed is not none { continue }
    for other, chosen in chosen_in(plan) {
      spare = chosen else continue
      if reached.has(other) { continue }
      if spare.mark == spans[other].intended or not spare.can_serve(spans[empty]) { continue }
      if (spans[other].date, other) < (spans[empty].date, empty) { continue }
      var girders = chosen_in(plan)
      (girders[empty], girders[other]) = (spare, none)
      expect least_cost(plan.records, girders) is none
    }
  }
}

test "a spare goes to the earliest span that it could serve, also once the dates have changed" (
  seed: u64,
  count: SpanCount,
) {
  var records = troubled_line(seed, count)
  plan = planner.suggest(Project(records))
  expect_spares_by_date(plan)

  memory.set_girders(edit records, plan)
  for at, edit span in records.spans {
    span.was_released = plan.layout[at] is not none and seed % 2 == 0
    if span.decision is :open { span.date = march(24 - span.date.day) }
  }

  expect_spares_by_date(planner.suggest(Project(records)))
}
