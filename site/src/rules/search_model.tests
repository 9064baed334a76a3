// Compares the search with trying everything, on lines small enough for that. The model knows
// nothing of rooms or chains, and only asks fit.stet whether a finished layout is in tolerance.
import random
import ./advice
import ./decisions
import ./fit { Layout }
import ./fixtures { girder, line, march }
import ./memory
import ./pairing
import ./planner
import ./project { Project }
import ./records { Girder, Records, Setback, Shift, Tolerances }

const reach = 3

// A line with tight tolerances, and with errors of about the same size in everything.
fn rough_line(seed: u64, count: Size) -> Records {
  var rng = random.new(seed)
  var records = line(List.filled_by(count, _ => rng.below(13) - 6))
  records.tolerances = Tolerances { bearing: reach, min_joint: 98, max_joint: 102 }
  for at in 0..records.piers.size {
    records.piers[at].chainage += rng.below(5) - 2
    records.piers[at].back_seat += rng.below(3) - 1
  }

  for spare in 0..rng.below(3) {
    records.girders["S{spare}"] = girder("S{spare}", rng.below(13) - 6)
  }

  for span in 0..count {
    match rng.below(12) {
      0 => records.spans[span].decision = :pinned("G{span}", Shift(rng.below(5) - 2))
      1 => records.spans[span].decision =
        :erected("G{span}", 100_048 + 32_700 * span + rng.below(5))
      2 | 3 => records.girders["G{span}"].ready = march(10 + rng.below(count))
      else => {}
    }
  }

  records
}

// The least sum of squared shifts at which these girders all fit, or none if they can't.
fn least_cost(records: Records, girders: [Girder?], edit layout: Layout, span: Size = 0) -> Int? {
  if span > 0 and girders[span - 1] is not none and not fit.fits(records, layout, span - 1) {
    return none
  }

  if span == layout.size { return 0 }
  chosen = girders[span] else return least_cost(records, girders, edit layout, span + 1)
  var costs = List<Int>()
  for shift in -reach..=reach {
    layout[span] = fit.place(records, span, chosen, shift)
    if least_cost(records, girders, edit layout, span + 1) is some(rest) {
      costs.push(shift * shift + rest)
    }
  }

  layout[span] = none
  costs.min()
}

fn cost_of(records: Records, girders: [Girder?]) -> Int? {
  var layout = List.filled_by(records.spans.size, span => fit.decided_placement(records, span))
  least_cost(records, girders, edit layout)
}

// The girders that the search chose, with none for a span that's decided or left empty.
fn chosen_in(records: Records, layout: Layout) -> List<Girder?> {
  List.filled_by(layout.size, span => {
    if records.spans[span].decision is :open { layout[span]?.girder } else { none }
  })
}

test "the shifts are the smallest there are, and the plan takes all that the search finds" (
  seed: u64,
) {
  records = rough_line(seed, 5)
  layout = planner.suggest(Project(records)).layout
  chosen = chosen_in(records, layout)
  fixed = List.filled_by(5, span => fit.decided_placement(records, span))
  pairs = pairing.pair_up(records, fixed, [], :best)
  expect chosen == List.filled_by(5, span => pairs.girder(span))

  var cost = 0
  for span, placed in layout {
    if chosen[span] is not none and placed is some(placement) {
      cost += fit.shift_of(records, span, placement).pow(2)
    }
  }

  expect cost_of(records, chosen) == cost
}

test "no girder is swapped if shifts are enough" (seed: u64) {
  records = rough_line(seed, 3)
  intended = List.filled_by(3, span => {
    if records.spans[span].decision is :open { records.girders.get("G{span}") } else { none }
  })

  is_late = List.filled_by(3, span => records.girders["G{span}"].ready > records.spans[span].date)
  if not is_late.has(true) and cost_of(records, intended) is not none {
    expect chosen_in(records, planner.suggest(Project(records)).layout) == intended
  }
}

// Whether some choice of girders fits on just the spans that are `wanted`.
fn can_fill(records: Records, wanted: [Bool], edit chosen: List<Girder?>) -> Bool {
  span = chosen.size
  if span == wanted.size { return cost_of(records, chosen) is not none }
  options: List<Girder?> = if wanted[span] {
    records.girders.values()
      .filter(it => {
        it.kind == records.spans[span].kind
          and it.ready <= records.spans[span].date
          and records.holder_of(it.mark) is none
          and not chosen.has(it)
      })
      .map(it => some(it))
  } else {
    [none]
  }

  options.any(option => {
    chosen.push(option)
    is_filled = can_fill(records, wanted, edit chosen)
    chosen.pop()
    is_filled
  })
}

// With four spans, a repair can reach all the others.
test "a short line's span is left empty only if no arrangement fills it as well" (seed: u64) {
  records = rough_line(seed, 4)
  layout = planner.suggest(Project(records)).layout
  for span, placed in layout {
    if placed is not none { continue }
    var wanted = chosen_in(records, layout).map(it => it is not none), chosen = List<Girder?>()
    wanted[span] = true
    expect not can_fill(records, wanted, edit chosen)
  }
}

fn empty_spans(records: Records) -> Int {
  planner.suggest(Project(records)).layout.count(placed => placed is none)
}

fn expect_safe_to_accept(records: Records) {
  plan = planner.suggest(Project(records))

  // Only the girders are remembered, so that this doesn't count on the rule that keeps releases.
  var remembered = copy records
  memory.set_girders(edit remembered, plan)
  var accepted = copy remembered
  decisions.pin_suggestions(edit accepted, plan)
  expect empty_spans(accepted) <= empty_spans(records)
  for span, placed in plan.layout {
    if placed is some(placement) and advice.status_of(plan, span).is_suggestion() {
      var one = copy remembered
      shift = Shift(fit.shift_of(records, span, placement))
      decisions.pin(edit one, span, placement.girder.mark, shift)
      expect empty_spans(one) <= empty_spans(records)
    }
  }
}

test "accepting what's suggested never leaves more spans empty" (seed: u64) {
  expect_safe_to_accept(rough_line(seed, 10))
}

test "a pin doesn't lose a repair that a fresh search would miss" {
  expect_safe_to_accept(rough_line(126, 10))
}
