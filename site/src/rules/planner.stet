// Puts the search together: first which girder goes where, and then how far each is shifted.
import ./chain
import ./fit { Placement }
import ./gantry
import ./memory { must_keep_releases }
import ./order
import ./pairing { Aim }
import ./plan { Plan, is_in_tolerance }
import ./project { Project }
import ./records { Position, Records }
import ./run { Run }
import ./shifts

part proofs/planner

// proofs/planner.stet says which lemmas serve each of these claims.
pub fn suggest(project: Project) -> Plan {
  claim result.records == project.records

  // If any plan that keeps the rules has every intended girder, so does this one, unless the crew
  // is working to a plan and the intended girders would put one of its spans on hold.
  claim every other: Plan {
    if identical(other.records, project.records) and is_as_intended(other) {
      is_as_intended(result)
        or (project.records.is_on_plan and releases_more(result, search(project, :best)))
    }
  }

  // No plan that keeps the rules has all of this one's girders and another besides, however it
  // shifts them.
  claim every other: Plan {
    if identical(other.records, project.records) and has_all_of(other, result) {
      has_all_of(result, other)
    }
  }

  // No gantry stops at an empty span that a girder could fill, unless the crew is working to a
  // plan, and moving girders for it would release no span or would take one back.
  claim keeps_gantries_moving(result)
    or (project.records.is_on_plan
      and (releases_more(result, search(project, :last_moving))
        or not releases_more(search(project, :last_moving), result)))

  // While the crew is working to a plan, a span that it released neither waits nor is held. Beside
  // a pin that's out of tolerance that also depends on the shifts, which this doesn't cover.
  claim every last: Plan {
    if project.records.is_on_plan
        and identical(last.records, project.records)
        and is_as_last_planned(last) {
      keeps_released(result, last)
    }
  }

  // Nor does any span lose its girder, unless that releases another or brings the intended ones
  // back.
  claim every last: Plan {
    if project.records.is_on_plan
        and identical(last.records, project.records)
        and is_as_last_planned(last) {
      has_all_of(result, last)
        or is_as_intended(result)
        or releases_more(result, search(project, :last))
    }
  }

  // Adding girders, or pinning suggestions as they stand, never takes back a release.
  claim every before: Plan {
    if must_keep_releases(project.records, before) { releases_all_of(result, before) }
  }

  found = search(project, :best)
  proof girders_keep_spans_released(found)
  if not project.records.is_on_plan or memory.has_girders_of(found) { return found }

  // The crew is working to the last plan, so it stands unless there's a reason to change it.
  kept = search(project, :last)
  proof girders_keep_spans_released(kept)
  if may_replace(found, kept) { return found }
  if project.records.runs.is_empty() { return kept }

  // An erection can let a gantry go on to an empty span, which only waiting spans need pay for.
  moving = search(project, :last_moving)
  if may_replace(moving, kept) { moving } else { kept }
}

fn may_replace(plan: Plan, kept: Plan) -> Bool {
  require plan.layout.size == kept.layout.size

  not releases_more(kept, plan) and (releases_more(plan, kept) or has_intended_girders(plan))
}

// The first plan's order releases a span that the second's doesn't.
fn releases_more(plan: Plan, other: Plan) -> Bool {
  require plan.layout.size == other.layout.size
  claim result == any span, placed in order.as_ordered(plan) {
    placed is not none and order.as_ordered(other)[span] is none
  }

  (ordered, others) = (order.as_ordered(plan), order.as_ordered(other))
  for span, placed in ordered {
    if placed is not none and others[span] is none { return true }
  }

  false
}

fn has_intended_girders(plan: Plan) -> Bool {
  claim result == is_as_intended(plan)

  for at, span in plan.records.spans {
    if span.decision is not :open { continue }
    placement = plan.layout[at] else return false
    if placement.girder.mark != span.intended { return false }
  }

  true
}

fn search(project: Project, aim: Aim) -> Plan {
  claim identical(result.records, project.records)

  claim every other: Plan {
    if aim is :best and identical(other.records, project.records) and is_as_intended(other) {
      is_as_intended(result)
    }
  }

  claim every other: Plan {
    if identical(other.records, project.records) and has_all_of(other, result) {
      has_all_of(result, other)
    }
  }

  claim every last: Plan {
    if aim is :last and identical(last.records, project.records) and is_as_last_planned(last) {
      has_all_of(result, last)
    }
  }

  claim aim is :last or keeps_gantries_moving(result)
  claim every before: Plan {
    if must_keep_releases(project.records, before) { releases_all_of(result, before) }
  }

  // The plan checks each placement, and never has to refuse one.
  claim Plan.offer never returned false

  records = project.records
  var plan = Plan(project)
  prove every other: Plan {
    if identical(other.records, records) { is_known_to_search(other, plan.layout) }
  } by {
    plan_is_known_to_search(other, plan)
  }

  ways = records.runs.map(run => gantry.way_of(plan, run))
  pairs = pairing.pair_up(records, plan.layout, ways, aim)
  starts = shifts.choose_starts(pairs.chain, span => {
    fit.centred_start(records, span, pairs.girder(span) else panic("the span is in the chain"))
  })

  spec (bare, fixed) = (plan, plan.layout)
  for span, start in starts {
    invariant identical(plan.records, records)
    invariant Plan.offer never returned false
    invariant every at in 0..fixed.size {
      if at < span and pairs.girder(at) is some(girder) {
        plan.layout[at]?.girder == girder and plan.layout[at]?.start == starts[at]
      } else {
        plan.layout[at] == fixed[at]
      }
    }

    if start is some(position) and pairs.girder(span) is some(girder) {
      _ = plan.offer(span, Placement { girder, start: Position(position) })
    }
  }

  prove has_chosen(plan, pairs, fixed)
  proof nothing_more_fits(plan, pairs, fixed)
  proof {
    if aim is not :last { gantries_are_stuck(plan, bare, pairs, ways) }
  }

  proof releases_are_kept(plan, bare, pairs, ways)
  plan
}

spec fn releases_all_of(plan: Plan, before: Plan) -> Bool {
  every span in 0..before.layout.size {
    if order.is_released(before, span) { order.is_released(plan, span) }
  }
}

// Each span that isn't pinned or erected has its intended girder.
spec fn is_as_intended(plan: Plan) -> Bool {
  every at, span in plan.records.spans {
    if span.decision is :open {
      plan.layout[at] is some(placement) and placement.girder.mark == span.intended
    }
  }
}

spec fn is_as_last_planned(plan: Plan) -> Bool {
  every at, span in plan.records.spans {
    if span.decision is :open { plan.layout[at]?.girder.mark == span.last_planned }
  }
}

// Wherever a gantry stops at an empty span, no plan has a girder there and keeps those of all the
// spans that aren't after it in the run.
spec fn keeps_gantries_moving(plan: Plan) -> Bool {
  every other: Plan {
    every run in plan.records.runs {
      every stop in 0..plan.layout.size {
        if identical(other.records, plan.records)
            and plan.layout[stop] is none
            and gantry.stops_at(plan, run, stop)
            and differs_only_from(other, plan, run, stop) {
          other.layout[stop] is none
        }
      }
    }
  }
}

spec fn differs_only_from(other: Plan, plan: Plan, run: Run, stop: Int) -> Bool {
  other.layout.size == plan.layout.size and every span, placed in plan.layout {
    placed is none or run.is_before(stop, span) or other.layout[span]?.girder == placed?.girder
  }
}

spec fn keeps_released(plan: Plan, last: Plan) -> Bool {
  plan.layout.size == last.layout.size and every span in 0..last.layout.size {
    if order.as_ordered(last)[span] is not none and is_clear_of_bad_pins(last, span) {
      order.as_ordered(plan)[span] is not none
    }
  }
}

// Neither the span nor any that's left before it in a run is near a bad pin.
spec fn is_clear_of_bad_pins(plan: Plan, span: Size) -> Bool {
  not is_near_bad_pin(plan, span) and every run in plan.records.runs {
    every at in 0..plan.layout.size {
      not (run.is_before(at, span) and gantry.is_left(plan, at) and is_near_bad_pin(plan, at))
    }
  }
}

// The span, or one beside it, has a pin that's out of tolerance.
spec fn is_near_bad_pin(plan: Plan, span: Size) -> Bool {
  any at, other in plan.records.spans {
    span - 1 <= at <= span + 1
      and other.decision is :pinned(_, _)
      and not is_in_tolerance(plan.records, plan.layout, at)
  }
}

// The first plan has each of the second's girders, on the same span.
spec fn has_all_of(plan: Plan, other: Plan) -> Bool {
  plan.layout.size == other.layout.size and every span, placed in other.layout {
    placed is none or plan.layout[span]?.girder == placed?.girder
  }
}
