// Puts the search together: first which girder goes where, and then how far each is shifted.
import ./chain
import ./fit { Placement }
import ./pairing
import ./plan { Plan }
import ./project { Project }
import ./records { Position }
import ./shifts

pub fn suggest(project: Project) -> Plan {
  claim result.records == project.records

  // If any plan that keeps the rules has every intended girder, so does this one.
  claim every other: Plan {
    if identical(other.records, project.records) and is_as_intended(other) {
      is_as_intended(result)
    }
  }

  // No plan that keeps the rules has all of this one's girders and another besides, however it
  // shifts them.
  claim every other: Plan {
    if identical(other.records, project.records) and has_all_of(other, result) {
      has_all_of(result, other)
    }
  }

  // The plan checks each placement, and never has to refuse one.
  claim Plan.offer never returned false

  records = project.records
  var plan = Plan(project)
  pairs = pairing.pair_up(records, plan.layout)
  starts = shifts.choose_starts(pairs.chain, span => {
    fit.centred_start(records, span, pairs.girder(span) else panic("the span is in the chain"))
  })

  spec fixed = plan.layout
  for span, start in starts {
    invariant identical(plan.records, records)
    invariant Plan.offer never returned false
    invariant every at in 0..fixed.size {
      if at < span and pairs.girder(at) is some(girder) {
        plan.layout[at]?.girder == girder and plan.layout[at]?.start == starts[at]
      } else {
        plan.layout[at] == fixed[at]
      }
    }

    if start is some(position) and pairs.girder(span) is some(girder) {
      _ = plan.offer(span, Placement { girder, start: Position(position) })
    }
  }

  prove every other: Plan {
    if identical(other.records, project.records) and has_all_of(other, plan) {
      has_all_of(plan, other)
    }
  } by {
    prove chain.is_arrangement(records, fixed, other.layout)
    chain.arrangement_lies_well(pairs.chain, records, fixed, other.layout)
    chain.rooms_allow(
      pairs.chain,
      chain.free_lengths(fixed, other.layout),
      chain.free_starts(fixed, other.layout),
    )
  }

  prove every other: Plan {
    if identical(other.records, project.records) and is_as_intended(other) {
      pairing.is_as_intended(records, fixed, other.layout)
    }
  }

  plan
}

// Each span that isn't pinned or erected has its intended girder.
spec fn is_as_intended(plan: Plan) -> Bool {
  every at, span in plan.records.spans {
    if span.decision is :open {
      plan.layout[at] is some(placement) and placement.girder.mark == span.intended
    }
  }
}

// The first plan has each of the second's girders, on the same span.
spec fn has_all_of(plan: Plan, other: Plan) -> Bool {
  plan.layout.size == other.layout.size and every span, placed in other.layout {
    placed is none or plan.layout[span]?.girder == placed?.girder
  }
}
