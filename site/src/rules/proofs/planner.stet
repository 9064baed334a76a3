// The lemmas behind `suggest`'s claims. Each of those starts from a claim of `pairing.pair_up`,
// which speaks of layouts and not of plans. The lemmas carry it over, in this order:
//
// - Intended girders are used if they all fit: `plan_is_known_to_search`, which most others use
//   too.
// - No plan has one more girder: `nothing_more_fits`.
// - No gantry stops where a girder could go: `gantries_are_stuck`.
// - While the crew is on plan, a released span stays so: `girders_keep_spans_released`.
// - While the crew is on plan, no span loses its girder: `plan_is_known_to_search` again.
// - A new girder or a pinned suggestion takes back no release: `releases_are_kept`.
//
// Each is followed by the lemmas that only it uses.
part of planner

// The plan has just the girders that are pinned or erected, as it does before the search.
spec fn is_bare(plan: Plan) -> Bool {
  every at, span in plan.records.spans { span.decision is not :open or plan.layout[at] is none }
}

// Each of these is the way of one of the plan's gantries.
spec fn are_ways_of(ways: [gantry.Way], plan: Plan) -> Bool {
  every way in ways {
    plan.records.runs.has(way.run) and gantry.is_way_of(way, plan, way.run)
  }
}

// The plan has the girders that the search chose, between those that are fixed.
spec fn has_chosen(plan: Plan, pairs: pairing.Pairing, fixed: [Placement?]) -> Bool {
  pairs.chain.is_on(plan.records, fixed) and every span, placed in plan.layout {
    if fixed[span] is none {
      placed?.girder == pairs.girder(span) and pairs.chain.lengths[span] == placed?.girder.length
    } else {
      placed == fixed[span] and pairs.chain.lengths[span] is none and pairs.girder(span) is none
    }
  }
}

// What's said here of a plan, in the words of the search's own claims.
spec fn is_known_to_search(plan: Plan, fixed: [Placement?]) -> Bool {
  chain.is_arrangement(plan.records, fixed, plan.layout)
    and (not is_as_intended(plan) or pairing.is_as_intended(plan.records, fixed, plan.layout))
    and (not is_as_last_planned(plan)
      or pairing.is_as_last_planned(plan.records, fixed, plan.layout))
}

// Any plan that keeps the rules is one of the layouts that the search's claims cover.
proof fn plan_is_known_to_search(plan: Plan, bare: Plan) {
  require identical(plan.records, bare.records)
  require is_bare(bare)
  claim is_known_to_search(plan, bare.layout)
}

// A plan with one more girder would have found room that the search says isn't there.
proof fn nothing_more_fits(plan: Plan, pairs: pairing.Pairing, fixed: [Placement?]) {
  require has_chosen(plan, pairs, fixed), pairs.leaves_no_room(plan.records, fixed)
  require every other: Plan {
    if identical(other.records, plan.records) { is_known_to_search(other, fixed) }
  }

  claim every other: Plan {
    if identical(other.records, plan.records) and has_all_of(other, plan) {
      has_all_of(plan, other)
    }
  } by {
    chain.arrangement_lies_well(pairs.chain, plan.records, fixed, other.layout)
    chain.rooms_allow(
      pairs.chain,
      chain.free_lengths(fixed, other.layout),
      chain.free_starts(fixed, other.layout),
    )
    prove every span, placed in other.layout {
      if fixed[span] is none and placed is some(Placement { girder, .. }) {
        pairs.chain.rooms[span].holds(girder.length)
          and pairing.is_free_for(plan.records, fixed, girder, span)
      }
    }
  }
}

// Where the plan stops a gantry at an empty span, the search was stuck too.
proof fn gantries_are_stuck(plan: Plan, bare: Plan, pairs: pairing.Pairing, ways: [gantry.Way]) {
  require identical(plan.records, bare.records), has_chosen(plan, pairs, bare.layout)
  require is_bare(bare)
  require every run in plan.records.runs {
    any way in ways { gantry.is_way_of(way, bare, run) }
  }

  require every way in ways { pairs.is_stuck_on(way, plan.records, bare.layout) }
  claim keeps_gantries_moving(plan)

  prove every other: Plan {
    every way in ways {
      every stop in 0..plan.layout.size {
        if identical(other.records, plan.records)
            and gantry.is_way_of(way, bare, way.run)
            and plan.layout[stop] is none
            and gantry.stops_at(plan, way.run, stop)
            and differs_only_from(other, plan, way.run, stop) {
          other.layout[stop] is none
        }
      }
    }
  } by {
    stop_is_first_gap(plan, bare, pairs, way, stop)
    plan_is_known_to_search(other, bare)
    prove pairs.could_give_way(way.run, stop, plan.records, bare.layout, other.layout)
  }
}

proof fn stop_is_first_gap(
  plan: Plan,
  bare: Plan,
  pairs: pairing.Pairing,
  way: gantry.Way,
  stop: Size,
) {
  require identical(plan.records, bare.records), has_chosen(plan, pairs, bare.layout)
  require is_bare(bare)
  require gantry.is_way_of(way, bare, way.run)
  require stop < plan.layout.size, plan.layout[stop] is none, gantry.stops_at(plan, way.run, stop)
  claim pairs.is_first_gap(way, stop)

  prove every at, span in plan.records.spans {
    span.decision is :open or plan.layout[at] == bare.layout[at]
  }

  prove every at, span in plan.records.spans {
    if span.decision is :pinned(_, _) and order.without_holds(plan)[at] is not none {
      order.without_holds(bare)[at] is not none
    }
  }
}

// Away from pins that are out of tolerance, a span with a girder is released however it's shifted.
proof fn girders_keep_spans_released(plan: Plan) {
  claim every last: Plan {
    if identical(last.records, plan.records) and has_all_of(plan, last) {
      keeps_released(plan, last)
    }
  } by {
    prove every span, placed in last.layout {
      if placed is not none and not is_near_bad_pin(last, span) {
        order.without_holds(plan)[span] is not none
      }
    } by {
      stays_resolved(last, plan, span)
    }
  }
}

proof fn stays_resolved(last: Plan, plan: Plan, span: Size) {
  require identical(last.records, plan.records), has_all_of(plan, last)
  require span < last.layout.size, last.layout[span] is not none, not is_near_bad_pin(last, span)
  claim order.without_holds(plan)[span] is not none

  prove every at, it in plan.records.spans {
    it.decision is :open or plan.layout[at] == last.layout[at]
  }
}

// The search fills each span that has to stay released, and that's enough to release it.
proof fn releases_are_kept(plan: Plan, bare: Plan, pairs: pairing.Pairing, ways: [gantry.Way]) {
  require identical(plan.records, bare.records), has_chosen(plan, pairs, bare.layout)
  require is_bare(bare)
  require are_ways_of(ways, bare)
  require pairs.serves_releases(plan.records, bare.layout, ways)
  claim every before: Plan {
    if must_keep_releases(plan.records, before) { releases_all_of(plan, before) }
  } by {
    plan_still_stands(before, bare)
    releases_come_first(before, bare, ways)
    girders_keep_releases(before, plan)
  }
}

// The plan from before the change is still one that the search could choose.
proof fn plan_still_stands(before: Plan, bare: Plan) {
  require must_keep_releases(bare.records, before)
  require is_bare(bare)
  claim pairing.is_as_last_planned(bare.records, bare.layout, before.layout)

  decided_girders_stay(before, bare)
}

proof fn decided_girders_stay(before: Plan, plan: Plan) {
  require must_keep_releases(plan.records, before)
  claim every at, span in plan.records.spans {
    span.decision is :open or plan.layout[at] == before.layout[at]
  }
}

proof fn releases_come_first(before: Plan, bare: Plan, ways: [gantry.Way]) {
  require must_keep_releases(bare.records, before)
  require is_bare(bare)
  require are_ways_of(ways, bare)
  claim pairing.has_releases(bare.records, bare.layout, ways, before.layout)

  released_spans_are_reached(before, bare.records)
}

// A gantry comes to a span that stays released only over others that do, and in order of date.
proof fn released_spans_are_reached(before: Plan, records: Records) {
  require must_keep_releases(records, before)
  claim every run in records.runs {
    every later, span in records.spans {
      every earlier, crossed in records.spans {
        if span.stays_released and run.is_before(earlier, later) and not crossed.is_erected() {
          crossed.stays_released and crossed.date <= span.date
        }
      }
    }
  } by {
    order.way_is_released(before, run, earlier, later)
  }
}

proof fn girders_keep_releases(before: Plan, plan: Plan) {
  require must_keep_releases(plan.records, before)
  require every at, span in plan.records.spans {
    not span.stays_released or plan.layout[at] is not none
  }

  claim releases_all_of(plan, before)

  prove every at, span in plan.records.spans {
    if span.stays_released { order.without_holds(plan)[at] is not none }
  } by {
    girder_keeps_span_resolved(before, plan, at)
  }

  released_spans_are_reached(before, plan.records)

  prove every at, span in plan.records.spans {
    not (span.stays_released and gantry.waits(plan, at))
  }
}

proof fn girder_keeps_span_resolved(before: Plan, plan: Plan, span: Size) {
  require must_keep_releases(plan.records, before), span < plan.layout.size
  require plan.records.spans[span].stays_released, plan.layout[span] is not none
  claim order.without_holds(plan)[span] is not none

  decided_girders_stay(before, plan)
}
