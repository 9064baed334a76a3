// Searches for a girder for each open span. A search starts either afresh, from the intended
// pairings, or from the last plan, as the records remember it (memory.stet). Whichever is chosen, a
// span that has to stay released isn't left empty. This file runs the searches, and its parts have
// their steps:
//
// - state has the girders' places, and the basic moves.
// - repairs fills the empty spans.
// - gantries fills a span where a gantry would stop, from further along its run.
// - choice decides between a fresh pairing and one that came from the last plan.
// - specs has the words of `pair_up`'s claims, and proofs/pairing has what they rest on.
import ./chain {
  Chain, arrangement_lies_well, free_lengths, free_starts, is_arrangement, lie_well, rooms_allow,
  rooms_follow_from_lengths,
}
import ./fit { Layout, Placement }
import ./gantry { Way }
import ./records { Girder, Records }
import ./run { Run }

part pairing/state, pairing/repairs, pairing/gantries, pairing/choice, pairing/specs, proofs/pairing

pub type Aim =
  // The search is run afresh, and again from the last plan, which is kept unless the first does
  // better.
  | best
  // Each span keeps the girder that was last planned for it, and unused girders fill what they can.
  // The gantries are ignored.
  | last
  // The same, except that a span gives up its girder to keep a gantry moving.
  | last_moving

// `fixed` has the girders that are pinned or erected, and there's one of the `ways` for each
// gantry.
pub fn pair_up(records: Records, fixed: [Placement?], ways: [Way], aim: Aim) -> Pairing {
  require fixed.size == records.spans.size
  proved require every mark, girder in records.girders { girder.mark == mark }
  proved require every way in ways { way.is_in_turn(fixed.size) }
  claim result.chain.is_on(records, fixed)

  // The chain has the girders that were chosen, each of which is free for its span.
  claim every span in 0..fixed.size {
    if result.girder(span) is some(girder) {
      fixed[span] is none
        and is_free_for(records, fixed, girder, span)
        and result.chain.lengths[span] == girder.length
    } else {
      result.chain.lengths[span] is none
    }
  }

  claim every later in 0..fixed.size {
    every earlier in 0..later {
      result.girder(later) is none or result.girder(earlier)?.mark != result.girder(later)?.mark
    }
  }

  claim result.leaves_no_room(records, fixed)
  claim result.serves_releases(records, fixed, ways)
  claim aim is :last or every way in ways { result.is_stuck_on(way, records, fixed) }

  // If the intended girders could all be in tolerance, they're the ones that are chosen.
  claim every layout: Layout {
    if aim is :best and is_as_intended(records, fixed, layout) {
      every span in 0..fixed.size {
        fixed[span] is not none or result.girder(span) == layout[span]?.girder
      }
    }
  }

  // If the last plan's girders could all be in tolerance, they stay, unless a gantry needs one.
  claim every layout: Layout {
    if (aim is :last or (aim is :last_moving and ways.is_empty()))
        and is_as_last_planned(records, fixed, layout) {
      every span in 0..fixed.size {
        if fixed[span] is none and layout[span] is some(kept) { result.girder(span) == kept.girder }
      }
    }
  }

  var fresh = Pairing(records, fixed)
  prove every layout: Layout {
    if is_as_intended(records, fixed, layout) {
      fresh.can_be_as_intended() and fresh.intends(fixed, layout)
    }
  } by {
    intentions_can_be_met(fresh, records, fixed, layout)
  }

  prove every layout: Layout {
    if is_as_last_planned(records, fixed, layout) {
      fresh.can_reach(fresh.last_planned()) and fresh.remembers(fixed, layout)
    }
  } by {
    last_plan_can_be_kept(fresh, records, fixed, layout)
  }

  var resumed = copy fresh
  resumed.restore(resumed.needs.map(need => need.last_planned))
  released = fresh.releases_to_keep(records)
  prove every layout: Layout {
    if is_as_last_planned(records, fixed, layout) and has_releases(records, fixed, ways, layout) {
      resumed.fills(released) and come_first(released, ways) and every span in 0..fixed.size {
        if fixed[span] is none and records.spans[span].stays_released { released.has(span) }
      }
    }
  }

  match aim {
    :last => {
      resumed.use_spares()
      proof search_is_spent(resumed, [], records, fixed)
      resumed
    }
    :last_moving => {
      resumed.use_spares()
      resumed.keep_moving_by_spares(ways)
      proof search_is_spent(resumed, ways, records, fixed)
      resumed
    }
    :best => {
      // At first the spares go just by date, as if there were no gantries.
      fresh.fill_gaps(Set())
      fresh.keep_moving_by_repairs(ways, [])
      proof search_is_spent(fresh, ways, records, fixed)
      if resumed.needs.all(need => need.last_planned is none) { return fresh }

      resumed.improve_last_plan(ways, released)
      proof search_is_spent(resumed, ways, records, fixed)
      if fresh.fills(released) and fresh.is_better_than(resumed, records, ways) {
        fresh
      } else {
        resumed
      }
    }
  }
}

// The open spans that stay released.
fn Pairing.releases_to_keep(self, records: Records) -> List<Size> {
  proved require records.spans.size == @needs.size
  claim every span in result { span < @needs.size }
  claim every span, need in @needs {
    result.has(span) == (records.spans[span].stays_released and need.last_planned is not none)
  }

  var spans = List<Size>()
  for span, need in @needs {
    if records.spans[span].stays_released and need.last_planned is not none { spans.push(span) }
  }

  spans
}

// Fills the last plan's gaps, and keeps its gantries moving. If that would empty one of the
// `released` spans, it starts again, gives the unused girders the first turn, and lets those spans
// keep their spares.
fn Pairing.improve_last_plan(edit self, ways: [Way], released: [Size]) {
  proved require every way in ways { way.is_in_turn(@needs.size) }
  claim @has_used_spares()
  claim every way in ways { @is_stuck(way) }
  claim if old @fills(released) and come_first(released, ways) { @fills(released) }

  last = copy self
  @fill_gaps(@brought_forward(ways))
  @keep_moving_by_repairs(ways, [])
  if @fills(released) { return }

  self = last
  @restore(@needs.map(need => need.intended))
  @use_spares()
  @fill_gaps(@brought_forward(ways).union(Set.of(released)))
  @keep_moving_by_repairs(ways, released)
}
