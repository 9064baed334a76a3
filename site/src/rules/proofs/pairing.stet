// The words that the claims of the search's steps are written in, and its lemmas.
part of pairing

spec fn has_same_task(was: Pairing, now: Pairing) -> Bool {
  now.stock == was.stock
    and now.needs == was.needs
    and now.turns == was.turns
    and now.chain.bare_rooms == was.chain.bare_rooms
    and now.chain.widths == was.chain.widths
}

spec fn has_same_girders(was: Pairing, now: Pairing) -> Bool {
  now.girder_on == was.girder_on
    and now.span_under == was.span_under
    and now.chain.rooms == was.chain.rooms
}

// Each span that had a girder still has one.
spec fn empties_none(was: Pairing, now: Pairing) -> Bool {
  now.girder_on.size == was.girder_on.size
    and every span, girder in was.girder_on { girder is none or now.girder_on[span] is not none }
}

// The same, for just these spans.
spec fn empties_none_of(spans: Set<Size>, was: Pairing, now: Pairing) -> Bool {
  now.girder_on.size == was.girder_on.size and every span, girder in was.girder_on {
    girder is none or not spans.has(span) or now.girder_on[span] is not none
  }
}

// Each gantry comes to these spans before any other that's open.
spec fn come_first(spans: [Size], ways: [Way]) -> Bool {
  every way in ways {
    every earlier in way.spans {
      every span in spans { not way.run.is_before(earlier, span) or spans.has(earlier) }
    }
  }
}

// The search was set up from these records.
spec fn Pairing.is_on(self, records: Records, fixed: [Placement?]) -> Bool {
  @chain.is_on(records, fixed)
    and (every later in 0..@stock.size {
      every earlier in 0..later { @stock[earlier].mark != @stock[later].mark }
    })
    and every span, need in @needs {
      every girder in need.options {
        fixed[span] is none
          and girder < @stock.size
          and is_free_for(records, fixed, @stock[girder], span)
      }
    }
}

// No girder that could serve a span was left out of its options.
spec fn Pairing.has_every_option(self, records: Records, fixed: [Placement?]) -> Bool {
  require @is_on(records, fixed)

  every span, need in @needs {
    every _, girder in records.girders {
      if fixed[span] is none
          and is_free_for(records, fixed, girder, span)
          and @chain.bare_rooms[span].holds(girder.length) {
        any option in need.options { @stock[option] == girder }
      }
    }
  }
}

// Each span's intended girder was found, if it's among the options.
spec fn Pairing.knows_intended(self, records: Records) -> Bool {
  @needs.size == records.spans.size and every span, need in @needs {
    every girder in need.options {
      if girder < @stock.size and @stock[girder].mark == records.spans[span].intended {
        need.intended is some(found)
          and found < @stock.size
          and @stock[found].mark == @stock[girder].mark
      }
    }
  }
}

// The same for the girder that was last planned, and no other was taken for it.
spec fn Pairing.knows_last_planned(self, records: Records) -> Bool {
  @needs.size == records.spans.size and every span, need in @needs {
    if need.last_planned is some(found) {
      found < @stock.size and @stock[found].mark == records.spans[span].last_planned
    } else {
      every girder in need.options {
        girder < @stock.size and @stock[girder].mark != records.spans[span].last_planned
      }
    }
  }
}

// These spans are empty, and none is listed twice.
spec fn Pairing.are_empty(self, holes: [Size]) -> Bool {
  every later, span in holes {
    span < @girder_on.size
      and @girder_on[span] is none
      and every earlier in 0..later { holes[earlier] != span }
  }
}

spec fn Pairing.is_spare_for(self, girder: Size, span: Size) -> Bool {
  span < @needs.size
    and @needs[span].options.has(girder)
    and girder < @stock.size
    and @span_under[girder] is none
}

spec fn Pairing.has_no_spare_for(self, span: Size) -> Bool {
  require span < @needs.size

  every girder in @needs[span].options {
    not (@is_spare_for(girder, span) and @chain.rooms[span].holds(@stock[girder].length))
  }
}

// Each span has a girder, or has no room for any that's unused.
spec fn Pairing.has_used_spares(self) -> Bool {
  every span, girder in @girder_on { girder is not none or @has_no_spare_for(span) }
}

spec fn Pairing.intended(self) -> [Size?] { @needs.map(need => need.intended) }

spec fn Pairing.last_planned(self) -> [Size?] { @needs.map(need => need.last_planned) }

spec fn Pairing.lengths_of(self, girders: [Size?]) -> [Int?] {
  girders.map(it => if it is some(girder) and girder < @stock.size {
    some(Int(@stock[girder].length))
  } else {
    none
  })
}

// The spans could have all of these girders at once, and have no others now.
spec fn Pairing.can_reach(self, wanted: [Size?]) -> Bool {
  wanted.size == @needs.size
    and (every span, girder in @girder_on { girder is none or girder == wanted[span] })
    and (every later, girder in wanted {
      every earlier in 0..later { girder is none or girder != wanted[earlier] }
    })
    and any starts: List<Int?> {
      lie_well(@chain.bare_rooms, @chain.widths, @lengths_of(wanted), starts)
    }
}

spec fn Pairing.can_be_as_intended(self) -> Bool {
  @can_reach(@intended())
    and every need in @needs { need.options.is_empty() or need.intended is not none }
}

// The span has its intended girder, or could have none at all.
spec fn Pairing.is_content(self, span: Size) -> Bool {
  require span < @needs.size

  need = @needs[span]
  need.options.is_empty() or (need.intended is not none and @girder_on[span] == need.intended)
}

spec fn Pairing.is_all_content(self) -> Bool {
  every span in 0..@needs.size { @is_content(span) }
}

// The layout's girders are the intended ones.
spec fn Pairing.intends(self, fixed: [Placement?], layout: [Placement?]) -> Bool {
  @needs.size == fixed.size and layout.size == fixed.size and every span, need in @needs {
    if fixed[span] is none {
      need.intended is some(girder)
        and girder < @stock.size
        and @stock[girder] == layout[span]?.girder
    }
  }
}

proof fn intentions_can_be_met(
  pairing: Pairing,
  records: Records,
  fixed: [Placement?],
  layout: [Placement?],
) {
  require pairing.is_on(records, fixed),
    pairing.has_every_option(records, fixed),
    pairing.knows_intended(records)
  require every girder in pairing.girder_on { girder is none }
  require is_as_intended(records, fixed, layout)
  claim pairing.intends(fixed, layout)
  claim pairing.can_be_as_intended()

  arrangement_lies_well(pairing.chain, records, fixed, layout)
  prove every span in 0..fixed.size {
    if fixed[span] is none and layout[span] is some(placement) {
      pairing.chain.bare_rooms[span].holds(placement.girder.length)
    }
  }

  prove pairing.intends(fixed, layout)
  prove pairing.lengths_of(pairing.intended()) == free_lengths(fixed, layout)
}

// The layout's girders are those that were last planned.
spec fn Pairing.remembers(self, fixed: [Placement?], layout: [Placement?]) -> Bool {
  @needs.size == fixed.size and layout.size == fixed.size and every span, need in @needs {
    if fixed[span] is none and layout[span] is some(placement) {
      need.last_planned is some(girder)
        and girder < @stock.size
        and @stock[girder] == placement.girder
    } else {
      need.last_planned is none
    }
  }
}

proof fn last_plan_can_be_kept(
  pairing: Pairing,
  records: Records,
  fixed: [Placement?],
  layout: [Placement?],
) {
  require pairing.is_on(records, fixed),
    pairing.has_every_option(records, fixed),
    pairing.knows_last_planned(records)
  require every girder in pairing.girder_on { girder is none }
  require is_as_last_planned(records, fixed, layout)
  claim pairing.remembers(fixed, layout)
  claim pairing.can_reach(pairing.last_planned())

  arrangement_lies_well(pairing.chain, records, fixed, layout)

  prove pairing.lengths_of(pairing.last_planned()) == free_lengths(fixed, layout)
}

proof fn wanted_have_room(pairing: Pairing, wanted: [Size?]) {
  require pairing.can_reach(wanted)
  claim every span, it in wanted {
    if it is some(girder) and girder < pairing.stock.size {
      pairing.chain.rooms[span].holds(pairing.stock[girder].length)
    }
  }

  lengths = pairing.lengths_of(wanted)
  prove every starts: List<Int?> {
    if lie_well(pairing.chain.bare_rooms, pairing.chain.widths, lengths, starts) {
      every span, length in lengths { pairing.chain.rooms[span].holds(length) }
    }
  } by {
    rooms_allow(pairing.chain, lengths, starts)
  }
}

// These lengths have the chain's, on all but the spans after the gap.
spec fn Pairing.is_kept_by(self, lengths: [Int?], gap: Size, run: Run) -> Bool {
  lengths.size == @needs.size and every span, length in @chain.lengths {
    length is none or run.is_before(gap, span) or length == lengths[span]
  }
}

// However the girders lie, none that's unused or is after the gap could lie on it.
spec fn Pairing.has_nothing_for(self, gap: Size, run: Run) -> Bool {
  require gap < @needs.size

  every lengths: List<Int?> {
    every starts: List<Int?> {
      every girder in @needs[gap].options {
        if lie_well(@chain.bare_rooms, @chain.widths, lengths, starts)
            and @is_kept_by(lengths, gap, run)
            and lengths[gap] == @stock[girder].length {
          @span_under[girder] is some(donor) and not run.is_before(gap, donor)
        }
      }
    }
  }
}

spec fn Pairing.is_stuck(self, way: Way) -> Bool {
  every gap in 0..@needs.size {
    not @is_first_gap(way, gap) or @has_nothing_for(gap, way.run)
  }
}

// What's known of the search's own lists holds of the yard's girders too.
proof fn search_is_spent(pairing: Pairing, ways: [Way], records: Records, fixed: [Placement?]) {
  require pairing.is_on(records, fixed), pairing.has_every_option(records, fixed)
  require pairing.has_used_spares()
  require every way in ways { pairing.is_stuck(way) }
  claim pairing.leaves_no_room(records, fixed)
  claim every way in ways { pairing.is_stuck_on(way, records, fixed) } by {
    prove every layout: Layout {
      every gap in 0..fixed.size {
        if pairing.is_first_gap(way, gap)
            and pairing.could_give_way(way.run, gap, records, fixed, layout) {
          layout[gap] is none or fixed[gap] is not none
        }
      }
    } by {
      gap_stays_empty(pairing, way.run, gap, records, fixed, layout)
    }
  }
}

proof fn gap_stays_empty(
  pairing: Pairing,
  run: Run,
  gap: Size,
  records: Records,
  fixed: [Placement?],
  layout: [Placement?],
) {
  require pairing.is_on(records, fixed), pairing.has_every_option(records, fixed)
  require pairing.could_give_way(run, gap, records, fixed, layout),
    pairing.has_nothing_for(gap, run)
  claim layout[gap] is none or fixed[gap] is not none

  arrangement_lies_well(pairing.chain, records, fixed, layout)
  prove pairing.is_kept_by(free_lengths(fixed, layout), gap, run)
  if fixed[gap] is none and layout[gap] is some(placement) {
    prove pairing.chain.bare_rooms[gap].holds(placement.girder.length)
    prove any option in pairing.needs[gap].options { pairing.stock[option] == placement.girder }
  }
}
