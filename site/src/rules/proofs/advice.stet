// Why the lengths to cast are just those that would fit.
part of advice

spec fn fixed_in(plan: Plan) -> [Placement?] {
  range_list(0, plan.layout.size)
    .map(span => if plan.records.spans[span].decision is :open { none } else { plan.layout[span] })
}

// The chain has the plan's suggested girders, between those that are pinned or erected.
spec fn is_chain_of(chain: Chain, plan: Plan) -> Bool {
  chain.is_on(plan.records, fixed_in(plan))
    and chain.lengths == free_lengths(fixed_in(plan), plan.layout)
}

proof fn room_is_exact(chain: Chain, plan: Plan, at: Size, girder: Girder) {
  require at < plan.layout.size, plan.layout[at] is none, is_chain_of(chain, plan)
  claim chain.rooms[at].holds(girder.length) == would_fit(plan, at, girder)

  fixed = fixed_in(plan)
  prove every layout: Layout {
    if makes_way(plan, at, girder, layout) { chain.rooms[at].holds(girder.length) }
  } by {
    arrangement_lies_well(chain, plan.records, fixed, layout)
    rooms_allow(chain, free_lengths(fixed, layout), free_starts(fixed, layout))
  }

  if chain.rooms[at].holds(girder.length) { can_make_way(chain, plan, at, girder) }
}

spec fn shifted_for(chain: Chain, plan: Plan, at: Size, girder: Girder, span: Int) -> Placement? {
  require at < plan.layout.size, 0 <= span < plan.layout.size, chain.rooms.size == plan.layout.size

  if plan.records.spans[span].decision is not :open { return plan.layout[span] }
  start = Position.of(chain.start_round(at, girder.length, span))
  Placement {
    girder: if span == at { girder } else { try plan.layout[span]?.girder },
    start: try start,
  }
}

proof fn can_make_way(chain: Chain, plan: Plan, at: Size, girder: Girder) {
  require at < plan.layout.size, plan.layout[at] is none, is_chain_of(chain, plan)
  require chain.rooms[at].holds(girder.length)
  claim would_fit(plan, at, girder)

  fixed = fixed_in(plan)
  layout = range_list(0, fixed.size).map(span => shifted_for(chain, plan, at, girder, span))
  (lengths, starts) = (free_lengths(fixed, layout), free_starts(fixed, layout))
  prove every span in 0..fixed.size {
    lengths[span] == chain.lengths.with_item_at(at, some(Int(girder.length)))[span]
      and (lengths[span] is none or starts[span] == chain.start_round(at, girder.length, span))
  } by {
    room_can_be_used(chain, at, girder.length, span)
  }

  prove every span in 0..fixed.size {
    lies_well(chain.bare_rooms, chain.widths, lengths, starts, span)
  } by {
    room_can_be_used(chain, at, girder.length, span)
    if span + 1 < fixed.size { room_can_be_used(chain, at, girder.length, span + 1) }
  }

  lying_well_is_arrangement(chain, plan.records, fixed, layout)
  prove makes_way(plan, at, girder, layout)
}
