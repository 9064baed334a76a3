// Reads a plan for the engineer: what it does with each span, and what else would work there.
import ./chain {
  Chain, Room, arrangement_lies_well, free_lengths, free_starts, is_arrangement, lies_well,
  lying_well_is_arrangement, room_can_be_used, rooms_allow,
}
import ./fit { Layout, Placement }
import ./gantry
import ./order
import ./plan { Plan, may_be_suggested }
import ./range { Range }
import ./records { Girder, Position, Records }

part proofs/advice

pub table Status | label: Str {
  erected        | "Erected"
  pinned         | "Pinned"
  fits           | "Fits"
  shift          | "Shift"
  swap           | "Swap"
  spare          | "Spare"
  waiting        | "Waiting"
  unresolved     | "Unresolved"
}

pub fn Status.is_suggestion(self) -> Bool { self is :shift | :swap | :spare }

// How each span is marked. One that waits still has a girder, whose own status is `status_of`.
pub fn statuses(plan: Plan) -> List<Status> {
  // Plan and the erection order agree on which spans wait, and on which are unresolved.
  claim result.size == plan.layout.size
  claim every step in order.erection_order(plan) {
    (result[step.span] is :waiting) == (step.clearance is :waiting)
      and (result[step.span] is :unresolved) == (step.clearance is :held)
  }

  waiting = gantry.waiting(plan)
  List.filled_by(waiting.size, at => if waiting[at] { Status.waiting } else { status_of(plan, at) })
}

pub fn status_of(plan: Plan, at: Size) -> Status {
  // Plan and the erection order agree on which spans are unresolved.
  claim (result is :unresolved) == (order.without_holds(plan)[at] is none)
  claim result is not :waiting

  span = plan.records.spans[at]
  if span.is_erected() { return :erected }
  placement = plan.layout[at] else return :unresolved
  if plan.is_unresolved(at) { return :unresolved }
  if span.decision is :pinned(_, _) { return :pinned }
  if placement.girder.mark != span.intended {
    return if plan.records.span_intending(placement.girder.mark) is none { :spare } else { :swap }
  }

  if fit.shift_of(plan.records, at, placement) == 0 { :fits } else { :shift }
}

// The room on a span once its own girder is taken off, if the other spans keep their girders and
// those that aren't pinned or erected shift to help.
pub fn room_on(plan: Plan, span: Size) -> Room { chain_round(plan, span).rooms[span] }

fn chain_round(plan: Plan, span: Size) -> Chain {
  require span < plan.layout.size
  claim if plan.layout[span] is none { is_chain_of(result, plan) }

  var fixed = List.filled_by(plan.layout.size, at => fit.decided_placement(plan.records, at))
  fixed[span] = none
  var chain = Chain(plan.records, fixed)
  spec (lengths, starts) = (free_lengths(fixed, plan.layout), free_starts(fixed, plan.layout))
  prove if plan.layout[span] is none { fixed == fixed_in(plan) }
  proof {
    if plan.layout[span] is none {
      arrangement_lies_well(chain, plan.records, fixed, plan.layout)
    }
  }

  spec bare = chain
  for other, placed in plan.layout {
    invariant chain.bare_rooms == bare.bare_rooms and chain.widths == bare.widths
    invariant if plan.layout[span] is none {
      every at in 0..fixed.size {
        chain.lengths[at] == if at < other { lengths[at] } else { none }
      }
    }

    proof {
      if plan.layout[span] is none { rooms_allow(chain, lengths, starts) }
    }

    length = placed?.girder.length else continue
    if other != span and fixed[other] is none and chain.rooms[other].takes(length) {
      chain.set(other, length)
    }
  }

  chain
}

// The shifts at which a girder would be in tolerance in that room.
pub fn shifts_that_fit(plan: Plan, span: Size, room: Room, girder: Girder) -> Range {
  room.window(girder.length).moved(-fit.centred_start(plan.records, span, girder))
}

// What would resolve a span. `lengths` are those that a new girder could have, and `late` is the
// first girder to be ready of those that would fit and that no other span uses. `rivals` are the
// other empty spans that count on some of the same room, so their ranges can't all be used at once.
pub data Remedy { lengths: Range?, late: Girder?, rivals: List<Size> = [] }

pub fn remedy_for(plan: Plan, at: Size) -> Remedy {
  require at < plan.layout.size and plan.layout[at] is none
  spec wanted = plan.records.spans[at]

  // Every length in the range would fit, and no other would.
  claim every girder: Girder {
    (result.lengths is some(range) and range.low <= girder.length <= range.high)
      == would_fit(plan, at, girder)
  }

  // The range isn't empty, and has only lengths that a girder can have.
  claim if result.lengths is some(range) { 1000 <= range.low <= range.high <= 200_000 }

  claim if result.late is some(girder) {
    plan.records.girders.values().has(girder)
      and girder.kind == wanted.kind
      and girder.ready > wanted.date
      and would_fit(plan, at, girder)
      and every placed in plan.layout { placed?.girder.mark != girder.mark }
  }

  chain = chain_round(plan, at)
  (span, room) = (plan.records.spans[at], chain.rooms[at])
  prove every girder: Girder { room.holds(girder.length) == would_fit(plan, at, girder) } by {
    room_is_exact(chain, plan, at, girder)
  }

  late = plan.records.girders.values().filter(girder => {
    girder.kind == span.kind
      and girder.ready > span.date
      and room.takes(girder.length)
      and plan.span_of(girder.mark) is none
  })

  Remedy {
    lengths: castable(room),
    late: late.min_by(girder => girder.ready),
    rivals: rivals_of(plan, chain, at),
  }
}

// The longest girder and the shortest are those that ask the most of their neighbours.
fn rivals_of(plan: Plan, chain: Chain, at: Size) -> List<Size> {
  lengths = castable(chain.rooms[at]) else return []
  var tried = copy chain, rivals = Set<Size>()
  for length in [lengths.low, lengths.high] {
    tried.set(at, length)
    for other, room in tried.rooms {
      if room != chain.rooms[other]
          and plan.layout[other] is none
          and castable(room) != castable(chain.rooms[other]) {
        rivals.add(other)
      }
    }
  }

  rivals.keys().sorted()
}

// A mistyped chainage can leave room only for a girder that couldn't be entered, or even exist.
fn castable(room: Room) -> Range? {
  lengths = (try room.lengths()).within(Range { low: 1000, high: 200_000 })
  if lengths.is_empty() { none } else { lengths }
}

spec fn would_fit(plan: Plan, at: Size, girder: Girder) -> Bool {
  any layout: Layout { makes_way(plan, at, girder, layout) }
}

// The layout is the plan with this girder added. Nothing that's pinned or erected has moved, and
// all the other girders may be suggested where they lie, though they may have shifted.
spec fn makes_way(plan: Plan, at: Size, girder: Girder, layout: [Placement?]) -> Bool {
  layout.size == plan.layout.size and every span, placed in layout {
    if plan.records.spans[span].decision is :open {
      placed?.girder == (if span == at { some(girder) } else { plan.layout[span]?.girder })
        and (placed is none or may_be_suggested(plan.records, layout, span))
    } else {
      placed == plan.layout[span]
    }
  }
}

// The girders of a span's type that no other span has pinned or erected, with those nearest to its
// ideal length first.
pub fn free_girders(records: Records, at: Size) -> List<Girder> {
  var taken = Set<Text>()
  for other, span in records.spans {
    if other != at and span.decision.mark() is some(mark) { taken.add(mark) }
  }

  ideal = fit.ideal_length(records, at)
  records.girders.values()
    .filter(girder => girder.kind == records.spans[at].kind and not taken.has(girder.mark))
    .sorted_by(girder => (girder.length - ideal).abs())
}
