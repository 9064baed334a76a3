// Reads a plan for the engineer: what it does with each span, and what else would work there.
import ./chain { Chain, Room }
import ./fit
import ./plan { Plan }
import ./range { Range }
import ./records { Girder, Records }

pub table Status | label: Str {
  erected        | "Erected"
  pinned         | "Pinned"
  fits           | "Fits"
  shift          | "Shift"
  swap           | "Swap"
  spare          | "Spare"
  unresolved     | "Unresolved"
}

pub fn Status.is_suggestion(self) -> Bool { self is :shift | :swap | :spare }

pub fn status_of(plan: Plan, at: Size) -> Status {
  claim (result is :unresolved) == plan.is_unresolved(at)

  span = plan.records.spans[at]
  if span.decision is :erected(_, _) { return :erected }
  placement = plan.layout[at] else return :unresolved
  if not plan.fits(at) { return :unresolved }
  if span.decision is :pinned(_, _) { return :pinned }
  if placement.girder.mark != span.intended {
    return if plan.records.span_intending(placement.girder.mark) is none { :spare } else { :swap }
  }

  if fit.shift_of(plan.records, at, placement) == 0 { :fits } else { :shift }
}

// The room on a span once its own girder is taken off, if the other spans keep their girders and
// those that aren't pinned or erected shift to help.
pub fn room_on(plan: Plan, span: Size) -> Room {
  var fixed = List.filled_by(plan.layout.size, at => fit.decided_placement(plan.records, at))
  fixed[span] = none
  var chain = Chain(plan.records, fixed)
  for other, placed in plan.layout {
    length = placed?.girder.length else continue
    if other != span and fixed[other] is none and chain.rooms[other].takes(length) {
      chain.set(other, length)
    }
  }

  chain.rooms[span]
}

// The shifts at which a girder would be in tolerance in that room.
pub fn shifts_that_fit(plan: Plan, span: Size, room: Room, girder: Girder) -> Range {
  room.window(girder.length).moved(-fit.centred_start(plan.records, span, girder))
}

// What would resolve a span. `lengths` are those that a new girder could have, and `late` is the
// first girder to be ready of those that would fit and that no other span uses.
pub data Remedy { lengths: Range?, late: Girder? }

pub fn remedy_for(plan: Plan, at: Size) -> Remedy {
  (span, room) = (plan.records.spans[at], room_on(plan, at))
  late = plan.records.girders.values().filter(girder => {
    girder.kind == span.kind
      and girder.ready > span.date
      and room.takes(girder.length)
      and plan.span_of(girder.mark) is none
  })

  Remedy { lengths: room.lengths(), late: late.min_by(girder => girder.ready) }
}

// The girders of a span's type that no other span has pinned or erected, with those nearest to its
// ideal length first.
pub fn free_girders(records: Records, at: Size) -> List<Girder> {
  var held = Set<Text>()
  for other, span in records.spans {
    if other != at and span.decision.mark() is some(mark) { held.add(mark) }
  }

  ideal = fit.ideal_length(records, at)
  records.girders.values()
    .filter(girder => girder.kind == records.spans[at].kind and not held.has(girder.mark))
    .sorted_by(girder => (girder.length - ideal).abs())
}
