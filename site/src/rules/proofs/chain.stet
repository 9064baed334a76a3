// What the claims about the search and the lengths to cast rest on.
part of chain

// A chain's rooms depend only on the girders that are in it, and not on how they came there.
pub proof fn rooms_follow_from_lengths(one: Chain, other: Chain) {
  require one.bare_rooms == other.bare_rooms, one.widths == other.widths
  require one.lengths == other.lengths
  claim one.rooms == other.rooms

  prove every span in 0..one.rooms.size { one.rooms[span] == other.rooms[span] } by {
    // The starts follow from the first span onward, and the ends from the last span back.
    have_same_starts(one, other, span)
    have_same_ends(one, other, span)
  }
}

proof fn have_same_starts(one: Chain, other: Chain, span: Int) {
  require one.bare_rooms == other.bare_rooms, one.widths == other.widths
  require one.lengths == other.lengths, 0 <= span < one.rooms.size
  claim one.rooms[span].starts == other.rooms[span].starts

  if span > 0 { have_same_starts(one, other, span - 1) }
}

proof fn have_same_ends(one: Chain, other: Chain, span: Int) {
  require one.bare_rooms == other.bare_rooms, one.widths == other.widths
  require one.lengths == other.lengths, 0 <= span < one.rooms.size
  decreases one.rooms.size - span
  claim one.rooms[span].ends == other.rooms[span].ends

  if span + 1 < one.rooms.size { have_same_ends(one, other, span + 1) }
}

// A room is never too small: however the chain's girders and some more could lie, it allows that.
pub proof fn rooms_allow(chain: Chain, lengths: [Int?], starts: [Int?]) {
  require lie_well(chain.bare_rooms, chain.widths, lengths, starts), chain.is_part_of(lengths)
  claim every span in 0..lengths.size {
    if lengths[span] is some(length) and starts[span] is some(start) {
      chain.rooms[span].allows(start, length)
    }
  } by {
    allows_start(chain, lengths, starts, span)
    allows_end(chain, lengths, starts, span)
  }
}

proof fn allows_start(chain: Chain, lengths: [Int?], starts: [Int?], span: Int) {
  require lie_well(chain.bare_rooms, chain.widths, lengths, starts), chain.is_part_of(lengths)
  require 0 <= span < lengths.size
  claim if starts[span] is some(start) {
    chain.rooms[span].starts.low <= start <= chain.rooms[span].starts.high
  }

  if span > 0 { allows_start(chain, lengths, starts, span - 1) }
}

proof fn allows_end(chain: Chain, lengths: [Int?], starts: [Int?], span: Int) {
  require lie_well(chain.bare_rooms, chain.widths, lengths, starts), chain.is_part_of(lengths)
  require 0 <= span < lengths.size
  decreases lengths.size - span
  claim if starts[span] is some(start) and lengths[span] is some(length) {
    chain.rooms[span].ends.low <= start + length <= chain.rooms[span].ends.high
  }

  if span + 1 < lengths.size { allows_end(chain, lengths, starts, span + 1) }
}

// The chain's idea of lying well is no stricter than the rule in SPEC.md.
pub proof fn arrangement_lies_well(
  chain: Chain,
  records: Records,
  fixed: [Placement?],
  layout: [Placement?],
) {
  require chain.is_on(records, fixed), is_arrangement(records, fixed, layout)
  claim lie_well(
    chain.bare_rooms,
    chain.widths,
    free_lengths(fixed, layout),
    free_starts(fixed, layout),
  )
}

// The chain's idea of lying well is no looser than that rule either.
pub proof fn lying_well_is_arrangement(
  chain: Chain,
  records: Records,
  fixed: [Placement?],
  layout: [Placement?],
) {
  require chain.is_on(records, fixed), layout.size == fixed.size
  require every span, placed in fixed { placed is none or layout[span] == placed }
  require lie_well(
    chain.bare_rooms,
    chain.widths,
    free_lengths(fixed, layout),
    free_starts(fixed, layout),
  )
  claim is_arrangement(records, fixed, layout)
}

// Where each girder could start, if the empty span `at` were given one of this length. Each is put
// in turn, going outward from there, as far back as it may lie.
pub spec fn Chain.start_round(self, at: Size, length: Int, span: Int) -> Int {
  require at < @rooms.size, 0 <= span < @rooms.size
  decreases if span < at { at - span } else { span - at }

  if span == at {
    return max(@rooms[at].starts.low, @rooms[at].ends.low - length)
  }

  own = @lengths[span] else return 0
  if span < at {
    least = max(@rooms[span].starts.low, @bare_rooms[span].ends.low - own)
    if span + 1 < at and @lengths[span + 1] is none { return least }
    max(least, @start_round(at, length, span + 1) - own - @widths.high)
  } else {
    least = max(@bare_rooms[span].starts.low, @rooms[span].ends.low - own)
    behind = (if span - 1 == at { some(length) } else { @lengths[span - 1] }) else return least
    max(least, @start_round(at, length, span - 1) + behind + @widths.low)
  }
}

// A room is never too large: any girder that it takes could lie well with all the others.
pub proof fn room_can_be_used(chain: Chain, at: Size, length: Int, span: Int) {
  require at < chain.rooms.size, 0 <= span < chain.rooms.size
  require chain.lengths[at] is none, chain.rooms[at].holds(length)
  decreases if span < at { at - span } else { span - at }

  spec lengths = chain.lengths.with_item_at(at, some(length))
  spec start = chain.start_round(at, length, span)
  claim if lengths[span] is some(own) {
    chain.bare_rooms[span].allows(start, own)
      and (span > at or chain.rooms[span].starts.low <= start <= chain.rooms[span].starts.high)
      and (span < at or chain.rooms[span].ends.low <= start + own <= chain.rooms[span].ends.high)
  }

  claim if span < at and lengths[span] is some(own) and lengths[span + 1] is not none {
    chain.widths.low <= chain.start_round(at, length, span + 1) - (start + own) <= chain.widths.high
  }

  claim if span > at and lengths[span] is not none and lengths[span - 1] is some(behind) {
    chain.widths.low
      <= start - (chain.start_round(at, length, span - 1) + behind)
      <= chain.widths.high
  }

  if span < at { room_can_be_used(chain, at, length, span + 1) }
  if span > at { room_can_be_used(chain, at, length, span - 1) }
}
