// Fills the empty spans. Spans keep their intended girders if shifts are enough. Each of the rest,
// from the earliest date, gets the repair that disturbs the fewest others. A repair never leaves
// another span empty, but a span gives up a spare to one that's due before it.
part of pairing

// A repair may take girders off this many other spans. A plain swap takes one.
const most_lifts = 3

// Every repair that disturbs one other span is tried. The search for a longer one gives up after
// this many tries, to keep a long line responsive.
const most_tries = 20_000

// The `guarded` spans don't give up their spares.
fn Pairing.fill_gaps(edit self, guarded: Set<Size>) {
  claim @has_used_spares()
  claim if old @can_be_as_intended() { @girder_on == @intended() }
  claim empties_none_of(guarded, old self, self)

  turns = copy @turns

  // A repair can free a girder or make room, so the spans that are left get another look.
  loop {
    invariant if old @can_be_as_intended() { @can_be_as_intended() }

    @restore(@needs.map(need => need.intended))
    var has_changed = false
    for turn, span in turns {
      invariant if old @can_be_as_intended() { @can_be_as_intended() and @girder_on == @intended() }
      invariant has_changed
        or every at in turns[..turn] { @girder_on[at] is not none or @has_no_spare_for(at) }

      if @girder_on[span] is none
          and (@repair(span) or @take_spare(span, turns[turn + 1..], guarded)) {
        has_changed = true
      }
    }

    if not has_changed { return }
  }
}

// Fills the span if it can, taking girders off as few other spans as possible.
fn Pairing.repair(edit self, span: Size) -> Bool {
  proved require @are_empty([span])
  claim result or (has_same_girders(old self, self) and @has_no_spare_for(span))
  claim empties_none(old self, self)
  claim if @needs[span].options.is_empty() { not result }

  // However the girders are moved about, filling one more span takes one more of its type.
  kind = copy @stock[@needs[span].options.first() else return false].kind
  if not @usable.any(it => @span_under[it] is none and @stock[it].kind == kind) { return false }

  @tries_left = Int.max_value()
  for lifts in 0..=most_lifts {
    if lifts == 2 { @tries_left = most_tries }
    if @fill([span], lifts) { return true }
  }

  false
}

// Moves a girder here from one of the `later` spans, the last first, if it wasn't intended for
// that and it isn't `guarded`.
fn Pairing.take_spare(edit self, span: Size, later: [Size], guarded: Set<Size>) -> Bool {
  proved require @are_empty([span]) and every donor in later { donor < @needs.size }
  claim result or has_same_girders(old self, self)
  claim if @needs[span].options.is_empty() { not result }
  claim empties_none_of(guarded, old self, self)

  for donor in reverse later {
    girder = @girder_on[donor] else continue
    if girder == @needs[donor].intended or not @needs[span].options.has(girder) { continue }
    if guarded.has(donor) { continue }
    @lift(donor)
    if @has_room(span, girder) {
      @put(span, girder)
      return true
    }

    @put(donor, girder)
    proof rooms_follow_from_lengths(old @chain, @chain)
  }

  false
}

// Fills all of `holes`, taking girders off at most `lifts` other spans and filling those too. If it
// can't, it leaves the girders as they were.
fn Pairing.fill(edit self, holes: [Size], lifts: Int) -> Bool {
  proved require @are_empty(holes)
  claim result or has_same_girders(old self, self)
  claim result or holes.size > 1 or (holes.size == 1 and @has_no_spare_for(holes[0]))
  claim if result { empties_none(old self, self) and @fills(holes) }

  span = holes.first() else return true
  for girder in @spares_for(span) {
    if @fill_with(girder, holes, lifts) { return true }
  }

  @tries_left -= @needs[span].options.size
  lifts > 0 and (@fill_by_swapping(holes, lifts) or @fill_by_making_room(holes, lifts))
}

// Puts a spare girder on the first hole, and goes on to the others.
fn Pairing.fill_with(edit self, girder: Size, holes: [Size], lifts: Int) -> Bool {
  proved require holes.size > 0 and @are_empty(holes) and @is_spare_for(girder, holes[0])
  claim result or has_same_girders(old self, self)
  claim result or holes.size > 1 or not @chain.rooms[holes[0]].holds(@stock[girder].length)
  claim if result { empties_none(old self, self) and @fills(holes) }

  span = holes[0]
  if not @has_room(span, girder) { return false }
  @put(span, girder)
  @repaired.push(span)
  is_filled = @fill(holes[1..], lifts)
  @repaired.pop()
  if not is_filled {
    @lift(span)
    proof rooms_follow_from_lengths(old @chain, @chain)
  }

  is_filled
}

// Nearby spans are tried first, since their girders are likely to be stacked together in the yard.
fn Pairing.fill_by_swapping(edit self, holes: [Size], lifts: Int) -> Bool {
  proved require holes.size > 0 and @are_empty(holes)
  claim result or has_same_girders(old self, self)
  claim if result { empties_none(old self, self) and @fills(holes) }

  span = holes[0]
  donors = @needs[span].options.filter_map(it => @span_under[it]).sorted_by(it => (it - span).abs())
  for donor in donors {
    if @tries_left <= 0 { return false }
    if @repaired.has(donor) { continue }
    girder = @lift(donor) else panic("a donor has a girder")
    if @fill_with(girder, holes + [donor], lifts - 1) { return true }
    @put(donor, girder)
    proof rooms_follow_from_lengths(old @chain, @chain)
  }

  false
}

// A neighbour that's in tolerance itself may still be what leaves the first hole too little room.
fn Pairing.fill_by_making_room(edit self, holes: [Size], lifts: Int) -> Bool {
  proved require holes.size > 0 and @are_empty(holes)
  claim result or has_same_girders(old self, self)
  claim if result { empties_none(old self, self) and @fills(holes) }

  for beside in [holes[0] - 1, holes[0] + 1] {
    if @tries_left <= 0 { return false }
    if not (0 <= beside < @girder_on.size) or @repaired.has(beside) { continue }
    girder = @lift(beside) else continue
    if @fill(holes + [beside], lifts - 1) { return true }
    @put(beside, girder)
    proof rooms_follow_from_lengths(old @chain, @chain)
  }

  false
}
