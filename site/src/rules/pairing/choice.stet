// Chooses between the pairing that was searched for afresh and the one that came from the last
// plan.
part of pairing

// `self` is the fresh pairing, and `other` came from the last plan, so it wins a tie. Taking a
// gantry further counts most, then serving an earlier span, and then fewer holds and fewer swaps.
fn Pairing.is_better_than(self, other: Pairing, records: Records, ways: [Way]) -> Bool {
  proved require other.needs == @needs and records.spans.size == @needs.size
  claim if @is_all_content() { result or other.is_all_content() }

  if other.passes_a_stop_of(self, ways) { return false }
  (ours, theirs) = (@shortcomings(), other.shortcomings())
  given_up = @turns.filter(span => @girder_on[span] is none and other.girder_on[span] is not none)

  // The other's spares may have been handed out before the dates were changed.
  if ours.0 <= theirs.0
      and @serves_earlier_than(other)
      and given_up.all(span => other.girder_on[span] != @needs[span].intended) {
    return true
  }

  // The crew may be counting on a span that was released, so it isn't traded for fewer swaps.
  (ours < theirs or @passes_a_stop_of(other, ways))
    and not given_up.any(span => records.spans[span].was_released)
}

// How many spans are empty, and then how many have a girder that wasn't intended for them.
fn Pairing.shortcomings(self) -> (Int, Int) {
  spec hopeless = @needs.count(need => need.options.is_empty())
  claim result.0 >= hopeless and result.1 >= 0
  claim (result == (hopeless, 0)) == @is_all_content()

  var empty = 0, changed = 0
  for span, girder in @girder_on {
    spec least = @needs[..span].count(need => need.options.is_empty())

    invariant empty >= least and changed >= 0
    invariant (empty == least and changed == 0) == every at in 0..span { @is_content(at) }

    if girder is none { empty += 1 } else if girder != @needs[span].intended { changed += 1 }
  }

  (empty, changed)
}

// Of the spans that just one of the two fills, this one has the earliest.
fn Pairing.serves_earlier_than(self, other: Pairing) -> Bool {
  first = @turns.first_where(span => (@girder_on[span] is none) != (other.girder_on[span] is none))
  first is some(span) and @girder_on[span] is not none
}

// One of the gantries gets past a gap at which it stops in the other.
fn Pairing.passes_a_stop_of(self, other: Pairing, ways: [Way]) -> Bool {
  proved require other.needs == @needs
  claim if other.is_all_content() { not result }

  reached = @reached(ways)
  ways.any(way => other.gap_on(way) is some(gap) and reached.has(gap))
}
