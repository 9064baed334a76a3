// Chooses the smallest shifts that keep a chain of girders in tolerance. "Smallest" is by the sum
// of their squares, so two girders move 3 mm each in preference to one moving 6 mm. Of
// equal choices it takes the furthest back, so fixing one girder where it lies moves no other.
import ./chain { Chain, lie_well, lies_well }
import ./range { Range }

// For each start in `window`, the least cost of a girder there and of the girders behind it.
type Costs { length: Int, window: Range, by_start: List<Int>, best_start: Int }

// `centred` has the start at which each span's girder has no shift.
pub fn choose_starts(chain: Chain, centred: fn(Size) -> Int) -> List<Int?> {
  claim lie_well(chain.bare_rooms, chain.widths, chain.lengths, result)

  var costs = List<Costs?>()
  for span, length in chain.lengths {
    invariant every at in 0..span { are_for(costs[at], chain, at) }

    behind = if span == 0 { none } else { costs[span - 1] }
    costs.push(length.map(it => costs_of(chain, span, it, centred(span), behind)))
  }

  var starts: List<Int?> = costs.map(_ => none)
  for span in reverse 0..costs.size {
    invariant every at in 0..span { starts[at] is none }
    invariant every at in span..costs.size {
      lies_well(chain.bare_rooms, chain.widths, chain.lengths, starts, at)
    }

    invariant every at in span..costs.size {
      if starts[at] is some(start) and chain.lengths[at] is some(length) {
        chain.rooms[at].allows(start, length)
      }
    }

    here = costs[span] else continue
    starts[span] = if span + 1 < starts.size and starts[span + 1] is some(next) {
      here.best_start_behind(next, chain.widths)
    } else {
      here.best_start
    }
  }

  starts
}

spec fn are_for(costs: Costs?, chain: Chain, span: Size) -> Bool {
  require span < chain.rooms.size

  found = costs else return chain.lengths[span] is none
  chain.lengths[span] == found.length and chain.rooms[span].allows(found.best_start, found.length)
}

fn costs_of(chain: Chain, span: Size, length: Int, centred: Int, behind: Costs?) -> Costs {
  require span < chain.rooms.size and chain.lengths[span] == length
  claim are_for(result, chain, span)

  window = chain.rooms[span].window(length)
  var by_start = List<Int>(), best = 0
  for start in window.low..=window.high {
    inherited = behind.map(it => it.at(it.best_start_behind(start, chain.widths))) else 0
    by_start.push((start - centred).pow(2) + inherited)
    if by_start[start - window.low] < by_start[best] { best = start - window.low }
  }

  Costs { length, window, by_start, best_start: window.low + best }
}

fn Costs.at(self, start: Int) -> Int { @by_start[start - @window.low] }

// The costs fall toward `best_start` and rise after it, so the best that the joint allows is the
// one that's nearest to it.
fn Costs.best_start_behind(self, next_start: Int, widths: Range) -> Int {
  @best_start.clamp(next_start - @length - widths.high, next_start - @length - widths.low)
}
