// Chooses the smallest shifts that keep a chain of girders in tolerance. "Smallest" is by the sum
// of their squares, so two girders move 3 mm each in preference to one moving 6 mm.
import ./chain { Chain }
import ./range { Range }

// For each start in `window`, the least cost of a girder there and of the girders behind it.
type Costs { length: Int, window: Range, by_start: List<Int>, best_start: Int }

// `centred` has the start at which each span's girder has no shift.
pub fn choose_starts(chain: Chain, centred: fn(Size) -> Int) -> List<Int?> {
  var costs = List<Costs?>()
  for span, length in chain.lengths {
    behind = if span == 0 { none } else { costs[span - 1] }
    costs.push(length.map(it => costs_of(chain, span, it, centred(span), behind)))
  }

  var starts: List<Int?> = costs.map(_ => none)
  for span in reverse 0..costs.size {
    here = costs[span] else continue
    starts[span] = if span + 1 < starts.size and starts[span + 1] is some(next) {
      here.best_start_behind(next, chain.widths)
    } else {
      here.best_start
    }
  }

  starts
}

fn costs_of(chain: Chain, span: Size, length: Int, centred: Int, behind: Costs?) -> Costs {
  window = chain.rooms[span].window(length)
  var by_start = List<Int>(), best = 0
  for start in window.low..=window.high {
    inherited = behind.map(it => it.at(it.best_start_behind(start, chain.widths))) else 0
    by_start.push((start - centred).pow(2) + inherited)
    if by_start[start - window.low] < by_start[best] { best = start - window.low }
  }

  Costs { length, window, by_start, best_start: window.low + best }
}

fn Costs.at(self, start: Int) -> Int { @by_start[start - @window.low] }

// The costs fall toward `best_start` and rise after it, so the best that the joint allows is the
// one that's nearest to it.
fn Costs.best_start_behind(self, next_start: Int, widths: Range) -> Int {
  @best_start.clamp(next_start - @length - widths.high, next_start - @length - widths.low)
}
