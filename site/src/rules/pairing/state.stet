// What the search has to work with, and the moves from which the rest of it is made.
part of pairing

// `options` are the girders that could serve a span if its neighbours were no obstacle. `intended`
// and `last_planned` are none unless they're among those.
type Need {
  options: List<Size> = [],
  intended: Size? = none,
  last_planned: Size? = none,
  ideal_length: Int = 0,
}
  claim if @intended is some(girder) { @options.has(girder) }
  claim if @last_planned is some(girder) { @options.has(girder) }

// Girders are known here by their places in `stock`.
pub type Pairing {
  pub readonly chain: Chain,
  stock: List<Girder>,
  needs: List<Need>,
  // The spans by date, and on one date by chainage.
  turns: List<Size>,
  // The girders that are an option for at least one span.
  usable: Set<Size>,
  girder_on: List<Size?>,
  span_under: List<Size?>,
  // The spans that the current repair has filled, which it mustn't empty again.
  repaired: List<Size> = [],
  tries_left: Int = 0,
}
  where needs.size == chain.rooms.size
    and girder_on.size == needs.size
    and span_under.size == stock.size
  // Each span has a turn.
  claim every span in @turns { span < @needs.size }
  claim every span in 0..@needs.size { @turns.has(span) }
  // The two lists and the chain agree on where each girder is, which is among its span's options.
  claim every span, on in @girder_on {
    if on is some(girder) {
      girder < @stock.size
        and @span_under[girder] == span
        and @chain.lengths[span] == @stock[girder].length
        and @needs[span].options.has(girder)
    } else {
      @chain.lengths[span] is none
    }
  }
  claim every girder, under in @span_under {
    if under is some(span) { span < @girder_on.size and @girder_on[span] == girder }
  }
  // A span's options are all usable, and of one type.
  claim every need in @needs {
    every girder in need.options {
      girder < @stock.size and @usable.has(girder) and every other in need.options {
        other < @stock.size and @stock[other].kind == @stock[girder].kind
      }
    }
  }
  // The methods only move girders about.
  claim every method { has_same_task(old self, self) }

fn Pairing.new(records: Records, fixed: [Placement?]) -> Pairing {
  require fixed.size == records.spans.size
  proved require every mark, girder in records.girders { girder.mark == mark }
  claim result.is_on(records, fixed) and result.has_every_option(records, fixed)
  claim result.knows_last_planned(records)
  claim result.knows_intended(records) and every girder in result.girder_on { girder is none }

  chain = Chain(records, fixed)
  taken = Set.of(fixed.filter_map(placed => placed?.girder.mark))
  stock = records.girders.values().filter(girder => not taken.has(girder.mark))
  needs = List.filled_by(fixed.size, span => {
    if fixed[span] is none { need_of(records, chain, stock, span) } else { Need {} }
  })

  Pairing {
    chain,
    stock,
    needs,
    turns: List
      .filled_by(fixed.size, span => Size(span))
      .sorted_by(span => records.spans[span].date),
    usable: Set.of(needs.flat_map(need => need.options)),
    girder_on: fixed.map(_ => none),
    span_under: stock.map(_ => none),
  }
}

fn need_of(records: Records, chain: Chain, stock: [Girder], at: Size) -> Need {
  require at < records.spans.size and at < chain.rooms.size
  claim every girder in result.options {
    girder < stock.size and stock[girder].can_serve(records.spans[at])
  }

  claim every girder in result.options {
    if stock[girder].mark == records.spans[at].intended {
      result.intended is some(found) and stock[found].mark == stock[girder].mark
    }
  }

  claim every girder in result.options {
    if stock[girder].mark == records.spans[at].last_planned { result.last_planned is not none }
  }

  claim if result.last_planned is some(found) {
    stock[found].mark == records.spans[at].last_planned
  }

  claim every index, girder in stock {
    if girder.can_serve(records.spans[at]) and chain.bare_rooms[at].holds(girder.length) {
      result.options.has(index)
    }
  }

  span = records.spans[at]
  lengths = chain.bare_rooms[at].lengths() else return Need {}
  var need = Need { ideal_length: fit.ideal_length(records, at) }
  for index, girder in stock {
    if not lengths.has(girder.length) or not girder.can_serve(span) { continue }
    need.options.push(index)
    if girder.mark == span.intended { need.intended = index }
    if girder.mark == span.last_planned { need.last_planned = index }
  }

  need
}

pub fn Pairing.girder(self, span: Size) -> Girder? { @stock[try @girder_on[span]] }

fn Pairing.fills(self, spans: [Size]) -> Bool {
  spans.all(span => span < @girder_on.size and @girder_on[span] is not none)
}

fn Pairing.has_room(self, span: Size, girder: Size) -> Bool {
  @chain.rooms[span].takes(@stock[girder].length)
}

fn Pairing.put(edit self, span: Size, girder: Size) {
  proved require @is_spare_for(girder, span) and @girder_on[span] is none
  claim @girder_on == (old @girder_on).with_item_at(span, some(girder))
  claim @span_under == (old @span_under).with_item_at(girder, some(span))

  @girder_on[span] = girder
  @span_under[girder] = span
  @chain.set(span, @stock[girder].length)
}

fn Pairing.lift(edit self, span: Size) -> ignorable Size? {
  require span < @girder_on.size
  claim result == old @girder_on[span]
  claim @girder_on == (old @girder_on).with_item_at(span, none)
  claim @span_under
    == if result is some(girder) {
      (old @span_under).with_item_at(girder, none)
    } else {
      old @span_under
    }

  girder = try @girder_on[span].take()
  @span_under[girder] = none
  @chain.set(span, none)
  girder
}

// Gives each span the girder that's `wanted` for it, wherever that's spare and there's room.
fn Pairing.restore(edit self, wanted: [Size?]) {
  proved require wanted.size == @needs.size
  proved require every span, it in wanted {
    if it is some(girder) { @needs[span].options.has(girder) }
  }

  claim if old @can_reach(wanted) { @girder_on == wanted }
  claim empties_none(old self, self)

  for span in 0..@needs.size {
    invariant if old @can_reach(wanted) {
      @can_reach(wanted) and every at in 0..span { @girder_on[at] == wanted[at] }
    }

    proof {
      if @can_reach(wanted) { wanted_have_room(self, wanted) }
    }

    girder = wanted[span] else continue
    if @span_under[girder] is none and @has_room(span, girder) {
      @lift(span)
      @put(span, girder)
    }
  }
}

// The intended girder comes first, and then the others by how near they are to the ideal length.
fn Pairing.spares_for(self, span: Size) -> List<Size> {
  require span < @needs.size
  claim every girder in result { @is_spare_for(girder, span) }
  claim every girder in @needs[span].options {
    if @is_spare_for(girder, span) { result.has(girder) }
  }

  need = @needs[span]
  need.options
    .filter(it => @span_under[it] is none)
    .sorted_by(it => (it != need.intended, (@stock[it].length - need.ideal_length).abs()))
}

// Fills what it can without moving any girder.
fn Pairing.use_spares(edit self) {
  claim @has_used_spares()
  claim every span, girder in old @girder_on { girder is none or @girder_on[span] == girder }

  loop {
    var has_changed = false
    for span in 0..@needs.size {
      invariant has_changed
        or every at in 0..span { @girder_on[at] is not none or @has_no_spare_for(at) }

      if @girder_on[span] is not none { continue }
      @put(span, @spares_for(span).first_where(it => @has_room(span, it)) else continue)
      has_changed = true
    }

    if not has_changed { return }
  }
}
