// Choosing a span's girder and shift. A choice is only tried out until it's pinned.
import icons { Icon }
import ../desk
import ../notation
import ../rules/advice
import ../rules/fit
import ../rules/range { Range }
import ../rules/records { Girder, Shift }
import ../store

pub view Controls(span: Size) {
  placed = desk.plan.layout[span]

  <div class="controls">
    <GirderChoice span={span} mark={placed?.girder.mark else ""}/>
    if placed is some(placement) {
      <ShiftChoice
        span={span}
        girder={placement.girder}
        shift={fit.shift_of(desk.plan.records, span, placement)}
        on.shift={desk.try_out(span, placement.girder.mark, Shift.of(value) else return)}
      />
    }
  </div>
}

// It's one button for pinning and unpinning, so that it keeps the focus.
pub view PinButton(span: Size) {
  is_pinned = store.records.spans[span].decision is :pinned(_, _) and desk.trial is none

  <button
    class.primary={not is_pinned}
    disabled={desk.plan.layout[span] is none}
    on.click={
      // A double click would otherwise take off the pin that it had just made.
      if event.click_count > 1 { return }
      if is_pinned { desk.unpin(span) } else { desk.pin(span) }
    }
  >
    <Icon name={if is_pinned { icons.pin_off } else { icons.pin }}/>
    if is_pinned { "Unpin" } else { "Pin" }
  </button>
}

view GirderChoice(span: Size, mark: Str) {
  live room = advice.room_on(store.plan, span)
  live candidates =
    advice.free_girders(store.records, span).filter(it => it.can_serve(store.records.spans[span]))

  // It's tried at the smallest shift that fits, if any does.
  fn try_girder(chosen: Str) {
    girder = @candidates.first_where(it => it.mark == chosen) else return
    shifts = advice.shifts_that_fit(store.plan, span, @room, girder)
    desk.try_out(
      span,
      chosen,
      if shifts.is_empty() { 0 } else { Shift(0.clamp(shifts.low, shifts.high)) },
    )
  }

  <label>
    "Girder"
    <select value={mark} disabled={@candidates.is_empty()} on.change={try_girder(value)}>
      if mark.is_empty() {
        <option value="">
          if @candidates.is_empty() { "None is free and ready" } else { "Try a girder…" }
        </option>
      }
      <Options
        label="Fit between the present neighbours"
        girders={@candidates.filter(it => @room.takes(it.length))}
      />
      <Options
        label="Don't fit between them"
        girders={@candidates.filter(it => not @room.takes(it.length))}
      />
    </select>
  </label>
}

view Options(label: Str, girders: [Girder]) {
  if girders.is_empty() { return }

  <optgroup label={label}>
    for girder in girders key girder.mark {
      place = store.plan.span_of(girder.mark).map(it => store.records.span_name(it)) else "spare"
      <option value={girder.mark}>
        "{girder.mark} · {notation.plain(girder.length)} mm · {place}"
      </option>
    }
  </optgroup>
}

view ShiftChoice(span: Size, girder: Girder, shift: Int, on.shift: Int) {
  live fitting = advice.shifts_that_fit(desk.plan, span, advice.room_on(desk.plan, span), girder)

  // A pin from before the tolerances were tightened can be beyond them.
  live reach = max(max(desk.plan.records.tolerances.bearing, shift.abs()), 1)

  <div class="shift">
    <div class="caption">
      <span>"Shift: " <output>{notation.shift(shift)}</output></span>
      <small class="fitting">{describe(@fitting)}</small>
    </div>
    <button
      class="icon"
      aria-label="Shift 1 mm back"
      disabled={shift <= -@reach}
      on.click={on.shift(shift - 1)}
    >
      <Icon name={icons.arrow_left}/>
    </button>
    <div class="track">
      if not @fitting.is_empty() {
        <span
          class="band"
          style.left="{percent(@fitting.low, @reach)}%"
          style.right="{100 - percent(@fitting.high, @reach)}%"
        ></span>
      }
      <input
        type="range"
        aria-label="Shift"
        aria-valuetext={notation.shift(shift)}
        min={-@reach}
        max={@reach}
        value={shift}
        on.input={on.shift(value)}
      />
    </div>
    <button
      class="icon"
      aria-label="Shift 1 mm ahead"
      disabled={shift >= @reach}
      on.click={on.shift(shift + 1)}
    >
      <Icon name={icons.arrow_right}/>
    </button>
  </div>
}

fn describe(fitting: Range) -> Text {
  if fitting.is_empty() { return "No shift fits" }
  if fitting.low == fitting.high { return "Fits only at {notation.signed(fitting.low)} mm" }
  "Fits from {notation.signed(fitting.low)} to {notation.signed(fitting.high)} mm"
}

fn percent(shift: Int, reach: Int) -> Int { (shift + reach) * 50 / reach }
