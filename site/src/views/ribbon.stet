// A long line at a glance, with a stripe for each span. It's a shortcut for the pointer, and the
// drawing below it has the same spans for the keyboard and for screen readers.
import ./elevation { Bay }

pub view Ribbon(bays: [Bay], selected: Size?, on.select: Size) {
  fn choose(event: PointerEvent) {
    on.select(Size((event.x * F64(bays.size) / event.width).to_int_clamped(0, bays.size - 1)))
  }

  <div class="ribbon" aria-hidden="true">
    <svg
      role="presentation"
      viewBox="0 0 {bays.size} 10"
      preserveAspectRatio="none"
      on.click={choose(event)}
    >
      for at, bay in bays key at {
        is_quiet = bay.status is :fits | :erected
        <rect
          class="tone-{bay.status.name}"
          x={at}
          y={if is_quiet { 7 } else if bay.status is :unresolved { 0 } else { 4 }}
          width="1"
          height="10"
        />
      }
    </svg>
    if selected is some(span) {
      <span class="pointer" style.left="{(F64(span) + 0.5) * 100.0 / F64(bays.size)}%"></span>
    }
  </div>
}
