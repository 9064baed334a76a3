// The line from the side. It's a diagram, so every span has the same width.
import ../notation
import ./elevation { Bay, Elevation, Route, Support }

const pitch = 100
const margin = 44
const height = 268

// The runs are drawn in a strip of this height below the piers' names.
const strip = 36

// A run is named once in so many spans, so that it's known wherever the drawing is scrolled to.
const spans_per_name = 4

// A short line is drawn in the middle, and the landscape goes on this far to each side of it.
const beyond = 1000

// The drawing scrolls sideways when it would otherwise be smaller than this share of its size.
const least_scale_percent = 84

pub view Viaduct(elevation: Elevation, selected: Size?, on.select: Size) {
  live width = elevation.bays.size * pitch + 2 * margin
  live full_height = if elevation.routes.is_empty() { height } else { height + strip }

  task follow_selection {
    restart on selected

    span = selected else return
    await next_draw()
    middle = (margin + span * pitch + pitch / 2) * least_scale_percent / 100
    Window.scroll("viaduct", max(0, middle - Window.size().0 / 2), 0)
  }

  // Tab stops only at the selected span, and the arrows go on from there.
  fn step(way: Int) {
    next = (selected else return) + way
    if not (0 <= next < elevation.bays.size) { return }
    on.select(next)
    Window.focus("bay-{next}")
  }

  <div
    id="viaduct"
    class="viaduct"
    on.keydown.left.prevent={step(-1)}
    on.keydown.right.prevent={step(1)}
  >
    <svg
      viewBox="0 0 {@width} {@full_height}"
      role="group"
      aria-label="The viaduct"
      style.min-width="{@width * least_scale_percent / 100}px"
      style.max-height="{@full_height}px"
    >
      <Landscape width={@width}/>
      for at, support in elevation.supports key at {
        <Pier support={support} at={at}/>
      }
      for at, bay in elevation.bays key at {
        <Span bay={bay} at={at} is_selected={selected == at} on.select={on.select(at)}/>
      }
      for at, bay in elevation.bays key at {
        if bay.from is some(from) { <Move from={from} to={at}/> }
      }
      for route in elevation.routes key route.run.name {
        <Gantry route={route} supports={elevation.supports}/>
      }
    </svg>
  </div>
}

view Landscape(width: Int) {
  <defs>
    <pattern id="hills" width="900" height={height} patternUnits="userSpaceOnUse">
      <path
        class="far-hills"
        d="M0 190C40 190 55 150 90 150S130 185 170 185 215 140 255 140 300 196 360 196 430 165 480 165 530 190 580 190 630 146 675 146 720 182 770 182 850 190 900 190V240H0Z"
      />
      <path
        class="near-hills"
        d="M0 214C70 214 100 196 160 196S260 218 340 218 430 202 500 202 600 220 680 220 750 200 800 200 860 214 900 214V240H0Z"
      />
    </pattern>
    <marker
      id="arrowhead"
      viewBox="0 0 8 8"
      refX="6"
      refY="4"
      markerWidth="5"
      markerHeight="5"
      orient="auto"
    >
      <path d="M0 0 8 4 0 8Z"/>
    </marker>
  </defs>
  <rect x={-beyond} width={width + 2 * beyond} height={height} fill="url(#hills)"/>
  <rect
    class="ground"
    x={-beyond}
    y="236"
    width={width + 2 * beyond}
    height={height + strip - 236}
  />
}

view Pier(support: Support, at: Size) {
  <g class="pier" transform="translate({margin + at * pitch} 0)">
    if support.is_abutment and at == 0 {
      <rect class="bank" x={-beyond} y="92" width={beyond - 20} height="145"/>
      <path class="concrete" d="M-22 92H-2V121H12V236H-22Z"/>
    } else if support.is_abutment {
      <rect class="bank" x="20" y="92" width={beyond} height="145"/>
      <path class="concrete" d="M22 92H2V121H-12V236H22Z"/>
    } else {
      <path class="concrete" d="M-15 121H15V128Q7 134 7 146L8 236H-8L-7 146Q-7 134-15 128Z"/>
    }
    <g class="joint" class.bad={not support.joint.is_fine}>
      <path d="M0 82V90"/>
      <rect x="-19" y="64" width="38" height="18" rx="9"/>
      <text y="77">{support.joint.width.map(it => notation.plain(it)) else "–"}</text>
    </g>
    <text class="pier-name" y="257">{support.name}</text>
  </g>
}

view Span(bay: Bay, at: Size, is_selected: Bool, on.select) {
  <g
    class="bay tone-{bay.status.name}"
    class.vacant={bay.mark is none}
    class.faulty={bay.has_fault}
    transform="translate({margin + at * pitch} 0)"
    role="button"
    id="bay-{at}"
    tabindex={if is_selected { 0 } else { -1 }}
    aria-label="Span {bay.name}"
    aria-description="{bay.mark else "No girder"}, {bay.caption}"
    aria-pressed={is_selected}
    on.click={on.select()}
    on.keydown.enter={on.select()}
    on.keydown.space.prevent={on.select()}
  >
    <rect class="highlight" y="86" width={pitch} height="150" rx="6"/>
    <rect class="girder" x="2" y="92" width={pitch - 4} height="25" rx="2"/>
    if bay.mark is some(mark) {
      <path class="bearings" d="M6 119h7M87 119h7"/>
      <text class="mark" class.long={mark.size > 10} x="50" y="109">{mark}</text>
    }
    <text class="caption" x="50" y="140">{bay.caption}</text>
    if bay.shift != 0 {
      <text class="nudge" x="50" y="157">
        if bay.shift > 0 { "{bay.shift} mm →" } else { "← {-bay.shift} mm" }
      </text>
    }
    if bay.basis is some(basis) { <text class="basis" x="50" y="212">{basis}</text> }
    <text class="kind" x="50" y="229">{bay.kind}</text>
  </g>
}

// A run is an arrow along each of its spans. They're broken from where its gantry stops.
view Gantry(route: Route, supports: [Support]) {
  run = route.run
  (first, last) = (supports.get(run.first) else return, supports.get(run.last) else return)

  <g class="run" role="img" aria-label="{run.name}, from {first.name} to {last.name}">
    for turn, span in run.spans() key span {
      <g
        class.unreached={route.stop is some(stop) and (span == stop or run.is_before(stop, span))}
        transform="translate({margin + span * pitch + pitch / 2} {height + 22})"
      >
        <g class="way" transform="scale({if run.is_rising() { 1 } else { -1 }} 1)">
          <path class="track" d="M-46 0H44"/>
          <path d="M37 -5 45 0 37 5"/>
          if turn == 0 { <circle cx="-44" r="3"/> }
          if span == route.stop { <path class="stop" d="M-48 -8V8"/> }
        </g>
        if turn % spans_per_name == 0 { <text y="-7">{run.name}</text> }
      </g>
    }
  </g>
}

// An arrow from the span that a girder was meant for to the one that it goes on.
view Move(from: Size, to: Size) {
  (start, end) = (margin + from * pitch + pitch / 2, margin + to * pitch + pitch / 2)
  bend = ((end - start) / 2).clamp(-pitch, pitch)

  // Longer moves arch higher. The longest are at several heights, so that they can be told apart.
  top = max(56 - 9 * (to - from).abs(), 8 + min(from, to) % 4 * 5)

  <path
    class="move"
    data-from={from}
    data-to={to}
    d="M{start} 88Q{start} {top} {start + bend} {top}H{end - bend}Q{end} {top} {end} 88"
    marker-end="url(#arrowhead)"
  />
}
