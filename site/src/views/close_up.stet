// One span on its two piers. Its errors are a few millimetres in some 30 metres, so the middle of
// the girder is left out, and each end is moved by far more than its true distance from the ideal.
import ../notation
import ../rules/advice
import ../rules/fit
import ../rules/plan { Plan }

const width = 800
const back_pier_x = 150
const ahead_pier_x = 650

// From a pier's centre to the ideal end of a girder, and from there to its bearing.
const half_joint = 27
const bearing_inset = 52

// A bearing at its limit is drawn this far from the centre of its seat.
const tolerance_pixels = 15

pub view CloseUp(plan: Plan, span: Size) {
  <svg
    class="close-up"
    viewBox="0 0 {width} 176"
    role="img"
    aria-label="The span and its joints, with errors magnified"
  >
    <Support plan={plan} pier={span} x={back_pier_x}/>
    <Support plan={plan} pier={span + 1} x={ahead_pier_x}/>
    if span > 0 {
      <g class="neighbour">
        <Beam plan={plan} span={span - 1} from={-100} to={back_pier_x} label_x={58}/>
      </g>
    }
    if span + 1 < plan.layout.size {
      <g class="neighbour">
        <Beam
          plan={plan}
          span={span + 1}
          from={ahead_pier_x}
          to={width + 100}
          label_x={width - 58}
        />
      </g>
    }
    <g class="subject">
      <Beam plan={plan} span={span} from={back_pier_x} to={ahead_pier_x} label_x={width / 2}/>
      <text class="note" x={width / 2} y="132">
        "The seats call for {notation.plain(fit.ideal_length(plan.records, span))} mm"
      </text>
      <text class="note faint" x={width / 2} y="150">"Errors are magnified"</text>
    </g>
  </svg>
}

// However wrong a girder is, it's never drawn into its neighbour.
fn magnified(plan: Plan, offset: Int) -> Int {
  pixels = offset * tolerance_pixels / max(plan.records.tolerances.bearing, 1)
  pixels.clamp(3 - half_joint, half_joint - 3)
}

// The girder of a span whose piers are drawn at `from` and `to`.
view Beam(plan: Plan, span: Size, from: Int, to: Int, label_x: Int) {
  placed = plan.layout[span]
  (back, ahead) = placed.map(it => fit.bearing_offsets(plan.records, span, it)) else (0, 0)
  left = from + half_joint + magnified(plan, back)
  right = to - half_joint + magnified(plan, ahead)

  <g class="beam tone-{advice.status_of(plan, span).name}" class.vacant={placed is none}>
    <rect class="body" x={left} y="38" width={right - left} height="52" rx="2"/>
    if placed is some(placement) {
      <rect class="flange" x={left} y="38" width={right - left} height="8" rx="2"/>
      <path class="bearing" d="M{left + bearing_inset - 7} 90h14l-7 14z"/>
      <path class="bearing" d="M{right - bearing_inset - 7} 90h14l-7 14z"/>
      <text class="mark" x={label_x} y="66">{placement.girder.mark}</text>
      <text class="length" x={label_x} y="82">"{notation.plain(placement.girder.length)} mm"</text>
    } else {
      <text x={label_x} y="69">"No girder"</text>
    }
  </g>
}

view Support(plan: Plan, pier: Size, x: Int) {
  joint = fit.joint_at(plan.records, plan.layout, pier)
  surveyed = plan.records.piers[pier]
  (starts_line, ends_line) = (surveyed.is_abutment and pier == 0, surveyed.is_abutment and pier > 0)

  <g class="support" transform="translate({x} 0)">
    if starts_line {
      <path class="concrete" d="M-151 38H{-half_joint}V111H112V177H-151Z"/>
    } else if ends_line {
      <path class="concrete" d="M151 38H{half_joint}V111H-112V177H151Z"/>
    } else {
      <path class="concrete" d="M-112 111H112V128Q76 140 76 177H-76Q-76 140-112 128Z"/>
    }
    if not starts_line { <Seat x={-half_joint - bearing_inset}/> }
    if not ends_line { <Seat x={half_joint + bearing_inset}/> }
    <path class="centre-line" d="M0 28V111"/>
    <text class="joint" class.bad={not joint.is_fine} y="22">
      if joint.width is some(gap) { "{notation.plain(gap)} mm" } else { "open" }
    </text>
    <text class="name" y="140">{surveyed.name}</text>
    <text class="note" y="158">{notation.chainage(surveyed.chainage)}</text>
  </g>
}

// The point of a bearing has to be on the coloured part of its seat.
view Seat(x: Int) {
  <rect class="concrete" x={x - 29} y="104" width="58" height="7"/>
  <rect class="allowed" x={x - tolerance_pixels} y="104" width={2 * tolerance_pixels} height="7"/>
}
