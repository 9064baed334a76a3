// The four figures that decide whether a span is in tolerance, in their order along the line.
import ../notation
import ../rules/fit
import ../rules/plan { Plan }
import ../rules/range { Range, around }

pub view Gauges(plan: Plan, span: Size) {
  offsets = plan.layout[span].map(it => fit.bearing_offsets(plan.records, span, it))

  <dl class="gauges">
    <JointGauge plan={plan} pier={span}/>
    <BearingGauge plan={plan} pier={span} offset={offsets?.0}/>
    <BearingGauge plan={plan} pier={span + 1} offset={offsets?.1}/>
    <JointGauge plan={plan} pier={span + 1}/>
  </dl>
}

view JointGauge(plan: Plan, pier: Size) {
  (joint, limits) =
    (fit.joint_at(plan.records, plan.layout, pier), fit.allowed_widths(plan.records))

  <Gauge
    label="Joint at {plan.records.piers[pier].name}"
    value={joint.width}
    limits={limits}
    is_fine={joint.is_fine}
  />
}

view BearingGauge(plan: Plan, pier: Size, offset: Int?) {
  limits = around(0, plan.records.tolerances.bearing)

  <Gauge
    label="Bearing on {plan.records.piers[pier].name}"
    value={offset}
    limits={limits}
    is_fine={limits.has(offset else 0)}
    is_signed={true}
  />
}

view Gauge(label: Str, value: Int?, limits: Range, is_fine: Bool, is_signed: Bool = false) {
  <div class="gauge" class.bad={not is_fine}>
    <dt>{label}</dt>
    <dd class="reading">
      if value is some(measured) { "{written(measured, is_signed)} mm" } else { "–" }
      if not is_fine { <small>" out"</small> }
    </dd>
    <dd class="scale">
      <span class="low">{written(limits.low, is_signed)}</span>
      <span class="high">{written(limits.high, is_signed)}</span>
      if value is some(measured) {
        <span class="needle" style.left="{needle_percent(measured, limits)}%"></span>
      }
    </dd>
  </div>
}

fn written(number: Int, is_signed: Bool) -> Text {
  if is_signed { notation.signed(number) } else { notation.plain(number) }
}

// The limits are at 20% and 80% of the scale.
fn needle_percent(value: Int, limits: Range) -> Int {
  if limits.low == limits.high { return 50 + 50 * (value - limits.low).clamp(-1, 1) }
  (20 + (60 * (value - limits.low)).floor_div(limits.high - limits.low)).clamp(0, 100)
}

expect [80, 90, 100, 110, 111, 200].map(it => needle_percent(it, around(100, 10)))
  == [0, 20, 50, 80, 83, 100]

expect [99, 100, 101].map(it => needle_percent(it, around(100, 0))) == [0, 50, 100]
