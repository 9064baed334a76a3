// The spans that call for a decision, first those that are unresolved or stop a gantry.
import ../desk
import ../rules/advice { Status }
import ../store
import ../words

pub view Findings() {
  live spans = List
    .filled_by(desk.statuses.size, span => span)
    .filter(span => desk.calls_for_decision(span) or not desk.plan.fits(span))
    .sorted_by(span => desk.statuses[span] is not :unresolved and not desk.stops.has(span))
  live has_suggestions = @spans.any(span => advice.status_of(desk.plan, span).is_suggestion())

  <section class="panel findings" aria-labelledby="findings-title">
    <header>
      <h2 id="findings-title">"To decide"</h2>
      <button
        class="small"
        disabled={not @has_suggestions or desk.trial is not none}
        on.click={desk.pin_suggestions()}
      >
        "Pin all suggestions"
      </button>
    </header>
    if @spans.is_empty() {
      <p class="empty">"Nothing is left to decide. Every span has a girder in tolerance."</p>
    }
    <ul>
      for span in @spans key span {
        <li><Finding span={span}/></li>
      }
    </ul>
  </section>
}

// On a narrow screen the close-up is above the list, and may be out of sight.
fn review(span: Size) {
  desk.select(span)
  Window.scroll_into_view("inspector-title")
}

view Finding(span: Size) {
  status = desk.statuses.get(span) else return
  name = desk.plan.records.span_name(span)
  is_trial = desk.trial?.span == span

  <button
    class="plain finding tone-{status.name}"
    aria-label="Review {name}"
    aria-current={desk.selected == span}
    on.click={review(span)}
  >
    <span class="heading">
      <strong>{name}</strong> <StatusTag status={status} is_trial={is_trial}/>
    </span>
    <span class="outcome">{words.outcome(desk.plan, span, is_trial)}</span>
    <small class="trouble">{words.trouble(desk.plan, store.intended, span)}</small>
    if desk.stops.has(span) {
      <small class="gantry">{words.gantry_on(desk.plan, span)}</small>
    }
  </button>
}

pub view StatusTag(status: Status, is_trial: Bool = false) {
  <span class="tag tone-{status.name}">
    if is_trial { "Trying" } else { {status.label} }
  </span>
}
