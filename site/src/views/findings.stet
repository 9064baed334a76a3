// The spans that call for a decision, with the unresolved ones first.
import ../desk
import ../rules/advice { Status }
import ../store
import ../words

pub view Findings() {
  live spans = List
    .filled_by(desk.statuses.size, span => span)
    .filter(span => desk.statuses[span].is_suggestion() or not desk.plan.fits(span))
    .sorted_by(span => desk.statuses[span] is not :unresolved)

  <section class="panel findings" aria-labelledby="findings-title">
    <header>
      <h2 id="findings-title">"To decide"</h2>
    </header>
    if @spans.is_empty() {
      <p class="empty">"Nothing is left to decide. Every span has a girder in tolerance."</p>
    }
    <ul>
      for span in @spans key span {
        <li><Finding span={span}/></li>
      }
    </ul>
  </section>
}

view Finding(span: Size) {
  status = desk.statuses.get(span) else return
  name = desk.plan.records.span_name(span)

  <button
    class="plain finding tone-{status.name}"
    aria-label="Review {name}"
    aria-current={desk.selected == span}
    on.click={desk.select(span)}
  >
    <span class="heading"><strong>{name}</strong> <StatusTag status={status}/></span>
    <span class="outcome">{words.outcome(desk.plan, span)}</span>
    <small class="trouble">{words.trouble(desk.plan, store.intended, span)}</small>
  </button>
}

pub view StatusTag(status: Status) { <span class="tag tone-{status.name}">{status.label}</span> }
