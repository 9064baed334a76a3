// The selected span, close up.
import icons { Icon }
import ../desk
import ../dialogs
import ../store
import ../words
import ./close_up { CloseUp }
import ./controls { Controls, PinButton }
import ./findings { StatusTag }
import ./gauges { Gauges }

pub view Inspector(at: Size) {
  fn edit_span() {
    desk.select(at)
    dialogs.open(:editing(:spans, store.records.piers[at].name))
  }

  fn start_recording() {
    desk.select(at)
    dialogs.open(:recording(at))
  }

  fn start_delaying() {
    desk.select(at)
    dialogs.open(:delaying(at))
  }

  plan = desk.plan
  span = plan.records.spans.get(at) else return
  status = desk.statuses[at]

  <section id="inspector" class="panel inspector" aria-labelledby="inspector-title">
    <header>
      <hgroup>
        <div class="row">
          <h2 id="inspector-title">{plan.records.span_name(at)}</h2>
          <StatusTag status={status} is_trial={desk.trial is not none}/>
        </div>
        <p class="facts">
          "{span.kind.name} · {span.date} · intended girder: {span.intended else "none"}"
        </p>
      </hgroup>
      <div class="row">
        <button class="ghost" on.click={edit_span()}><Icon name={icons.pencil}/>"Edit span"</button>
        <button
          class="icon"
          aria-label="Previous span"
          disabled={at == 0}
          on.click={desk.select(at - 1)}
        >
          <Icon name={icons.chevron_left}/>
        </button>
        <button
          class="icon"
          aria-label="Next span"
          disabled={at + 1 == plan.layout.size}
          on.click={desk.select(at + 1)}
        >
          <Icon name={icons.chevron_right}/>
        </button>
      </div>
    </header>
    <CloseUp plan={plan} span={at}/>
    <Gauges plan={plan} span={at}/>
    if status is not :erected { <Controls span={at}/> }
    <footer class="tone-{status.name}">
      <Verdict span={at}/>
      if desk.trial is not none {
        <button on.click={desk.drop_trial()}>"Cancel"</button>
      } else if status is not :erected {
        if plan.records.run_of(at) is not none {
          <button on.click={start_delaying()}>"Delay…"</button>
        }
        <button on.click={start_recording()}>"Record as erected…"</button>
      }
      if status is not :erected { <PinButton span={at}/> }
    </footer>
  </section>
}

view Verdict(span: Size) {
  <div class="verdict" role="status">
    <strong class="outcome">{words.outcome(desk.plan, span, desk.trial is not none)}</strong>
    " "
    <span class="trouble">{words.trouble(desk.plan, store.intended, span)}</span>
    if desk.trial is not none {
      <p class="consequences">
        "Not pinned yet. {words.consequences(store.plan, desk.plan, span)}"
      </p>
    } else if desk.statuses[span] is :unresolved {
      <p class="remedy">{words.remedy(desk.plan, span)}</p>
    }
    if desk.statuses[span] is :waiting or desk.stops.has(span) {
      <p class="gantry">{words.gantry_on(desk.plan, span)}</p>
    }
  </div>
}
