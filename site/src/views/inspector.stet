// The selected span, close up.
import icons { Icon }
import ../desk
import ../store
import ../words
import ./close_up { CloseUp }
import ./findings { StatusTag }
import ./gauges { Gauges }

pub view Inspector(at: Size) {
  plan = desk.plan
  span = plan.records.spans.get(at) else return
  status = desk.statuses[at]

  <section id="inspector" class="panel inspector" aria-labelledby="inspector-title">
    <header>
      <hgroup>
        <div class="row">
          <h2 id="inspector-title">{plan.records.span_name(at)}</h2>
          <StatusTag status={status}/>
        </div>
        <p class="facts">
          "{span.kind.name} · {span.date} · intended girder: {span.intended else "none"}"
        </p>
      </hgroup>
      <div class="row">
        <button
          class="icon"
          aria-label="Previous span"
          disabled={at == 0}
          on.click={desk.select(at - 1)}
        >
          <Icon name={icons.chevron_left}/>
        </button>
        <button
          class="icon"
          aria-label="Next span"
          disabled={at + 1 == plan.layout.size}
          on.click={desk.select(at + 1)}
        >
          <Icon name={icons.chevron_right}/>
        </button>
      </div>
    </header>
    <CloseUp plan={plan} span={at}/>
    <Gauges plan={plan} span={at}/>
    <div class="verdict tone-{status.name}" aria-live="polite">
      <strong class="outcome">{words.outcome(plan, at)}</strong>
      " "
      <span class="trouble">{words.trouble(plan, store.intended, at)}</span>
      if status is :unresolved { <p class="remedy">{words.remedy(plan, at)}</p> }
    </div>
  </section>
}
