// The main screen, which has the whole line and then the span that's selected.
import ../desk
import ../store
import ../words
import ./elevation
import ./findings { Findings }
import ./inspector { Inspector }
import ./ribbon { Ribbon }
import ./viaduct { Viaduct }

const most_spans_in_view = 16

pub view PlanScreen() {
  var shows_intended = false

  // A trial can only be seen in the plan.
  task show_trial {
    restart on desk.trial

    if desk.trial is not none { @shows_intended = false }
  }

  live drawn = if @shows_intended {
    elevation.of_intended(store.records, store.intended)
  } else {
    elevation.of_plan(desk.plan, desk.trial?.span)
  }

  <div class="plan-screen">
    <section class="panel line" aria-label="The line">
      <header>
        <hgroup>
          <h2 class="summary">{words.summary(desk.plan, store.intended)}</h2>
          <p>
            "Choose a span to see it close up. The figure over each pier is its joint, which has to be "
            "{store.records.tolerances.min_joint} to {store.records.tolerances.max_joint} mm."
          </p>
        </hgroup>
        <div class="segmented" role="group" aria-label="What to draw">
          <button aria-pressed={@shows_intended} on.click={@shows_intended = true}>
            "As intended"
          </button>
          <button aria-pressed={not @shows_intended} on.click={@shows_intended = false}>
            "As planned"
          </button>
        </div>
      </header>
      if @drawn.bays.size > most_spans_in_view {
        <Ribbon bays={@drawn.bays} selected={desk.selected} on.select={desk.select(value)}/>
      }
      <Viaduct elevation={@drawn} selected={desk.selected} on.select={desk.select(value)}/>
      if not desk.plan.records.runs.is_empty() {
        <ul class="stops" aria-label="Where each gantry stops">
          for run in desk.plan.records.runs key run.name { <li>{words.stop(desk.plan, run)}</li> }
        </ul>
      }
    </section>
    if desk.selected is some(span) { <Inspector at={span}/> }
    <Findings/>
  </div>
}
