// The main screen, which has the whole line and then the span that's selected.
import ../store
import ./elevation
import ./viaduct { Viaduct }

pub view PlanScreen() {
  var shows_intended = false
  var selected: Size? = none

  live drawn = if @shows_intended {
    elevation.of_intended(store.records, store.intended)
  } else {
    elevation.of_plan(store.plan)
  }

  <section class="panel line">
    <header>
      <div class="segmented" role="group" aria-label="What to draw">
        <button aria-pressed={@shows_intended} on.click={@shows_intended = true}>
          "As intended"
        </button>
        <button aria-pressed={not @shows_intended} on.click={@shows_intended = false}>
          "As planned"
        </button>
      </div>
    </header>
    <Viaduct elevation={@drawn} selected={@selected} on.select={@selected = value}/>
  </section>
}
