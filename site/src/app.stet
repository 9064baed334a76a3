import site
import ./store
import ./views/plan_screen { PlanScreen }

const config = site.Config { base: "./" }

view Page() {
  <main>
    <h1>{store.records.title}</h1>
    <PlanScreen/>
  </main>
}
