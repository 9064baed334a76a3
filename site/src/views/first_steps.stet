// What stands in for the plan until there's a span to draw.
import ../desk { Screen }

pub view FirstSteps() {
  <section class="panel first-steps">
    <h2>"There's no span to plan yet"</h2>
    <p>
      "Type these in, or paste them from a spreadsheet. The plan appears once there are two piers."
    </p>
    <ol>
      <Step screen={:tolerances}>"Set the project's limits and its girder types."</Step>
      <Step screen={:piers}>"Enter where each support was surveyed."</Step>
      <Step screen={:girders}>"Enter the measured lengths and the ready dates."</Step>
      <Step screen={:spans}>"Give each span its date and its intended girder."</Step>
    </ol>
  </section>
}

view Step(screen: Screen, children: view()) {
  <li>
    <span>children()</span>
    <button on.click={desk.show(screen)}>"Go to {screen.label}"</button>
  </li>
}
