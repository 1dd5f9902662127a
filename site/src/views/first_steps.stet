// What's still needed before any bill can be checked.
import icons { Icon }
import ../screens
import ../state

pub view FirstSteps() {
  (readings, rates) = (state.review.timeline.marks, state.household.rates.all)

  <ol class="first-steps" aria-label="First steps">
    <Step
      title="Your readings"
      count={readings.size}
      needed={2}
      button="Add a reading"
      on.add={screens.add_reading()}
    >
      "Two or more, from notes or photos. Any actual read that you enter with a bill counts too."
    </Step>
    <Step
      title="The bills"
      count={state.statement.lines.size}
      needed={1}
      button="Add a bill"
      on.add={screens.add_bill()}
    >
      "Every estimated one, and the catch-up bill if it has come."
    </Step>
    <Step
      title="The rates"
      count={rates.size}
      needed={1}
      button="Add a rate"
      on.add={screens.add_rate()}
    >
      "The price of each tier, as your bills give it, and when that changed."
    </Step>
  </ol>
}

view Step(title: Str, count: Int, needed: Int, button: Str, on.add, children: view()) {
  <li class="panel" class.done={count >= needed}>
    <h2>{title}</h2>
    <p class="muted">children()</p>
    <footer>
      <button class.primary={count < needed} on.click={on.add()}>
        <Icon name={icons.plus}/>{button}
      </button>
      if count > 0 { <span class="muted">"{count} so far"</span> }
    </footer>
  </li>
}
