// Says what could still change the total, with a way to mend each thing.
import icons { Icon }
import ../rules/advice { describe }
import ../rules/bills { Bill }
import ../rules/loose_ends { LooseEnd }
import ../rules/wording { date, name_of }
import ../screens { Form }
import ../state

// `except` is one that the screen shows elsewhere.
pub view LooseEndList(except: LooseEnd? = none) {
  ends = state.loose_ends.filter(end => end != except)

  if ends.is_empty() { return }

  <section class="panel" id="loose-ends">
    <h2>"Loose ends"</h2>
    <ul>
      for i, end in ends key i {
        <li>
          <Icon name={icons.triangle_alert}/>
          <p>{describe(end, state.account, state.household.bills)}</p>
          for j, (label, form) in remedies(end) key j {
            <button on.click={screens.open(form)}>{label}</button>
          }
          if end is :entered_estimate(reading) {
            // With a key, the second half of a double click can't set the next one aside.
            <button key={reading.id} on.click={state.set_trust(reading.id, false)}>
              "Set it aside"
            </button>
          }
        </li>
      }
    </ul>
  </section>
}

// The forms that could mend it.
fn remedies(end: LooseEnd) -> List<(Text, Form)> {
  match end {
    :before_readings(from, _, _) => [("Add an earlier reading", :new_reading(from, :utility))]
    :after_readings(_, _, _) => [("Add a later reading", :new_reading(none, :household))]
    :changeover(before, after, _) => [("Enter the changeover", :changeover(before, after))]
    :uncounted_turn(_) => [("Add a reading in between", :new_reading(none, :household))]
    :no_rate(first, _) => [("Add an earlier rate", :new_rate(first.from))]
    :no_bill(from, to, _) => [("Add the missing bill", :new_bill(from, to, none))]
    :no_earlier_bill(first, _) => [
      ("Add the bill that ends on {date(first.from)}", :new_bill(none, first.from, none)),
    ]
    :missing_read(read) => [("Add the utility's read", :new_reading(read.day, :utility))]
    :shared_read(some(earlier), later, _, _) => [editing(earlier), editing(later)]
    :shared_read(none, bill, _, _) | :other_use(bill, _) => [editing(bill)]
    :partly_settled(_) | :other_prices(_) | :not_level(_, _, _) | :entered_estimate(_) => []
  }
}

fn editing(bill: Bill) -> (Text, Form) {
  ("Edit {name_of(bill, state.household.bills)}", :bill(bill))
}
