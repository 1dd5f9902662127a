// Says what could still change the total, with a way to mend each thing.
import icons { Icon }
import ../rules/advice { describe }
import ../rules/bills { Bill }
import ../rules/loose_ends { LooseEnd }
import ../rules/wording { date, name_of }
import ../screens { Form }
import ../state

// `except` is one that the screen shows elsewhere.
pub view LooseEndList(except: LooseEnd? = none) {
  ends = state.loose_ends.filter(end => end != except)

  if ends.is_empty() { return }

  <section class="panel" id="loose-ends">
    <h2>"Loose ends"</h2>
    <ul>
      for i, end in ends key i {
        <li>
          <Icon name={icons.triangle_alert}/>
          <p>{describe(end, state.account, state.household.bills)}</p>
          for j, remedy in remedies(end) key j {
            match remedy {
              :open(label, form) => <button on.click={screens.open(form)}>{label}</button>
              // With a key, the second half of a double click can't set the next one aside.
              :set_aside(id) => <button key={id} on.click={state.set_trust(id, false)}>
                "Set it aside"
              </button>
            }
          }
        </li>
      }
    </ul>
  </section>
}

// A button that opens a form, or sets a reading aside.
type Remedy = open(label: Text, form: Form) | set_aside(id: Int)

// What could mend it.
fn remedies(end: LooseEnd) -> List<Remedy> {
  match end {
    :before_readings(from, _, _) => [:open("Add an earlier reading", :new_reading(from, :utility))]
    :after_readings(_, _, _) => [:open("Add a later reading", :new_reading(none, :household))]
    :changeover(before, after, _) => [:open("Enter the changeover", :changeover(before, after))]
    :uncounted_turn(_) => [:open("Add a reading in between", :new_reading(none, :household))]
    :no_rate(first, _) => [:open("Add an earlier rate", :new_rate(first.from))]
    :no_bill(from, to, _) => [:open("Add the missing bill", :new_bill(from, to, none))]
    :no_earlier_bill(first, _) => [
      :open("Add the bill that ends on {date(first.from)}", :new_bill(none, first.from, none)),
    ]
    :missing_read(read) => [:open("Add the utility's read", :new_reading(read.day, :utility))]
    :shared_read(some(earlier), later, _, _) => [editing(earlier), editing(later)]
    :shared_read(none, bill, _, _) | :other_use(bill, _) => [editing(bill)]
    :entered_estimate(reading) => [:set_aside(reading.id)]
    :partly_settled(_) | :other_prices(_) | :not_level(_, _, _) => []
  }
}

fn editing(bill: Bill) -> Remedy {
  :open("Edit {name_of(bill, state.household.bills)}", :bill(bill))
}
