// Says what could still change the total, with a way to mend each thing.
import icons { Icon }
import ../rules/loose_ends { LooseEnd }
import ../rules/wording { date, money, month_of, period, quantity }
import ../screens { Form }
import ../state

pub view LooseEndList() {
  if state.loose_ends.is_empty() { return }

  <section class="panel" id="loose-ends">
    <h2>"Loose ends"</h2>
    <ul>
      for i, end in state.loose_ends key i {
        <li>
          <Icon name={icons.triangle_alert}/>
          <p>{describe(end)}</p>
          if remedy(end) is some((label, form)) {
            <button on.click={screens.open(form)}>{label}</button>
          }
        </li>
      }
    </ul>
  </section>
}

const stand_in = "so the bills' own figures stand in"

fn describe(end: LooseEnd) -> Text {
  account = state.account
  match end {
    :before_readings(from, to) => "{period(from, to)} is before your first trusted reading, {stand_in}. Is there an actual read on an earlier bill?"
    :after_readings(from, to) =>
      "{period(from, to)} is after your last trusted reading, {stand_in}."
    :changeover(before, after) => "The meter was replaced in {period(before.day, after.day)}. Those days aren't measured, {stand_in}."
    :no_rate(from) => "No rate is in force on {date(from)}. Bills that start before your first rate are left as they are."
    :no_bill(from, to) => "No bill covers {period(from, to)}, so that use isn't counted. Each bill should start on the date that the last one ends."
    :other_prices(lines) => {
      first = lines[0]
      by_rates =
        money(first.bill.charged - (first.unexplained() else panic("it has a rate")), account)
      others = if lines.size > 1 {
        " The same goes for {(lines.size - 1).with_noun("more bill", "more bills")}."
      } else {
        ""
      }

      "At your rates, the {quantity(first.bill.units, account)} billed for {month_of(first.bill)} would cost {by_rates}, not {money(first.bill.charged, account)}.{others} Check for a missing fee or change of rate, or the correction will count it as a mistake."
    }
    :not_level(day, billed, used) => "By the actual read on {date(day)}, the bills come to {quantity(billed, account)}, but the use comes to {quantity(used, account)}. They should be level. An earlier bill or a reading may be missing, or the utility misread the meter."
  }
}

fn remedy(end: LooseEnd) -> (Text, Form)? {
  match end {
    :before_readings(from, _) => ("Add an earlier reading", :new_reading(from, :utility))
    :after_readings(_, _) => ("Add a later reading", :new_reading(none, :household))
    :changeover(before, after) => ("Enter the changeover", :changeover(before, after))
    :no_rate(from) => ("Add an earlier rate", :new_rate(from))
    :no_bill(from, _) => ("Add the missing bill", :new_bill(from))
    :other_prices(_) | :not_level(_, _, _) => none
  }
}
