import time
import widgets/toasts
import ../rules/bills { Bill, BilledUnits }
import ../rules/days { Day, date_of }
import ../rules/entries { mistake, past_day }
import ../rules/money { Amount }
import ../rules/wording { month_of }
import ../screens
import ../state
import ./form_dialog { FormDialog }

// With no `saved` bill it adds one, which runs from `from` to `to` if those are known.
pub view BillForm(saved: Bill?, from: Day?, to: Day?) {
  var start: time.Date? = from.map(day => date_of(day))
  var end: time.Date? = to.map(day => date_of(day))
  var units: BilledUnits? = saved?.units
  var charged: Amount? = saved?.charged
  var is_estimated = saved?.is_estimated else true
  var problem = ""

  fn entered() -> Bill {
    first = past_day(@start, "the start date", screens.today())
    last = past_day(@end, "the end date", screens.today())
    if last <= first { fail mistake("The end date has to be after the start date.") }
    Bill {
      from: first,
      to: last,
      units: @units else fail mistake("Enter the use that was billed."),
      charged: @charged else fail mistake("Enter the amount that was charged."),
      is_estimated: @is_estimated,
    }
  }

  fn save(adds_another: Bool) {
    bill = entered()
    state.save_bill(bill, replacing: saved)
    if not adds_another { return screens.close_form() }
    toasts.show("The bill for {month_of(bill)} is saved.", kind: :success, duration: 2s)
    screens.open(:new_bill(bill.to, none))
  }

  fn delete(bill: Bill) {
    state.delete(:bill(bill), "The bill is deleted.")
    screens.close_form()
  }

  <FormDialog
    title={if saved is none { "Add a bill" } else { "Edit a bill" }}
    problem={edit @problem}
    on.submit={save(false) catch e { @problem = e.message }}
  >
    view buttons() {
      if saved is some(bill) {
        <button
          type="button"
          class="ghost danger apart"
          on.click={delete(bill) catch e { @problem = e.message }}
        >
          "Delete"
        </button>
      } else {
        <button type="button" class="apart" on.click={save(true) catch e { @problem = e.message }}>
          "Save and add the next"
        </button>
      }
    }
    <div class="fields">
      <label>"Start date" <input type="date" autofocus={from is none} value={edit @start}/></label>
      <label>"End date" <input type="date" autofocus={from is not none} value={edit @end}/></label>
    </div>
    <p class="hint">
      if @start is some(first) and @end is some(last) and first < last {
        <b>"{time.days_between(first, last).with_noun("day", "days")}. "</b>
      }
      "A bill ends on the date that the next one starts."
    </p>
    <div class="fields">
      <label>"Use billed ({state.account.unit.symbol})" <input value={edit @units}/></label>
      <label>"Amount charged" <input value={edit @charged}/></label>
    </div>
    <p class="hint">
      "Include the fixed charge and tax, but not an earlier balance or a late fee."
    </p>
    <label>
      <input type="checkbox" checked={edit @is_estimated}/>"The utility estimated this bill"
    </label>
  </FormDialog>
}
