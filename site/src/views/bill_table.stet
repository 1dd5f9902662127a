// The bills, as the utility sent them.
import fields
import icons { Icon }
import time
import extra/data_table { column }
import ../rules/bills { Bill }
import ../rules/days { date_of }
import ../rules/wording { money, month_of, period, quantity }
import ../screens
import ../state
import ./settled_form { SettledForm }

data Row { start: time.Date, bill: Bill }
Row is fields.Fields

pub view BillTable() {
  live columns = [
    column("start", "Period"),
    column("bill.units", "Use billed"),
    column("bill.charged", "Charged"),
    data_table.actions_column("Edit"),
  ]
  live rows = state.household.bills.all.map(bill => Row { start: date_of(bill.from), bill })
  live table = data_table.table(@rows, row => "{row.start}", @columns, default_sort: "-start")

  <section class="panel" id="bills">
    <header>
      <h2>"Bills"</h2>
      <button
        class="ghost"
        aria-label="Paste a list of bills"
        on.click={screens.open(:pasted(:bills))}
      >
        "Paste a list"
      </button>
      <button on.click={screens.add_bill()}><Icon name={icons.plus}/>"Add a bill"</button>
    </header>
    <SettledForm/>
    <data_table.Table
      table={@table}
      label="Bills"
      empty="No bills yet. Start with the first one that was estimated."
    >
      view cell(row, field) { <Cell bill={row.bill} field={field}/> }
    </data_table.Table>
    if @table.page_count > 1 { <data_table.Footer table={@table} label="Pages of bills"/> }
  </section>
}

view Cell(bill: Bill, field: Str) {
  match field {
    "start" => <span class="titled">
      <span>
        {month_of(bill)}
        if bill.is_settled(state.household.settled_up_to) {
          " " <span class="badge">"Settled"</span>
        }
      </span>
      <small>{period(bill.from, bill.to)}</small>
    </span>
    "bill.units" => <span class="titled figures">
      {quantity(bill.units, state.account)}
      <small>
        if bill.is_estimated { "estimated" } else { <b>"actual read"</b> }
      </small>
    </span>
    "bill.charged" => <b>{money(bill.charged, state.account)}</b>
    else => <button
      class="ghost icon"
      aria-label="Edit the bill for {period(bill.from, bill.to)}"
      on.click={screens.open(:bill(bill))}
    >
      <Icon name={icons.pencil}/>
    </button>
  }
}
