// The correction, one bill to a row.
import fields
import locale
import time
import extra/data_table { column }
import ../rules/days { Day, date_of }
import ../rules/money { Money }
import ../rules/statement { Line }
import ../rules/wording
import ../state

data Row {
  from: Day,
  start: time.Date,
  month: Text,
  period: Text,
  basis: Text,
  billed_units: Int,
  units: Int,
  charged: Money,
  fair: Money,
  correction: Money,
}

Row is fields.Fields

fn row_of(line: Line) -> Row {
  Row {
    from: line.bill.from,
    start: date_of(line.bill.from),
    month: wording.month_of(line.bill),
    period: wording.period(line.bill.from, line.bill.to),
    basis: wording.basis_of(line),
    billed_units: line.bill.units,
    units: line.units,
    charged: line.bill.charged,
    fair: line.fair(),
    correction: line.correction(),
  }
}

pub view MonthTable(on.open: Day) {
  live columns = [
    column("start", "Bill"),
    column("basis", "Worked out from", sortable: false, cell_class: "wide-only"),
    column("billed_units", "Billed {state.account.unit.symbol}"),
    column("units", "Used {state.account.unit.symbol}"),
    column("charged", "Charged"),
    column("fair", "Fair charge"),
    column("correction", "Correction", cell_class: "card-top"),
  ]
  live rows = state.statement.lines.map(line => row_of(line))
  live table = data_table.table(@rows, row => "{row.start}", @columns, default_sort: "start")

  <section class="panel" id="months">
    <header><h2>"Month by month"</h2></header>
    <data_table.Table table={@table} label="Corrections">
      view cell(row, field) {
        <Cell row={row} field={field} on.open={on.open(row.from)}/>
      }
    </data_table.Table>
    if @table.page_count > 1 { <data_table.Footer table={@table}/> }
  </section>
}

view Cell(row: Row, field: Str, on.open) {
  match field {
    "start" => <span class="titled">
      <button class="link" on.click={on.open()}>{row.month}</button>
      <small>{row.period}</small>
    </span>
    "basis" => <span class="muted">{row.basis}</span>
    "billed_units" => "{locale.number(row.billed_units)}"
    "units" => "{locale.number(row.units)}"
    "charged" => "{wording.money(row.charged, state.account)}"
    "fair" => "{wording.money(row.fair, state.account)}"
    else => <b class.credit={row.correction < 0}>{wording.change(row.correction, state.account)}</b>
  }
}
