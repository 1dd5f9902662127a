// The readings, where the owner chooses which of them to trust.
import fields
import icons { Icon }
import locale
import time
import extra/data_table { column }
import ../rules/days { date_of }
import ../rules/readings { Reading, Step, step, trusted_marks }
import ../rules/wording { date, printed_on_the_bill, quantity, reading_name }
import ../screens
import ../state

data Row { id: Int, date: time.Date }
Row is fields.Fields

// How each trusted reading follows the one before, and after how many days, by its id.
fn steps_of(readings: [Reading]) -> Map<Int, (Step, Int)> {
  marks = trusted_marks(readings)
  var steps = Map<Int, (Step, Int)>()
  for i in 1..marks.size {
    steps[marks[i].id] = (step(marks[i - 1], marks[i]), marks[i].day - marks[i - 1].day)
  }

  steps
}

pub view ReadingTable() {
  live columns = [
    column("date", "Date"),
    column("dial", "Reading", numeric: true, has_data: false),
    column("use", "Use since the last", numeric: true, has_data: false),
    column("trust", "Trust", has_data: false),
    data_table.actions_column("Edit"),
  ]
  live rows = state.logbook.by_date().reversed().map(it => Row { id: it.id, date: date_of(it.day) })
  live table = data_table.table(@rows, row => "{row.id}", @columns, default_sort: "-date")
  live steps = steps_of(state.logbook.all)

  <section class="panel" id="readings">
    <header>
      <h2>"Readings"</h2>
      <button class="ghost" on.click={screens.open(:pasted(:readings))}>"Paste a list"</button>
      <button on.click={screens.add_reading()}>
        <Icon name={icons.plus}/>"Add a reading"
      </button>
    </header>
    <data_table.Table
      table={@table}
      label="Readings"
      empty="No readings yet. Any two will make a start."
    >
      view cell(row, field) {
        if state.logbook.get(row.id) is some(reading) {
          if field == "use" {
            <Use since={@steps.get(row.id)}/>
          } else {
            <Cell reading={reading} field={field}/>
          }
        }
      }
    </data_table.Table>
    if @table.page_count > 1 {
      <data_table.Footer table={@table} label="Pages of readings"/>
    }
  </section>
}

view Cell(reading: Reading, field: Str) {
  name = reading_name(reading.seen())
  reader = if reading.is_printed() {
    printed_on_the_bill
  } else if reading.reader == :utility {
    "Utility"
  } else {
    "You"
  }

  match field {
    "date" => <span class="titled">
      {date(reading.day)}
      <small class="note">
        {if reading.note.is_empty() { "{reader}" } else { "{reader} · {reading.note}" }}
      </small>
    </span>
    "dial" => <span class="titled figures">
      <b class.aside={not reading.is_trusted}>{locale.number(reading.dial)}</b>
      <Remark reading={reading}/>
    </span>
    "trust" => <input
      type="checkbox"
      role="switch"
      aria-label="Trust {name}"
      checked={reading.is_trusted}
      on.change={state.set_trust(reading.id, checked)}
    />
    else => <button
      class="ghost icon"
      aria-label="Edit {name}"
      on.click={screens.open(:reading(reading))}
    >
      <Icon name={icons.pencil}/>
    </button>
  }
}

view Remark(reading: Reading) {
  if state.review.questions.any(question => question.reading.id == reading.id) {
    <span class="badge warning">"Check"</span>
  } else if reading.event == :new_meter {
    <small>"new meter"</small>
  } else if reading.first_written is some(written) {
    <small>"was {locale.number(written)}"</small>
  } else if reading.event == :rollover {
    <small>"rolled over"</small>
  }
}

view Use(since: (Step, Int)?) {
  match since {
    some((:used(units), days)) => <span class="titled figures">
      {quantity(units, state.account)}
      if days > 0 {
        <small>"{locale.number(F64(units) / F64(days), decimals: 1)} a day"</small>
      }
    </span>
    some((:conflict, _)) => <span class="danger">"Doesn't fit"</span>
    else => <span class="muted">"–"</span>
  }
}
