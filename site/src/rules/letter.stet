// The correction to send in. The page, the printout and the copied text all come from one Letter.
import locale
import ./bills { Bill, Bills }
import ./days { Day }
import ./household { Account, Household }
import ./logbook { Logbook }
import ./missing_reads { MissingRead }
import ./readings { Event, Reading, counted_events, trusted_marks }
import ./settling { settled_bills }
import ./statement { Line, Statement }
import ./wording {
  change, date, money, name_of, period, printed_on_the_bill, quantity, what_is_missing,
}

pub data Grid { headings: List<Text>, rows: List<List<Text>>, totals: List<Text>? = none }

pub data Letter {
  sender: List<Text>,
  date: Text,
  recipient: Text,
  subject: Text,
  opening: List<Text>,
  months: Grid,
  notes: List<Text>,
  readings: Grid,
  signature: Text,
}

pub fn write_letter(
  household: Household,
  statement: Statement,
  missing_reads: [MissingRead],
  today: Day,
) -> Letter {
  // No letter is written while the page is asking for a read.
  proved require every read in missing_reads { read.is_skipped }
  require not statement.lines.is_empty()

  (account, lines) = (household.account, statement.lines)
  dates = period(lines[0].bill.from, lines[lines.size - 1].bill.to)
  coverage = coverage_of(lines)
  logbook = household.all_readings()
  name = or_blank(account.name, "your name")
  Letter {
    sender: [name, or_blank(account.address, "your address")],
    date: date(today),
    recipient: "Billing Department, {or_blank(account.utility, "your utility")}",
    subject: "Account {or_blank(account.number, "number")}: correction of bills for {dates}",
    opening: [
      background(lines, coverage) + leaves_out_settled(household),
      request(statement, account),
    ],
    months: months(statement, account),
    notes: [method]
      + left_as_sent(statement, coverage, household.bills)
      + caveats(lines, household.bills)
      + gone_without(missing_reads, account)
      + left_out(logbook.all),
    readings: readings(logbook),
    signature: name,
  }
}

fn or_blank(text: Str, blank: Str) -> Text {
  if text.is_blank() { "[{blank}]" } else { text.trim() }
}

// The bills that the letter says were checked, and those that it says couldn't be, by the reason.
data Coverage { checked: List<Bill>, unchecked: Map<Text, List<Bill>> }

fn coverage_of(lines: [Line]) -> Coverage {
  claim result.checked == lines.filter(line => line.is_repriced()).map(line => line.bill)

  // Between them they're all of the bills, each counted once.
  claim every bill: Bill {
    result.checked.count(it => it == bill)
        + result.unchecked.values().sum(bills => bills.count(it => it == bill))
      == lines.count(line => line.bill == bill)
  }

  var checked = List<Bill>(), unchecked = Map<Text, List<Bill>>()
  for line in lines {
    if line.is_repriced() {
      checked.push(line.bill)
    } else {
      unchecked.get_or_insert(reason_for_leaving(line), []).push(line.bill)
    }
  }

  Coverage { checked, unchecked }
}

fn background(lines: [Line], coverage: Coverage) -> Text {
  all = lines.size.with_noun("bill", "bills")
  (count, whole) = if coverage.unchecked.is_empty() {
    (all, "those bills")
  } else {
    ("{coverage.checked.size.with_commas()} of {all}", "the {lines.size.with_commas()}")
  }

  checked = "I have checked {count} against the meter readings below."
  estimated = lines.count(line => line.bill.is_estimated)
  if estimated == 0 { return checked }
  if lines.size == 1 { return "{checked} It was estimated." }
  "{checked} Of {whole}, {estimated.with_noun("was", "were")} estimated."
}

// A sentence to add, with its leading space. It's empty unless some bill is settled.
fn leaves_out_settled(household: Household) -> Text {
  last = settled_bills(household).last() else return ""
  " This letter leaves out the bills up to {date(last.to)}, which are settled."
}

fn request(statement: Statement, account: Account) -> Text {
  correction = statement.correction()
  difference = money(correction.abs(), account)
  ask = if correction < 0 {
    "Please credit my account with the difference of {difference}, and send me corrected bills."
  } else if correction > 0 {
    "That is {difference} more than I was charged. Please send me corrected bills."
  } else {
    total = if statement.adds_up() {
      "The total"
    } else {
      "The total for the bills that I could check"
    }

    "{total} is unchanged, but please add these readings to my account."
  }

  [
    "You charged {money(statement.charged(), account)}",
    "for {quantity(statement.billed_units(), account)}.",
    "With the use put in the months when it happened, the total is",
    "{money(statement.fair(), account)} for {quantity(statement.paid_units(), account)}.",
    ask,
  ].join(" ")
}

const method = "I spread the use between each two readings evenly over the days between them, "
  + "and priced each day at the rate in force on that day, with each bill's own tiers."

fn months(statement: Statement, account: Account) -> Grid {
  unit = account.unit.symbol
  Grid {
    headings: ["Period", "Billed {unit}", "Used {unit}", "Charged", "Fair charge", "Correction"],
    rows: statement.lines.map(line => {
      figures(period(line.bill.from, line.bill.to), Statement.of_one(line), account)
    }),
    totals: figures("Total", statement, account),
  }
}

fn figures(label: Str, statement: Statement, account: Account) -> List<Text> {
  [
    label,
    locale.number(statement.billed_units()),
    locale.number(statement.units()),
    money(statement.charged(), account),
    money(statement.fair(), account),
    change(statement.correction(), account),
  ]
}

fn left_as_sent(statement: Statement, coverage: Coverage, bills: Bills) -> List<Text> {
  var notes = List<Text>()
  for reason, unchecked in coverage.unchecked {
    names = unchecked.map(bill => name_of(bill, bills))
    notes.push(
      "I could not check {locale.list(names)}, and have left your charges as they are.{reason}"
    )
  }

  if statement.paid_units() != statement.units() {
    notes.push(
      "For the charges that I left, the total counts the use that you billed, and not the Used column."
    )
  }

  notes
}

// A sentence to add, with its leading space. It's empty unless the bill's run is incomplete.
fn reason_for_leaving(line: Line) -> Text {
  run = line.run else return ""
  if not run.is_incomplete() { return "" }
  " An actual bill and the estimates before it can only be corrected together, but "
    + "{what_is_missing(run, "I have no rate for some of the days")}."
}

fn caveats(lines: [Line], bills: Bills) -> List<Text> {
  var notes = List<Text>()
  for line in lines {
    if not line.is_repriced() or line.measured_days == line.bill.days() { continue }
    covered = "{line.measured_days} of the {line.bill.days()} days in {name_of(line.bill, bills)}"
    rest = if line.period.is_from_actual_read {
      "The rest share the use that your actual read leaves unaccounted for."
    } else if line.bill.units < 0 {
      "For the rest I counted no use, since that bill's figure is below zero."
    } else {
      "For the rest I kept that bill's daily average."
    }

    notes.push("The readings cover {covered}. {rest}")
  }

  notes
}

fn gone_without(reads: [MissingRead], account: Account) -> List<Text> {
  first = reads.first() else return []
  [
    "I have no reading that I trust for {locale.list(reads.map(read => date(read.day)))}. "
      + "Up to your last actual read, this total is for {quantity(first.paid, account)}, "
      + "and your bills come to {quantity(first.billed, account)}.",
  ]
}

fn left_out(all: [Reading]) -> List<Text> {
  dates =
    all.filter(reading => not reading.is_trusted).map(it => it.day).sorted().map(day => date(day))
  if dates.is_empty() { return [] }
  ["I left out {dates.size.with_noun("reading", "readings")} that I doubt ({dates.join("; ")})."]
}

fn readings(logbook: Logbook) -> Grid {
  marks = trusted_marks(logbook.all)
  events = counted_events(marks)
  Grid {
    headings: ["Date", "Reading", "Read by", "Remarks"],
    rows: List.filled_by(marks.size, i => {
      reading = logbook.get(marks[i].id) else panic("a mark has a reading")
      reader = if reading.reader == :utility { "Utility" } else { "Customer" }
      [date(reading.day), locale.number(reading.dial), reader, remarks(reading, events[i])]
    }),
  }
}

// The owner's own notes are private, so they stay out of the letter.
fn remarks(reading: Reading, event: Event) -> Text {
  var said = List<Text>()
  if reading.is_printed() { said.push(printed_on_the_bill) }
  if event == :rollover { said.push("The dial rolled over") }
  if event == :new_meter { said.push("New meter") }
  if reading.first_written is some(written) { said.push("First noted as {locale.number(written)}") }
  said.join(". ")
}

// For an e-mail or a web form, where columns wouldn't line up.
pub fn Letter.plain_text(self) -> Text {
  heading = [@sender.join("\n"), @date, @recipient, @subject, "Dear Billing Department,"]
  body = @opening + [@months.plain_text()] + @notes
  (heading + body + ["Sincerely,\n{@signature}", "Meter readings\n{@readings.plain_text()}"]).join(
    "\n\n"
  )
}

fn Grid.plain_text(self) -> Text {
  var lines = @rows.map(row => @plain_row(row))
  if @totals is some(totals) { lines.push(@plain_row(totals)) }
  lines.join("\n")
}

fn Grid.plain_row(self, cells: [Text]) -> Text {
  var parts = List<Text>()
  for i, cell in cells {
    if i > 0 and not cell.is_empty() { parts.push("{@headings[i]} {cell}") }
  }

  "{cells[0]}: {parts.join(" | ")}"
}
