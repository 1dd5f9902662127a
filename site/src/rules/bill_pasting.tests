import messages
import ./bills { Read }
import ./days { date_of, on }

with Intl = messages.English {}

fn parsed(text: Str, is_month_first: Bool = true) -> List<Bill> {
  with_pasted(Bills(), parse_bills(text, is_month_first, on("2027-01-01"))).all
}

fn refusal(text: Str) -> Text {
  _ = parsed(text) catch e { return e.message }
  ""
}

const january = Bill {
  from: on("2026-01-01"),
  to: on("2026-01-31"),
  units: 350,
  charged: 1055,
  is_estimated: true,
  opening: Read { dial: 1000, is_estimated: false },
  closing_dial: 1350,
}

const cells: List<Text> = ["2026-01-01", "2026-01-31", "1000 A", "1350 E", "350", "1055.00"]

fn with_cell(at: Int, cell: Str) -> Text {
  var changed = copy cells
  changed[at] = cell
  changed.join("\t")
}

test "a bill can be written in several ways" {
  expect parsed(
    each(
      "Start,End,Opening,Closing,Use,Amount\r\n\r\n2026-01-01,2026-01-31,1000a,1350e,,$1055\r\n",
      "1/1/26\t1/31/2026\t1,000 A\t 1,350 E \t350\t£1,055.00",
      `"2026/1/1", "2026/1/31", "01000 A", "01350 E", "", "1055.0 €"`,
    )
  ) == [january]
  expect parsed(with_cell(1, "31.1.2026"), is_month_first: false) == [january]
}

test "a credit keeps its minus, on either side of the currency sign" {
  expect parsed(with_cell(5, each("-7.25", "-$7.25", "$-7.25", "−CA$7.25")))[0].charged == -7.25
  expect parsed(with_cell(4, "-1,050"))[0].units == -1050
}

test "a cell that could be misunderstood refuses the list, and its line is named" {
  (at, cell) = each(
    (0, ""),
    (0, "2026-02-30"),
    (0, "2026-01-31"),
    (1, "2027-01-02"),
    (2, "1000"),
    (2, "A"),
    (2, "-5 A"),
    (2, "10,00 A"),
    (2, "1.000 A"),
    (3, ""),
    (3, "1350"),
    (3, "1350 é"),
    (3, "1 350 E"),
    (3, "123456789 E"),
    (4, "3.5"),
    (4, "3,50"),
    (4, "123456789"),
    (5, ""),
    (5, "$"),
    (5, "55,00"),
    (5, "1.050"),
    (5, "5$5"),
    (5, "$$5"),
    (5, "--5"),
    (5, "10000000.01"),
    (5, "55\t7"),
  )
  expect refusal("Headings\n\n{with_cell(at, cell)}").starts_with("Line 3: ")
}

test "a repeated line is skipped, and one that differs in any part overlaps" {
  first = cells.join(",")
  expect parsed("{first}\n{with_cell(4, "")}") == [january]
  (at, cell) = each(
    (0, "2026-01-02"),
    (1, "2026-01-30"),
    (2, ""),
    (2, "1000 E"),
    (2, "1001 A"),
    (3, "E"),
    (3, "1350 A"),
    (4, "351"),
    (5, "1055.01"),
  )
  expect refusal("{first}\n{with_cell(at, cell)}")
    == "Line 2: That overlaps the bill for Jan 1 – Jan 31, 2026."
}

test "whatever is written reads back" (drawn: Bill) {
  bill = Bill { ..drawn, opening: if drawn.opening?.dial is none { none } else { drawn.opening } }
  separator = each("\t", ", ")
  row = [
    "{date_of(bill.from)}",
    "{date_of(bill.to)}",
    bill.opening.map(read => written(read)) else "",
    written(bill.closing()),
    bill.units.with_commas(),
    "${bill.charged}",
  ]
  line =
    row.map(cell => if separator == "\t" { cell } else { cell.replace(",", "") }).join(separator)
  expect parse_bills(line, true, bill.to) == [PastedBill { index: 0, bill }]
}

fn written(read: Read) -> Text {
  "{read.dial?.with_commas() else ""} {if read.is_estimated { "E" } else { "A" }}"
}

test "no text makes it panic" (text: Text) {
  _ = refusal(text)
  _ = refusal(with_cell(each(0..6), text))
}
