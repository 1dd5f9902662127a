// Reads a list of bills that's pasted from a spreadsheet or a note, one to a line.
import time
import ./bill_entry { BillEntry, Kind, overlap_mistake }
import ./bills { Bill, BilledUnits, Bills }
import ./days { Day }
import ./entries { mistake }
import ./money { Amount, Money }
import ./pasting { is_blank_or_headings, on_line, parse_date }
import ./readings { Dial }

// `index` is its line's, counting from 0.
pub data PastedBill { index: Int, bill: Bill }

// One bad line refuses them all, so that none is lost unnoticed.
pub fn parse_bills(text: Str, is_month_first: Bool, today: Day) -> List<PastedBill> {
  var pasted = List<PastedBill>()
  for index, line in text.lines() {
    if is_blank_or_headings(index, line) { continue }
    bill = (parse_line(line, is_month_first).to_bill(today)) catch e { fail on_line(index, e) }
    pasted.push(PastedBill { index, bill })
  }

  pasted
}

// Skips any that's the same in every part as one that's there already.
pub fn with_pasted(bills: Bills, pasted: [PastedBill]) -> Bills {
  claim if succeeds {
    every bill: Bill {
      result.all.has(bill) == (bills.all.has(bill) or any it in pasted { it.bill == bill })
    }
  }

  var all = copy bills
  for each in pasted {
    if all.all.has(each.bill) { continue }
    all.add(each.bill) catch e { fail on_line(each.index, overlap_mistake(e)) }
  }

  all
}

fn parse_line(line: Str, is_month_first: Bool) -> BillEntry {
  cells = line.split(if line.has('\t') { '\t' } else { ',' }).list().map(cell => unquoted(cell))
  [start, end, first, last, use, amount] = cells else fail mistake(
    "It needs six columns, and has {cells.size}. Thousands commas only work between tabs."
  )

  opening = parse_read(first)
  if not first.is_empty() and opening?.0 is none {
    fail mistake(
      "Write the opening read as a number and A or E, such as 1350 A, or leave it empty."
    )
  }

  (closing, kind) = parse_read(last)
    else fail mistake("Write the closing read as a number and A or E, or as that letter alone.")
  units = parse_units(use)
  if not use.is_empty() and units is none {
    fail mistake("Write the use as a whole number of up to eight digits, or leave it empty.")
  }

  BillEntry {
    start: date_in(start, "start", is_month_first),
    end: date_in(end, "end", is_month_first),
    opening: opening?.0,
    opening_kind: opening?.1,
    closing,
    kind,
    units,
    charged: parse_amount(amount) else fail mistake("End with the amount, such as 55.00."),
  }
}

fn unquoted(cell: Str) -> Text {
  (cell.trim().strip_prefix("\"")?.strip_suffix("\"") else cell).trim()
}

fn date_in(cell: Str, which: Str, is_month_first: Bool) -> time.Date {
  parse_date(cell, is_month_first) else fail mistake("Write the {which} date like 2026-03-09.")
}

// The number is none if there's only the letter.
fn parse_read(cell: Str) -> (Dial?, Kind)? {
  kind = match try cell.bytes.last() {
    'A' | 'a' => Kind.actual
    'E' | 'e' => Kind.estimated
    else => return none
  }

  number = cell[..cell.size - 1].trim()
  if number.is_empty() { return (none, kind) }
  (try Dial.of(try parse_whole(number)), kind)
}

fn parse_units(cell: Str) -> BilledUnits? {
  (is_negative, number) = without_minus(cell)
  size = try parse_whole(number)
  BilledUnits.of(if is_negative { -size } else { size })
}

// A credit's minus may be on either side of the currency sign.
fn parse_amount(cell: Str) -> Amount? {
  (is_negative, number) = without_minus(without_currency(cell))
  (whole, cents) = number.cut('.')
  if cents is some(places) and (places.size > 2 or places.parse_digits(10) is none) { return none }
  size = try Money.read("{try parse_whole(whole)}.{cents else "0"}")
  Amount.of(if is_negative { -size } else { size })
}

const currency_signs: List<Text> = ["US$", "CA$", "A$", "$", "€", "£"]

fn without_currency(cell: Str) -> Text {
  for sign in currency_signs {
    (before, some(after)) = cell.cut_text(sign) else continue
    if after.is_empty() or without_minus(before).1.is_empty() {
      return before.trim() + after.trim()
    }
  }

  cell
}

fn without_minus(cell: Str) -> (Bool, Str) {
  rest = cell.strip_prefix("-") else cell.strip_prefix("−") else return (false, cell)
  (true, rest)
}

// A comma that isn't between thousands could be a decimal mark, so it's refused.
fn parse_whole(number: Str) -> Int? {
  groups = number.split(',').list()
  is_grouped = 1 <= groups[0].size <= 3 and groups[1..].all(group => group.size == 3)
  if groups.size == 1 or is_grouped { number.replace(",", "").parse_digits(10) } else { none }
}
