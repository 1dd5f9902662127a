// The correction as a spreadsheet, with plain numbers that it can add up.
import csv
import ./days { date_of }
import ./household { Account }
import ./statement { Statement }
import ./wording { basis_of }

pub fn worksheet(statement: Statement, account: Account) -> Text {
  (unit, currency) = (account.unit.symbol, account.currency.code)
  var sheet = csv.Writer.for_people(',')
  sheet.write_row([
    "From", "To", "Estimated", "Billed {unit}", "Used {unit}", "Charged {currency}",
    "Fair charge {currency}", "Correction {currency}", "Worked out from",
  ])

  for line in statement.lines {
    bill = line.bill
    sheet.write_row([
      "{date_of(bill.from)}",
      "{date_of(bill.to)}",
      if bill.is_estimated { "yes" } else { "no" },
      "{bill.units}",
      "{line.units}",
      "{bill.charged}",
      "{line.fair()}",
      "{line.correction()}",
      basis_of(line),
    ])
  }

  sheet.take_text()
}
