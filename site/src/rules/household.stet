// Everything that the owner enters. It's saved as one value, so Undo and backups cover all of it.
import json { Json }
import ./bills { Bill, Bills }
import ./days { Day }
import ./logbook { Logbook }
import ./rates { Rate, Rates }
import ./readings { Reading }

pub table Unit | symbol: Str | label: Str {
  kwh          | "kWh"       | "Kilowatt-hours (kWh)"
  therms       | "therms"    | "Therms"
  ccf          | "CCF"       | "Hundreds of cubic feet (CCF)"
  cubic_meters | "m³"        | "Cubic meters (m³)"
  gallons      | "gal"       | "Gallons"
}

pub table Currency | code: Str | label: Str {
  usd              | "USD"     | "US dollars"
  cad              | "CAD"     | "Canadian dollars"
  aud              | "AUD"     | "Australian dollars"
  eur              | "EUR"     | "Euros"
  gbp              | "GBP"     | "Pounds sterling"
}

pub data Account {
  name: Text = "",
  address: Text = "",
  utility: Text = "",
  number: Text = "",
  unit: Unit = :kwh,
  currency: Currency = :usd,
}

pub data Household {
  account: Account,
  readings: Logbook,
  bills: Bills,
  rates: Rates,
  is_example: Bool = false,
  // The days whose read from the utility the owner has chosen to go on without.
  skipped_reads: List<Day> = [],
}

pub Household is Json { is_saved = true }

pub fn Household.empty() -> Household {
  Household { account: Account {}, readings: Logbook(), bills: Bills(), rates: Rates() }
}

pub fn Household.skip_read(edit self, day: Day) {
  // That day alone is skipped, and no reading, bill or rate changes, so no figure can.
  claim identical(self, Household { ..old self, skipped_reads: @skipped_reads })
  claim every it: Day {
    @skipped_reads.has(it) == (it == day or (old @skipped_reads).has(it))
  }

  if not @skipped_reads.has(day) { @skipped_reads.push(day) }
}

// A record as it was when a form opened it.
pub type Opened = reading(Reading) | bill(Bill) | rate(Rate)

// Whether something else now has that record's id or first day, and would be lost in its place. A
// reading's trust doesn't count, since no form changes it.
pub fn Household.has_superseded(self, opened: Opened) -> Bool {
  match opened {
    :reading(was) => @readings.all.any(it => {
      it.id == was.id
        and it != Reading { ..was, is_trusted: it.is_trusted, is_confirmed: it.is_confirmed }
    })
    :bill(was) => @bills.all.any(it => it.from == was.from and it != was)
    :rate(was) => @rates.all.any(it => it.from == was.from and it != was)
  }
}
