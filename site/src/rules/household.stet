// Everything that the owner enters. It's saved as one value, so Undo and backups cover all of it.
import json { Json }
import ./bills { Bills }
import ./logbook { Logbook }
import ./rates { Rates }

pub table Unit | symbol: Str | label: Str {
  kwh          | "kWh"       | "Kilowatt-hours (kWh)"
  therms       | "therms"    | "Therms"
  ccf          | "CCF"       | "Hundreds of cubic feet (CCF)"
  cubic_meters | "m³"        | "Cubic meters (m³)"
  gallons      | "gal"       | "Gallons"
}

pub table Currency | code: Str | label: Str {
  usd              | "USD"     | "US dollars"
  cad              | "CAD"     | "Canadian dollars"
  aud              | "AUD"     | "Australian dollars"
  eur              | "EUR"     | "Euros"
  gbp              | "GBP"     | "Pounds sterling"
}

pub data Account {
  name: Text = "",
  address: Text = "",
  utility: Text = "",
  number: Text = "",
  unit: Unit = :kwh,
  currency: Currency = :usd,
}

pub data Household {
  account: Account,
  readings: Logbook,
  bills: Bills,
  rates: Rates,
  is_example: Bool = false,
}

pub Household is Json { is_saved = true }

pub fn Household.empty() -> Household {
  Household { account: Account {}, readings: Logbook(), bills: Bills(), rates: Rates() }
}
