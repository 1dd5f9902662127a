// A run is an actual bill together with the estimated bills since the previous actual one. Correcting
// it moves use between its days, which is only fair if every one of them can be charged for.
import ./bills { Bill }
import ./rates { Rates }

// Whether the bills at these two positions, and those between them, are a run.
pub spec fn is_run(bills: [Bill], first: Int, last: Int) -> Bool {
  0 <= first <= last < bills.size
    and (first == 0 or not bills[first - 1].is_estimated)
    and (every i in first..last { bills[i].is_estimated })
    and not bills[last].is_estimated
}

// A run's days start where the previous actual bill ended, or with the first bill if there's none.
pub spec fn first_day(bills: [Bill], first: Int) -> Int {
  require 0 <= first < bills.size

  if first == 0 { bills[0].from } else { bills[first - 1].to }
}

pub spec fn all_have_a_rate(rates: Rates, from: Int, to: Int) -> Bool {
  every day in from..to { any rate in rates.all { rate.from <= day } }
}

pub spec fn all_are_billed(bills: [Bill], from: Int, to: Int) -> Bool {
  every day in from..to { any bill in bills { bill.from <= day < bill.to } }
}
