// The page under rough use, on a phone, and with many years of records.
import json
import test_tabs { css, open_tab, role }
import ./browsing {
  headline, open_checked_example, open_empty, open_with, paste_bills, question, totals,
}
import ./rules/bills { Bill }
import ./rules/days { date_of, on }
import ./rules/helpers { tiered }
import ./rules/household { Household }
import ./rules/readings { Reading }

with test_tabs

test "clicking and typing at random breaks nothing" {
  set_time_limit(300s)
  tab = if each(true, false) { open_checked_example() } else { open_empty() }
  tab.click(role(:tab, each("Fair total", "Readings & bills", "Rates", "Letter")))
  tab.run_random_steps(30)
}

test "every screen fits a phone" {
  set_time_limit(120s)
  tab = open_checked_example()
  tab.resize(360, 740)
  for screen in ["Fair total", "Readings & bills", "Rates", "Letter"] {
    tab.click(role(:tab, screen))
    expect not tab.overflows_horizontally(css("html"))
  }
}

// Ten units a day cost $50 every 30 days. Each bill charged $10, for 100 units.
fn ten_years() -> Household {
  var household = Household.empty()
  start = on("2016-01-01")
  _ = household.rates.add(tiered("2016-01-01"))
  for week in 0..=520 {
    household.readings.add(Reading { id: 0, day: start + 7 * week, dial: 10_000 + 70 * week })
  }

  for month in 0..120 {
    from = start + 30 * month
    household.bills.add(Bill { from, to: from + 30, units: 100, charged: 10, is_estimated: true })
  }

  household
}

test "a long list of numbers that aren't readings at all doesn't hang the page" {
  set_time_limit(120s)
  var household = Household.empty()
  for i in 0..600 {
    household.readings.add(Reading {
      id: 0,
      day: on("2024-01-01") + i,
      dial: i * i * 7919 % 99_991,
    })
  }

  tab = open_tab("/")
  tab.store(:local, "household", json.encode(household))
  tab.reload()
  expect tab.has_text(css("#questions"), "readings to check")
}

test "ten years of weekly readings add up" {
  set_time_limit(120s)
  tab = open_tab("/")
  tab.store(:local, "household", json.encode(ten_years()))
  tab.reload()
  expect headline(tab) == "You were undercharged $4,800.00"
  expect totals(tab) == ["$1,200.00", "for 12,000 kWh", "$6,000.00", "for 36,000 kWh"]
  tab.click("Readings & bills")
  expect question(tab) == "Your readings agree" and tab.count(css(".dot")) == 521
}

// Every other bill guesses 100 kWh of 300, and the next one catches up.
test "ten years of bills can be pasted at once" {
  set_time_limit(120s)
  tab = open_with([], [], rate_from: "2016-01-01")
  lines = List.filled_by(60, pair => {
    (day, dial) = (on("2016-01-01") + 60 * pair, 600 * pair)
    [
      "{date_of(day)}, {date_of(day + 30)}, {dial} A, {dial + 100} E, , 10.00",
      "{date_of(day + 30)}, {date_of(day + 60)}, {dial + 100} E, {dial + 600} A, , 130.00",
    ]
  })

  paste_bills(tab, lines.flat_map(pair => pair).reversed())
  expect totals(tab) == ["$8,400.00", "for 36,000 kWh", "$3,600.00", "for 36,000 kWh"]
  expect question(tab) == "Your readings agree" and tab.count(css(".dot")) == 61
}
