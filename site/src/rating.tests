// Entering the utility's rates.
import test_tabs { BrowserTab, css }
import ./browsing { cells, headline, open_checked_example, problem, totals }

with test_tabs

fn open_rates() -> BrowserTab {
  tab = open_checked_example()
  tab.click("Rates")
  tab
}

test "each rate shows its dates, its tiers and its other charges" {
  tab = open_rates()
  expect tab.texts(css(".rate hgroup"))
    == ["From Jul 1, 2025 through May 31, 2026", "From Jun 1, 2026 and still in force"]
  expect tab.texts(css(".stairs li"))[..3]
    == ["$0.112 First 500 kWh", "$0.168 Next 400 kWh", "$0.265 The rest"]
  expect tab.texts(css(".terms"))[0]
    == "Tiers and a fixed charge of $14.50 for each bill, plus 6% tax."
}

// September's 502 kWh cost 100 × $0.10 + 402 × $0.20 + $16.00, plus 6%.
test "a new rate starts as a copy of the latest, and reprices only its own days" {
  tab = open_rates()
  tab.click("Add a rate")
  tab.type("In force from", "2026-09-04")
  tab.click("Remove tier 1")
  expect tab.value("Use in tier 1") == "400"
  tab.type("Use in tier 1", "100")
  tab.type("Price of tier 1", "0.10")
  tab.type("Price of tier 2", "0.20")
  tab.click("Save")
  tab.click("Fair total")
  expect cells(tab, "months", 6)[10..] == ["$74.53", "$112.78"]
}

test "a rate needs a day of its own, and every tier filled in" {
  tab = open_rates()
  tab.click("Edit the rate from Jun 1, 2026")
  tab.type("In force from", "2025-07-01")
  tab.click("Save")
  expect problem(tab) == "Another rate already starts on Jul 1, 2025."
  tab.click("Add a tier")
  tab.click("Save")
  expect problem(tab) == "Enter how much use tier 3 covers."
  tab.type("Use in tier 3", "100")
  tab.click("Save")
  expect problem(tab) == "Enter the price of tier 4."
  tab.click("Cancel")
  expect tab.count(css(".rate")) == 2 and headline(tab) == "You were overcharged $331.91"
}

test "a tax that can't be read isn't saved as no tax" {
  tab = open_rates()
  tab.click("Edit the rate from Jun 1, 2026")
  tab.type("Tax (%)", "six")
  tab.click("Save")
  expect tab.count(css("dialog")) == 1 and headline(tab) == "You were overcharged $331.91"
}

test "bills from before the first rate are left as they were billed" {
  tab = open_rates()
  tab.click("Edit the rate from Jul 1, 2025")
  tab.click("Delete")
  tab.click("Fair total")
  expect cells(tab, "months", 2)[7..9]
    == ["Left as billed: no rate", "Left as billed: no rate for earlier days"]
}

test "the units change the labels, and not the numbers" {
  tab = open_rates()
  tab.type("The meter counts", "Therms")
  tab.type("The bills are in", "Euros")
  expect totals(tab) == ["€1,530.72", "for 7,697 therms", "€1,198.81", "for 7,429 therms"]
}

// September's 31 days get 517 kWh in the first tier, and a fixed charge of $16.53.
test "tiers and a fixed charge that are for 30 days grow with a longer bill" {
  tab = open_rates()
  tab.click("Edit the rate from Jun 1, 2026")
  tab.type("The tiers and the fixed charge are for", "30 days, so a longer bill gets more")
  tab.click("Save")
  expect tab.texts(css(".terms"))[1].contains("for each 30 days")
  tab.click("Fair total")
  expect cells(tab, "months", 6)[11] == "$84.57"
}

test "every rate's prices are drawn to one scale" {
  heights = open_rates().bounding_boxes(css(".stairs i")).map(box => box.height)
  expect heights.map(height => (298.0 * height / heights[5]).round())
    == [112.0, 168.0, 265.0, 126.0, 189.0, 298.0]
}
