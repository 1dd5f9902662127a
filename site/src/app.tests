// The example's figures were worked out apart from this program, with exact fractions.
import test_tabs { BrowserTab, css, open_tab }
import ./browsing { cells, headline, percent, totals }

with test_tabs

test "the first visit shows the example's totals" {
  tab = open_tab("/")
  expect headline(tab) == "You were probably overcharged $331.91"
  expect totals(tab) == ["$1,530.72", "for 7,697 kWh", "$1,198.81", "for 7,429 kWh"]
  expect tab.is_visible("12 bills, Oct 6, 2025 – Oct 5, 2026")
}

test "each month has its use, its charges and its correction" {
  tab = open_tab("/")
  expect cells(tab, "months", 3).join(" ") == "562 405 430 390 405 420 390 405 2,675 520 540 555"
  expect cells(tab, "months", 4).join(" ") == "562 728 910 881 820 687 548 481 465 414 431 502"
  expect cells(tab, "months", 5)[7..9] == ["$64.23", "$724.56"]
  expect cells(tab, "months", 6)[7..9] == ["$73.33", "$79.07"]
  expect cells(tab, "months", 7).join(" ")
    == "$0.00 +$51.88 +$82.35 +$80.91 +$68.27 +$42.81 +$21.60 +$9.10 −$645.49 −$15.50 −$17.22 −$10.62"
}

test "the chart stacks each bill's use by tier, against a scale of 3,000" {
  tab = open_tab("/")
  expect tab.texts(css("#tiers .grid-lines span")) == ["0", "1,000", "2,000", "3,000"]
  expect tab.texts(css("#tiers .legend li")) == ["Billed", "Used", "Tier 1", "Tier 2", "Tier 3"]
  expect bar(tab, "June 2026", "billed") == [(1, 16.67), (2, 13.33), (3, 59.17)]
  expect bar(tab, "June 2026", "used") == [(1, 15.5)]
  expect bar(tab, "December 2025", "used") == [(1, 16.67), (2, 13.33), (3, 0.33)]
}

// Each layer's tier and height, from the bottom up.
fn bar(tab: BrowserTab, month: Str, side: Str) -> List<(Int, F64)> {
  layers = ".pair[aria-label^='{month}'] .{side} i"
  List.filled_by(tab.count(css(layers)), i => {
    layer = css("{layers}:nth-child({i + 1})")
    tier = tab.attribute(layer, "data-tier")?.to_int() else panic("a layer has a tier")
    (tier, percent(tab, layer, "height"))
  })
}

test "a month's sums show both sides of a change of rate" {
  tab = open_tab("/")
  tab.click("May 2026: billed 405 kWh, used 481 kWh")
  expect tab.texts(css(".as-used h4")) == ["May 5 – Jun 1, 2026", "Jun 1 – Jun 4, 2026"]
  expect tab.texts(css(".as-used .item")) == [
    "434 kWh at $0.112 $48.61",
    "Fixed charge $13.05",
    "Tax $3.70",
    "47 kWh at $0.126 $5.92",
    "Fixed charge $1.60",
    "Tax $0.45",
    "Fair charge $73.33",
  ]
  expect tab.is_visible("Correction +$9.10")
  tab.press("escape")
  tab.click("June 2026")
  expect tab.texts(css(".as-billed .item")) == [
    "500 kWh at $0.126 $63.00",
    "400 kWh at $0.189 $75.60",
    "1,775 kWh at $0.298 $528.95",
    "Fixed charge $16.00",
    "Tax $41.01",
    "Charged $724.56",
  ]
}
