// The example's figures were worked out apart from this program, with exact fractions.
import test_tabs { open_tab }
import ./browsing { cells, headline, totals }

with test_tabs

test "the first visit shows the example's totals" {
  tab = open_tab("/")
  expect headline(tab) == "You were probably overcharged $331.91"
  expect totals(tab) == ["$1,530.72", "for 7,697 kWh", "$1,198.81", "for 7,429 kWh"]
  expect tab.is_visible("12 bills, Oct 6, 2025 – Oct 5, 2026")
}

test "each month has its use, its charges and its correction" {
  tab = open_tab("/")
  expect cells(tab, "months", 3).join(" ") == "562 405 430 390 405 420 390 405 2,675 520 540 555"
  expect cells(tab, "months", 4).join(" ") == "562 728 910 881 820 687 548 481 465 414 431 502"
  expect cells(tab, "months", 5)[7..9] == ["$64.23", "$724.56"]
  expect cells(tab, "months", 6)[7..9] == ["$73.33", "$79.07"]
  expect cells(tab, "months", 7).join(" ")
    == "$0.00 +$51.88 +$82.35 +$80.91 +$68.27 +$42.81 +$21.60 +$9.10 −$645.49 −$15.50 −$17.22 −$10.62"
}
