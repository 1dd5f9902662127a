// The utility's estimates, when they're entered as if they were readings.
import test_tabs { css }
import ./browsing {
  add_reading, catch_up, cells, credit_asked, gate_bills, loose_ends, open_pasted, paste_readings,
  problem, used,
}

with test_tabs

const bare_bills: List<Text> = [
  "2026-01-31, 2026-03-02, , E, 100, 10.00",
  "2026-03-02, 2026-04-01, , E, 100, 10.00",
  "2026-04-01, 2026-05-01, , A, 650, 205.00",
]

test "a pasted estimate refuses the whole list, names its line and keeps the text" {
  second = each("2026-03-02, 1450 E", "2026-03-02, 1450, Estimated", "2026-03-02 1450 (est.)")
  lines: List<Text> = ["2026-01-31, 1350", second, "2026-04-01, 1550 E", "2026-05-01, 2200 A"]
  tab = open_pasted(bare_bills)
  paste_readings(tab, lines)
  expect problem(tab).starts_with("Line 2: ") and problem(tab).contains("estimates aren't readings")
  expect tab.value(css("textarea")) == lines.join("\n") and cells(tab, "readings", 2) == []
}

test "a note that only has those letters in it is accepted" {
  tab = open_pasted(bare_bills)
  paste_readings(tab, ["2026-01-31, 1350", "2026-03-02, 1650, west dock", "2026-05-01, 2200 A"])
  expect used(tab) == "300 275 275" and credit_asked(tab) == "$140.00"
}

test "an entry that's a bill's estimate has a loose end, and counts until it's set aside there" {
  tab = open_pasted(gate_bills + catch_up)
  add_reading(tab, "2026-04-01", "41700")
  expect credit_asked(tab) == "$160.00"
  expect loose_ends(tab) == [
    "41,700 on Apr 1, 2026 is a bill's estimate, and estimates aren't readings. "
      + "It counts until you set it aside.",
  ]

  tab.click(css("#loose-ends button", text: "Set it aside"))
  expect loose_ends(tab) == [] and used(tab) == "300 300 300 300 300 300"
  expect credit_asked(tab) == "$240.00"
  tab.click("Undo")
  expect credit_asked(tab) == "$160.00"
}

test "a double click sets only one estimate aside" {
  tab = open_pasted(gate_bills + catch_up)
  paste_readings(tab, ["2026-04-01 41700", "2026-05-01 41800"])
  expect loose_ends(tab).size == 2
  tab.double_click(css("#loose-ends li:first-child button"))
  expect loose_ends(tab).size == 1
}
