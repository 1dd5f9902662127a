// Readings that make the use far higher than it is on the other days.
import test_tabs
import ./browsing {
  add_reading, catch_up, cells, gate_bills, headline, open_pasted, paste_readings, question, used,
}

with test_tabs

test "a misread after months of estimates is asked about, and the offer mends the total" {
  tab = open_pasted(gate_bills)
  add_reading(tab, "2026-05-31", each("45200", "425004"))
  expect question(tab) == "A misread digit?"
  tab.click("Change it to 42,500")
  expect question(tab) == "Your readings agree" and used(tab) == "300 300 300 300 300"
  expect headline(tab) == "You were undercharged $60.00"
}

test "once the catch-up comes, the misread is blamed, and not the bill's read" {
  tab = open_pasted(gate_bills + catch_up)
  add_reading(tab, "2026-05-31", each("45200", "425004"))
  expect question(tab) == "A misread digit?" and tab.is_visible("Change it to 42,500")
  expect headline(tab) == "You were probably overcharged $240.00"
}

test "a reading that no slip explains is asked about until it's answered, and holds no letter" {
  (dial, owed) = each(("67,777", "$12,698.50"), ("44,301", "$960.50"))
  tab = open_pasted(gate_bills)
  add_reading(tab, "2026-05-31", dial)
  expect question(tab) == "A reading that doesn't fit"
    and cells(tab, "readings", 2)[0] == "{dial} Check"
  tab.click("Letter")
  expect tab.is_visible("Copy as text")
  tab.click("It's right as it is")
  tab.reload()
  expect question(tab) == "Your readings agree" and headline(tab) == "You were undercharged {owed}"
}

test "a reading with its tenths loses its last digit, even if the bills are all there is to go by" {
  tab = open_pasted(gate_bills[2..])
  add_reading(tab, "2026-06-05", "425504")
  tab.click("Change it to 42,550")
  expect question(tab) == "Your readings agree" and used(tab) == "300 300 300"
  expect headline(tab) == "You were undercharged $60.00"
}

test "an answer that was saved before stretches were still stands" {
  tab = open_pasted(gate_bills)
  add_reading(tab, "2026-05-31", "67777")
  tab.click("It's right as it is")
  (older, rest) = (tab.stored(:local, "household") else panic("it's saved")).cut_text(`,"answers":`)
  expect rest is not none
  tab.store(:local, "household", "{older}\}")
  tab.reload()
  expect question(tab) == "Your readings agree"
  expect headline(tab) == "You were undercharged $12,698.50"
}

test "a double click answers for only one stretch, even if the next is about the same reading" {
  tab = open_pasted(["2025-01-01, 2026-01-01, 1000 A, 1365 A, 365, 62.50"])
  paste_readings(tab, ["2026-01-02 1366", "2026-01-09 1394", "2026-01-16 1422", "2026-01-17 1423"])
  expect tab.is_visible("2 readings to check")
  tab.double_click("It's right as it is")
  expect tab.is_visible("1 reading to check")
}
