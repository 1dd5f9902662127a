// Readings that make the use far higher than it is on the other days.
import test_tabs
import ./browsing {
  add_reading, catch_up, cells, gate_bills, headline, open_pasted, question, used,
}

with test_tabs

test "a misread after months of estimates is asked about, and the offer mends the total" {
  tab = open_pasted(gate_bills)
  add_reading(tab, "2026-05-31", each("45200", "425004"))
  expect question(tab) == "A misread digit?"
  tab.click("Change it to 42,500")
  expect question(tab) == "Your readings agree" and used(tab) == "300 300 300 300 300"
  expect headline(tab) == "You were undercharged $60.00"
}

test "once the catch-up comes, the misread is blamed, and not the bill's read" {
  tab = open_pasted(gate_bills + catch_up)
  add_reading(tab, "2026-05-31", each("45200", "425004"))
  expect question(tab) == "A misread digit?" and tab.is_visible("Change it to 42,500")
  expect headline(tab) == "You were probably overcharged $240.00"
}

test "a reading that no slip explains is asked about until it's answered, and holds no letter" {
  (dial, owed) = each(("67,777", "$12,698.50"), ("44,301", "$960.50"))
  tab = open_pasted(gate_bills)
  add_reading(tab, "2026-05-31", dial)
  expect question(tab) == "A reading that doesn't fit"
    and cells(tab, "readings", 2)[0] == "{dial} Check"
  tab.click("Letter")
  expect tab.is_visible("Copy as text")
  tab.click("It's right as it is")
  tab.reload()
  expect question(tab) == "Your readings agree" and headline(tab) == "You were undercharged {owed}"
}

test "a reading with its tenths loses its last digit, even if the bills are all there is to go by" {
  tab = open_pasted(gate_bills[2..])
  add_reading(tab, "2026-06-05", "425504")
  tab.click("Change it to 42,550")
  expect question(tab) == "Your readings agree" and used(tab) == "300 300 300"
  expect headline(tab) == "You were undercharged $60.00"
}
