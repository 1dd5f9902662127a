// Answering the page's questions about readings, and taking an answer back.
import test_tabs { css, open_tab }
import ./browsing { headline, open_checked_example, question }

with test_tabs

test "the example asks about a misread, a rollover and a new meter" {
  tab = open_tab("/")
  expect tab.is_visible("3 readings to check") and question(tab) == "A misread digit?"
  expect tab.texts(css(".register")) == ["9 7 8 4 2", "9 8 7 4 2"]
  expect tab.texts(css(".register .lit")) == ["7", "8", "8", "7"]
  tab.click("Change it to 98,742")
  expect tab.texts(css(".register")) == ["9 9 5 6 1", "0 0 4 1 8"]
  expect tab.has_text(css("#questions"), "If it passed 99,999 and began again, you used 857 kWh.")
  tab.click("Yes, it rolled over")
  expect tab.texts(css(".register")) == ["3 2 9 6", "0 0 0 0"]
  expect headline(tab) == "You were probably overcharged $331.91"
  tab.click("Yes, it's a new meter")
  expect headline(tab) == "You were overcharged $331.91"
  expect tab.texts(css(".tally li"))
    == ["Trusted readings 15", "Misreads corrected 1", "Rollovers 1", "New meters 1"]
}

test "setting the misread aside gives another total, and it can be undone and redone" {
  tab = open_tab("/")
  expect tab.is_disabled("Undo")
  tab.click("Set it aside")
  expect headline(tab) == "You were probably overcharged $332.93"
  tab.click("Undo")
  expect question(tab) == "A misread digit?" and tab.is_disabled("Undo")
  tab.click("Redo")
  expect question(tab) == "Did the dial roll over?" and tab.is_disabled("Redo")
}

test "a double click answers only one question" {
  tab = open_tab("/")
  tab.double_click("Set it aside")
  expect question(tab) == "Did the dial roll over?"
}

test "answers outlast a reload" {
  tab = open_checked_example()
  tab.reload()
  expect question(tab) == "Your readings agree"
}

test "two tabs share their answers, and Undo in one can't erase the other's" {
  (first, second) = (open_tab("/"), open_tab("/"))
  first.click("Change it to 98,742")
  second.click("Yes, it rolled over")
  expect question(first) == "Was the meter replaced?" and first.is_disabled("Undo")
  second.click("Undo")
  expect question(first) == "Did the dial roll over?"
}
