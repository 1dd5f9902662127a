// What the page tests share.
import test_tabs { BrowserTab, css }

pub fn headline(tab: BrowserTab) -> Text { tab.texts(css(".verdict h2")).join("") }

pub fn totals(tab: BrowserTab) -> List<Text> { tab.texts(css(".verdict dd")) }

// One column of a table, counting from 1.
pub fn cells(tab: BrowserTab, table: Str, column: Int) -> List<Text> {
  tab.texts(css("#{table} tbody tr > :nth-child({column})"))
}
