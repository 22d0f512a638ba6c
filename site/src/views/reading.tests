// Helpers that read the page back. The figures that the page tests expect were worked out by a
// separate program, in exact fractions.
import test_tabs { BrowserTab, css }

// How many glasses the three tabs say have passed, have failed and are untested.
pub fn counts(tab: BrowserTab) -> Text { tab.texts(css(".ranking .count")).join(" ") }

pub fn open_list(tab: BrowserTab, list: Str) { tab.click(css("#lists [role=tab]", showing: list)) }

pub fn names(tab: BrowserTab) -> List<Text> { tab.texts(css(".glasses tbody strong")) }

pub fn row_of(tab: BrowserTab, name: Str) -> Text {
  tab.texts(css(".glasses tbody tr", showing: name)).join(" | ")
}

// Types into a field, and finishes the entry.
pub fn enter(tab: BrowserTab, field: Str, text: Str) {
  tab.type(field, text)
  tab.press("enter")
}
