// Things that the page's tests often do.
import test_tabs { BrowserTab, css }

pub fn enter(tab: BrowserTab, field: Str, number: Int) {
  tab.type(field, "{number}")
  tab.press("enter")
}

pub fn verdict(tab: BrowserTab) -> List<Text> { tab.texts(css(".verdict strong")) }
pub fn flights(tab: BrowserTab) -> List<Text> { tab.texts(css("#plan .dimension")) }
