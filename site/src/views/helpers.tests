// Things that the page's tests often do.
import test_tabs { BrowserTab }

pub fn enter(tab: BrowserTab, field: Str, number: Int) {
  tab.type(field, "{number}")
  tab.press("enter")
}
