// Steps that the page tests share.
import test_tabs { BrowserTab, open_tab }

pub fn go_to_device(tab: BrowserTab, name: Str) {
  tab.visit("/devices")
  tab.click(name)
}

pub fn open_device(name: Str) -> BrowserTab {
  tab = open_tab("/devices")
  tab.click(name)
  tab
}
