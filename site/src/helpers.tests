// Steps that the page tests share.
import test_tabs { BrowserTab, css, open_tab }

pub const changed_elsewhere = "That has been changed in another tab. Look at it again first."

pub fn go_to_device(tab: BrowserTab, name: Str) {
  tab.visit("/devices")
  tab.click(name)
}

pub fn open_device(name: Str) -> BrowserTab {
  tab = open_tab("/devices")
  tab.click(name)
  tab
}

pub fn type_settings(tab: BrowserTab, ae_title: Str, host: Str, port: Str) {
  tab.type("AE title", ae_title)
  tab.type("Host", host)
  tab.type("Port", port)
}

// Whether a toast that's showing has these words.
pub fn is_announced(tab: BrowserTab, news: Str) -> Bool {
  tab.texts(css(".toast")).any(toast => toast.contains(news))
}

// Confirms each edit of the checklist that's showing, as it becomes ready.
pub fn confirm_all(tab: BrowserTab) {
  while tab.texts(css(".outcome button")).size > 0 { confirm_first(tab) }
}

pub fn confirm_first(tab: BrowserTab) {
  tab.click(
    css(
      "section:nth-child(1 of section:has(.outcome button)) li:nth-child(1 of :has(button)) button"
    )
  )
}
