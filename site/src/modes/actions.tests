// Things that a person does in several of the page tests.
import test_tabs { BrowserTab, css, open_tab, role }

pub fn open_mode(label: Str) -> BrowserTab {
  tab = open_tab("/")
  tab.click(role(:tab, label))
  tab
}

pub fn choose(tab: BrowserTab, procedure: Str) {
  tab.click("Procedure")
  tab.click(css("[role=option] span", text: procedure))
}
