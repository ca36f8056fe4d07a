import test_tabs { BrowserTab, open_tab }

// Opens the page, and starts a game with shells.
pub fn dock(port_number: Str = "1") -> BrowserTab {
  tab = open_tab("/")
  tab.set_frame_rate(4)
  tab.type("Port number", port_number)
  tab.click("Dock with shells")
  tab
}

pub fn pass_days(tab: BrowserTab, days: Int) {
  for _ in 0..days {
    tab.click("End the day")
    if tab.is_visible("Skip") { tab.click("Skip") }
  }
}
