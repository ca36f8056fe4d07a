// Docking never erases a season that's under way without saying so.
import test_tabs { BrowserTab, css }
import ./helpers { dock, pass_days }

with test_tabs

fn warnings(tab: BrowserTab) -> List<Text> { tab.texts(css(".welcome .warning")) }

test "the dialog names the game that docking erases, and docking still takes one press" {
  set_time_limit(120s)
  tab = dock("7")
  pass_days(tab, 9)
  tab.click("New game")
  expect warnings(tab) == ["Docking erases your game in port 7, on day 10."]
  tab.type("Port number", "42")
  expect warnings(tab) == ["Docking erases your game in port 7, on day 10."]

  tab.click("Dock with shells")
  expect tab.is_visible("Port 42") and tab.is_visible("Day 1 of 20")
}
