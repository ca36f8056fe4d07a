// Docking never erases a season that's under way without saying so.
import json
import test_tabs { BrowserTab, css, open_tab, wait }
import ./helpers { dock, idle_contest, open_save, pass_days, resume }

with test_tabs

fn warnings(tab: BrowserTab) -> List<Text> { tab.texts(css(".welcome .warning")) }

test "the dialog names the game that docking erases, and docking still takes one press" {
  set_time_limit(120s)
  tab = dock("7")
  pass_days(tab, 9)
  tab.click("New game")
  expect warnings(tab) == ["Docking erases your game in port 7, on day 10."]
  tab.type("Port number", "42")
  expect warnings(tab) == ["Docking erases your game in port 7, on day 10."]

  tab.click("Dock with shells")
  expect tab.is_visible("Port 42") and tab.is_visible("Day 1 of 20")
}

// A tab that's asleep misses what another writes, before its dialog opens or while it's open.
type Arrival = loaded | heard | missed_before | missed_while_open

test "a season is erased only once the dialog has named it, however it came to be in the save" {
  set_time_limit(120s)
  (port_number, days) = each((1, 0), (42, 19))
  arrival = each(Arrival.loaded, :heard, :missed_before, :missed_while_open)
  save = json.encode(idle_contest(days, port_number: port_number))
  tab = if arrival == :loaded { open_save(save) } else { resume(idle_contest(each(3, 20))) }
  if arrival == :missed_before { tab.store(:local, "season", save, is_heard: false) }
  tab.click("New game")
  if arrival is :heard | :missed_while_open {
    tab.store(:local, "season", save, is_heard: arrival == :heard)
  }

  if arrival == :missed_while_open { tab.click("Dock with spores") }
  expect tab.stored(:local, "season") == save
  expect warnings(tab) == ["Docking erases your game in port {port_number}, on day {days + 1}."]

  wait(1s)
  tab.click("Dock with spores")
  expect tab.is_visible("Day 1 of 20") and tab.value("You're backing") == "spore"
}

test "the dialog gives the day that's on the screen, until the last market has closed" {
  tab = resume(idle_contest(19))
  tab.click("End the day")
  tab.click("New game")
  expect warnings(tab) == ["Docking erases your game in port 7, on day 20."]
  wait(20s)
  expect tab.is_visible("Dock with shells") and warnings(tab) == []
}

test "nothing is said to be erased on a first visit, at an ending, or if the save can't be read" {
  first = open_tab("/", browser: "new")
  expect first.is_visible("Dock with shells") and warnings(first) == []

  tab = resume(idle_contest(20))
  tab.click("Play again")
  expect tab.is_visible("Dock with shells") and warnings(tab) == []

  tab.store(:local, "season", "null")
  expect warnings(tab)
    == ["Your saved game couldn't be read. Docking starts a new one in its place."]
}

test "the warning is just above the cargoes, and on a small phone's screen with them" {
  (width, height) = each((320, 568), (360, 640))
  tab = resume(idle_contest(9))
  tab.resize(width, height)
  tab.click("New game")
  tab.focus("Dock with shells")
  wait(1s)
  (line, cargoes) = (tab.bounding_box(css(".welcome .warning")), tab.bounding_box(css(".cargoes")))
  expect line.y >= 0.0 and 0.0 <= cargoes.y - (line.y + line.height) <= 20.0
}
