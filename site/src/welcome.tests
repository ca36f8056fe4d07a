// The opening dialog. Docking never erases a season that's under way without saying so.
import json
import test_tabs { BrowserTab, css, open_tab, wait }
import ./helpers { Arrival, contest, deliver, dock, idle, pass_days, resume }

with test_tabs

test "a game can't start without a cargo and a real port" {
  tab = open_tab("/")
  tab.press("escape")
  tab.type("Port number", each("", "0", "10000", "moon"))
  expect tab.is_disabled("Dock with spores")
  tab.type("Port number", "42")
  tab.click("Dock with spores")
  expect tab.is_visible("Port 42") and not tab.is_visible("Dock with spores")
}

test "the choice of a rival starts as in the current game, or else alone" {
  tab = open_tab("/")
  expect tab.is_checked("Play alone") and not tab.is_checked("Play against a rival")
  tab.click("Play against a rival")
  tab.type("Port number", "7")
  tab.click("Dock with spores")
  expect tab.texts(css(".rival dd .named")) == ["humming stones", "3 humming stones", "2 spores"]

  // A choice that's called off is forgotten.
  tab.click("New game")
  tab.click("Play alone")
  tab.click("Keep my current game")
  tab.click("New game")
  expect tab.is_checked("Play against a rival") and not tab.is_checked("Play alone")

  tab.click("Play alone")
  tab.click("Dock with spores")
  expect tab.count(css(".rival")) == 0
  tab.click("New game")
  expect tab.is_checked("Play alone")
}

test "a new game can be called off, and stops the market if it isn't" {
  tab = dock()
  pass_days(tab, 2)
  tab.click("New game")
  tab.click("Keep my current game")
  expect tab.is_visible("Day 3 of 20")

  tab.click("End the day")
  tab.click("New game")
  tab.click("Dock with spores")
  expect not tab.is_visible("Skip")
  wait(10s)
  expect tab.is_visible("Day 1 of 20")
}

test "a new game stops the rival in the middle of its turn" {
  tab = resume(contest(7))
  tab.click("End the day")
  tab.click("New game")
  tab.click("Dock with spores")
  wait(10s)
  expect tab.is_visible("Day 1 of 20")
    and tab.is_visible("It takes its first turn when you end the day.")
}

fn warnings(tab: BrowserTab) -> List<Text> { tab.texts(css(".welcome .warning")) }

test "the dialog names the game that docking erases, and docking still takes one press" {
  set_time_limit(120s)
  tab = dock("7")
  pass_days(tab, 9)
  tab.click("New game")
  expect warnings(tab) == ["Docking erases your game in port 7, on day 10."]
  tab.type("Port number", "42")
  expect warnings(tab) == ["Docking erases your game in port 7, on day 10."]

  tab.click("Dock with shells")
  expect tab.is_visible("Port 42") and tab.is_visible("Day 1 of 20")
}

test "a season is erased only once the dialog has named it, however it came to be in the save" {
  set_time_limit(120s)
  (port_number, days) = each((1, 0), (42, 19))
  (arrival, is_dialog_open) =
    each<(Arrival, Bool)>((:loaded, false), (:heard, true), (:missed, false), (:missed, true))
  save = json.encode(idle(contest(port_number), days))
  tab = resume(idle(contest(7), each(3, 20)))
  if is_dialog_open { tab.click("New game") }
  deliver(tab, save, arrival)
  if not is_dialog_open { tab.click("New game") }

  if arrival == :missed and is_dialog_open { tab.click("Dock with spores") }
  expect tab.stored(:local, "season") == save
  expect warnings(tab) == ["Docking erases your game in port {port_number}, on day {days + 1}."]

  // A press elsewhere keeps the next one from being a repeat.
  if arrival == :missed and is_dialog_open { tab.click("Port number") }
  tab.click("Dock with spores")
  expect tab.is_visible("Day 1 of 20") and tab.value("You're backing") == "spore"
}

test "the dialog gives the day that's on the screen, until the last market has closed" {
  tab = resume(idle(contest(7), 19))
  tab.click("End the day")
  tab.click("New game")
  expect warnings(tab) == ["Docking erases your game in port 7, on day 20."]
  wait(20s)
  expect tab.is_visible("Dock with shells") and warnings(tab) == []
}

test "nothing is said to be erased on a first visit, at an ending, or if the save can't be read" {
  first = open_tab("/", browser: "new")
  expect first.is_visible("Dock with shells") and warnings(first) == []

  tab = resume(idle(contest(7), 20))
  tab.click("Play again")
  expect tab.is_visible("Dock with shells") and warnings(tab) == []

  tab.store(:local, "season", "null")
  expect warnings(tab)
    == ["Your saved game couldn't be read. Docking starts a new one in its place."]
}

test "the warning is just above the cargoes, and on a small phone's screen with them" {
  (width, height) = each((320, 568), (360, 640))
  tab = resume(idle(contest(7), 9))
  tab.resize(width, height)
  tab.click("New game")
  tab.focus("Dock with shells")
  wait(1s)
  (line, cargoes) = (tab.bounding_box(css(".welcome .warning")), tab.bounding_box(css(".cargoes")))
  expect line.y >= 0.0 and 0.0 <= cargoes.y - (line.y + line.height) <= 20.0
}
