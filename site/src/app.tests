import test_tabs { css, open_blank_tab, open_tab, wait }
import ./helpers { advised, alone, before_quiet_market, contest, dock, idle, pass_days, resume }
import ./news

with test_tabs

test "the station has twelve berths, and a node for each good" {
  tab = dock()
  expect tab.count(css(".berth")) == 12 and tab.count(css(".node")) == 12
}

test "a game can't start without a cargo and a real port" {
  tab = open_tab("/")
  tab.press("escape")
  tab.type("Port number", each("", "0", "10000", "moon"))
  expect tab.is_disabled("Dock with spores")
  tab.type("Port number", "42")
  tab.click("Dock with spores")
  expect tab.is_visible("Port 42") and not tab.is_visible("Dock with spores")
}

test "the market plays out before the next day, and can't be opened twice" {
  tab = dock()
  tab.double_click("End the day")
  expect tab.is_visible("Day 1 of 20") and tab.is_disabled("End the day")
  wait(10s)
  expect tab.is_visible("Day 2 of 20") and not tab.is_disabled("End the day")
}

test "a double click ends just one day, even if nobody trades" {
  tab = resume(before_quiet_market())
  tab.double_click("End the day")
  expect tab.is_visible("The aliens find nothing to swap")
  wait(10s)
  expect tab.texts(css(".date strong")) == ["Day 17 of 20"]
}

test "a reload during the market goes on from the next morning" {
  tab = dock()
  tab.click("End the day")
  tab.reload()
  expect tab.is_visible("Day 2 of 20") and tab.is_disabled("Undo")
}

test "a new game can be called off, and stops the market if it isn't" {
  tab = dock()
  pass_days(tab, 2)
  tab.click("New game")
  tab.click("Keep my current game")
  expect tab.is_visible("Day 3 of 20")

  tab.click("End the day")
  tab.click("New game")
  tab.click("Dock with spores")
  expect not tab.is_visible("Skip")
  wait(10s)
  expect tab.is_visible("Day 1 of 20")
}

test "pressing Enter twice on New game doesn't erase the game" {
  tab = resume(advised(alone(7, :stone), 2))
  tab.press_in("New game", "enter")
  tab.press("enter")
  tab.reload()
  expect tab.texts(css(".date strong")) == ["Day 3 of 20"]
}

test "two tabs play the same game, even while one is watching the market" {
  first = dock()
  second = open_tab("/")
  first.click("End the day")
  second.click("End the day")
  wait(10s)
  expect first.is_visible("Day 3 of 20") and second.is_visible("Day 3 of 20")
}

test "a damaged save leads to a new game" {
  tab = open_blank_tab()
  tab.store(:local, "season", `{"port_number": -5}`)
  tab.visit("/")
  tab.click("Dock with shells")
  expect tab.is_visible("Day 1 of 20")
}

test "the guide opens and closes" {
  tab = dock()
  tab.click("How to play")
  expect tab.is_visible("How aliens think")
  expect tab.has_text(css(".help"), "weighs only your sweetener")
  expect tab.has_text(css(".help"), "you can set aside one good that you hold")
  expect tab.has_text(css(".help"), "Only “End the day” ends a day")
  expect tab.has_text(css(".help"), "count as one move")
  expect tab.is_visible("Playing against a rival")
  tab.press("escape")
  expect not tab.is_visible("How aliens think")
}

test "the page fits a phone, a tablet and a laptop, and the bell stays in reach" {
  set_time_limit(120s)
  tab = resume(advised(alone(7, :stone), 8))
  for (width, height) in [(360, 700), (800, 1000), (800, 600), (1280, 640)] {
    tab.resize(width, height)
    pass_days(tab, 1)
    expect not tab.overflows_horizontally(css("html"))
    expect not tab.overflows_horizontally(css(".day-bar"))
    expect tab.bounding_box("End the day").y >= 0.0
  }
}

test "clicking at random breaks nothing" {
  set_time_limit(120s)
  tab = dock()
  tab.run_random_steps(80)
  expect tab.count(css(".berth")) == 12
}

test "the choice of a rival starts as in the current game, or else alone" {
  tab = open_tab("/")
  expect tab.is_checked("Play alone") and not tab.is_checked("Play against a rival")
  tab.click("Play against a rival")
  tab.type("Port number", "7")
  tab.click("Dock with spores")
  expect tab.texts(css(".rival dd .named")) == ["humming stones", "3 humming stones", "2 spores"]

  // A choice that's called off is forgotten.
  tab.click("New game")
  tab.click("Play alone")
  tab.click("Keep my current game")
  tab.click("New game")
  expect tab.is_checked("Play against a rival") and not tab.is_checked("Play alone")

  tab.click("Play alone")
  tab.click("Dock with spores")
  expect tab.count(css(".rival")) == 0
  tab.click("New game")
  expect tab.is_checked("Play alone")
}

test "a new game stops the rival in the middle of its turn" {
  tab = resume(contest(7))
  tab.click("End the day")
  tab.click("New game")
  tab.click("Dock with spores")
  wait(10s)
  expect tab.is_visible("Day 1 of 20")
    and tab.is_visible("It takes its first turn when you end the day.")
}

test "two tabs face the same rival, even if one ends a day while the other is watching it move" {
  first = resume(contest(7))
  second = open_tab("/")
  first.click("End the day")
  second.click("End the day")
  wait(15s)
  moves = idle(contest(7), 2).replay().dawn().rival_moves.map(news.rivals_move)
  for tab in [first, second] {
    expect tab.is_visible("Day 3 of 20") and tab.texts(css(".rival li")) == moves
  }
}

test "clicking at random breaks nothing against a rival" {
  set_time_limit(120s)
  tab = resume(contest(7))
  tab.run_random_steps(80)
  expect tab.count(css(".berth")) == 12
}
