// Where the focus is once the market has closed.
import test_tabs { css, wait }
import ./helpers { Evening, advised, alone, dock, open_at, resume }

with test_tabs

test "the next morning, one Tab reaches the counter's first control, and Enter does nothing" {
  (is_skipped, key) = (each(false, true), each("tab", "enter"))
  tab = dock("42")
  tab.press_in("End the day", "enter")
  if is_skipped { tab.press_in("Skip", "enter") } else { wait(10s) }
  expect tab.is_focused(css("#counter-top"))

  tab.press(key)
  expect tab.is_focused("Ask your seventh arm") == (key == "tab")
  expect tab.is_visible("Day 2 of 20") and tab.is_visible("3 deals left")
  expect not tab.is_visible("Skip")
}

fn next_place(evening: Evening) -> Text {
  css(if evening == :last { ".ending" } else { "#counter-top" })
}

test "however a market is opened and closed, the focus goes to what comes next" {
  set_time_limit(120s)
  evening = each(Evening.ordinary, :quiet, :last)
  tab = open_at(evening)
  tab.press_in("End the day", "enter")
  if each(false, true) { tab.press_in("Skip", "enter") } else { wait(10s) }
  expect tab.is_focused(next_place(evening))
}

test "a focus that was moved during the market stays where it was put" {
  set_time_limit(120s)
  tab = open_at(each(Evening.ordinary, :last))
  elsewhere = each("How to play", css(".hoard h2"))
  tab.press_in("End the day", "enter")
  tab.focus(elsewhere)
  wait(10s)
  expect not tab.is_visible("Skip") and tab.is_focused(elsewhere)
}

test "loading a game leaves the focus alone, unless the game is over" {
  expect resume(advised(alone(7, :stone), 2)).count(css(":focus")) == 0
  expect resume(advised(alone(7, :stone), 20)).is_focused(css(".ending"))
}

test "a phone shows the station while the market plays, and the counter or the ending after it" {
  set_time_limit(120s)
  evening = each(Evening.ordinary, :last)
  tab = open_at(evening)
  tab.resize(390, 700)
  tab.scroll_by(css(".counter"), 0.0, 450.0)
  tab.press_in("End the day", "enter")
  wait(1s)
  station = tab.bounding_box(css(".station"))
  expect tab.is_visible("Skip") and 0.0 <= station.y <= 640.0 - station.height

  wait(10s)
  expect tab.is_focused(next_place(evening))
  expect -1.0 <= tab.bounding_box(next_place(evening)).y <= 600.0
}
