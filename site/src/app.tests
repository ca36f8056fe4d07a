// The page as a whole.
import test_tabs { css }
import ./helpers { advised, alone, contest, dock, pass_days, resume }

with test_tabs

test "the station has twelve berths, and a node for each good" {
  tab = dock()
  expect tab.count(css(".berth")) == 12 and tab.count(css(".node")) == 12
}

test "the guide opens and closes" {
  tab = dock()
  tab.click("How to play")
  expect tab.is_visible("How aliens think")
  expect tab.has_text(css(".help"), "weighs only your sweetener")
  expect tab.has_text(css(".help"), "you can set aside one good that you hold")
  expect tab.has_text(css(".help"), "Only “End the day” ends a day")
  expect tab.has_text(css(".help"), "count as one move")
  expect tab.is_visible("Playing against a rival")
  tab.press("escape")
  expect not tab.is_visible("How aliens think")
}

test "the page fits a phone, a tablet and a laptop, and the bell stays in reach" {
  set_time_limit(120s)
  tab = resume(advised(alone(7, :stone), 8))
  for (width, height) in [(360, 700), (800, 1000), (800, 600), (1280, 640)] {
    tab.resize(width, height)
    pass_days(tab, 1)
    expect not tab.overflows_horizontally(css("html"))
    expect not tab.overflows_horizontally(css(".day-bar"))
    expect tab.bounding_box("End the day").y >= 0.0
  }
}

test "clicking at random breaks nothing" {
  set_time_limit(120s)
  tab = dock()
  tab.run_random_steps(80)
  expect tab.count(css(".berth")) == 12
}

test "clicking at random breaks nothing against a rival" {
  set_time_limit(120s)
  tab = resume(contest(7))
  tab.run_random_steps(80)
  expect tab.count(css(".berth")) == 12
}
