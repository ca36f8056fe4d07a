// The scripts in test/ try the same on a page that's slow.
import test_tabs { wait }
import ./helpers { dock }

fn tap(began: F64, x: F64 = 0.0) -> Press { Press { x, y: 0.0, began, ended: began + 50.0 } }

test "a press repeats one that has just ended on the same spot" {
  expect not is_repeat_at([], 50.0) and not is_repeat_at([tap(0.0)], 50.0)
  expect is_repeat_at([tap(0.0), tap(550.0, x: 32.0)], 600.0)
  expect not is_repeat_at([tap(0.0), tap(551.0)], 601.0)
  expect not is_repeat_at([tap(0.0), tap(200.0, x: -33.0)], 250.0)
}

test "each click is judged by its own press, even if the page has heard of later ones" {
  made = [tap(0.0), tap(400.0), tap(800.0), tap(2000.0)]
  expect made.map(press => is_repeat_at(made, press.ended)) == [false, true, true, false]
}

test "after a double click, the bell takes a key at once, and a click soon after" with test_tabs {
  tab = dock()
  tab.double_click("End the day")
  tab.press_in("Skip", "enter")
  tab.press_in("End the day", "enter")
  tab.press_in("Skip", "enter")
  tab.click("End the day")
  expect tab.is_visible("Day 3 of 20") and not tab.is_visible("Skip")

  wait(600ms)
  tab.click("End the day")
  expect tab.is_visible("Skip")
}
