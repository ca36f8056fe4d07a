// Where the focus is once the market has closed.
import test_tabs { css, wait }
import ./helpers { dock }

with test_tabs

test "the next morning, one Tab reaches the counter's first control, and Enter does nothing" {
  (is_skipped, key) = (each(false, true), each("tab", "enter"))
  tab = dock("42")
  tab.press_in("End the day", "enter")
  if is_skipped { tab.press_in("Skip", "enter") } else { wait(10s) }
  expect tab.is_focused(css(".counter"))

  tab.press(key)
  expect tab.is_focused("Ask your seventh arm") == (key == "tab")
  expect tab.is_visible("Day 2 of 20") and tab.is_visible("3 deals left")
  expect not tab.is_visible("Skip")
}
