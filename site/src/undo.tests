// Choices in a row in one list are one move.
import test_tabs { css }
import ./helpers { dock }

with test_tabs

const set_aside = "Set aside from the rent"
const backing = "You're backing"

test "one Undo takes back a good that was set aside with the arrow keys" {
  tab = dock("7")
  for _ in 0..2 { tab.press_in(set_aside, "down") }
  expect tab.value(set_aside) == "eye"
  tab.click("Undo")
  expect tab.value(set_aside) == "" and tab.is_disabled("Undo")
}

test "one Undo takes back a good that was backed with the arrow keys, even after a reload" {
  tab = dock("7")
  for _ in 0..5 { tab.press_in(backing, "down") }
  tab.reload()
  expect tab.value(backing) == "eye"
  tab.click("Undo")
  expect tab.value(backing) == "shell" and tab.is_disabled("Undo")
}

test "choices that end where they began leave nothing to undo, and no notice" {
  list = each(set_aside, backing)
  tab = dock("7")
  tab.press_in(list, "down")
  expect tab.is_enabled("Undo")
  tab.press_in(list, "up")
  expect tab.is_disabled("Undo")
  tab.reload()
  expect tab.is_disabled("Undo") and tab.count(css(".toast")) == 0
}

test "any other move ends a run of choices" {
  tab = dock("7")
  tab.type(set_aside, "shells")
  tab.click("Rent a locker")
  tab.type(set_aside, "glass eyes")
  for (aside, lockers) in [("shell", 1), ("shell", 0), ("", 0)] {
    tab.click("Undo")
    expect tab.value(set_aside) == aside and tab.count(css(".locker")) == lockers
  }

  expect tab.is_disabled("Undo")
}
