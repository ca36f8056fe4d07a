// The page never leaves out a saved move, or sets a save aside, without saying so.
import test_tabs { css, open_tab, wait }
import ./helpers { open_save, pass_days }

with test_tabs

const unreadable = "Your saved game couldn't be read. Docking starts a new one in its place."

test "a move that's left out is reported, until the notice is dismissed" {
  tab = open_save(`{"port_number":7,"cargo":"stone","moves":["return_locker","end_day"]}`)
  wait(1m)
  expect tab.is_visible("Day 2 of 20")
  expect tab.is_visible("1 move was left out of your saved game, as today's rules don't allow it.")

  tab.click("Dismiss")
  tab.click("Rent a locker")
  pass_days(tab, 1)
  expect tab.is_visible("Day 3 of 20") and tab.count(css(".toast")) == 0
}

test "a first visit and a sound save get neither message" {
  first = open_tab("/", browser: "new")
  expect first.is_visible("Dock with shells")
  expect not first.is_visible(unreadable) and first.count(css(".toast")) == 0

  tab = open_save(`{"port_number":7,"cargo":"stone","moves":["end_day"]}`)
  expect tab.is_visible("Day 2 of 20") and tab.count(css(".toast")) == 0
  tab.click("New game")
  expect not tab.is_visible(unreadable)
}

test "a save that can't be read is reported, and is untouched until the player docks" {
  save = `{"port_number": -5}`
  tab = open_save(save)
  expect tab.is_visible(unreadable)
  tab.reload()
  expect tab.is_visible(unreadable) and tab.stored(:local, "season") == save

  tab.click("Dock with shells")
  expect tab.is_visible("Day 1 of 20")
  for _ in 0..2 {
    tab.click("New game")
    expect not tab.is_visible(unreadable)
    tab.reload()
  }
}
