// The game is the same after a reload, and in every tab.
import test_tabs { css, open_tab, wait }
import ./helpers { contest, idle, resume }
import ./news

with test_tabs

test "a reload during the market goes on from the next morning" {
  tab = helpers.dock()
  tab.click("End the day")
  tab.reload()
  expect tab.is_visible("Day 2 of 20") and tab.is_disabled("Undo")
}

test "two tabs play the same game, even while one is watching the market" {
  first = helpers.dock()
  second = open_tab("/")
  first.click("End the day")
  second.click("End the day")
  wait(10s)
  expect first.is_visible("Day 3 of 20") and second.is_visible("Day 3 of 20")
}

test "two tabs face the same rival, even if one ends a day while the other is watching it move" {
  first = resume(contest(7))
  second = open_tab("/")
  first.click("End the day")
  second.click("End the day")
  wait(15s)
  moves = idle(contest(7), 2).replay().dawn().rival_moves.map(news.rivals_move)
  for tab in [first, second] {
    expect tab.is_visible("Day 3 of 20") and tab.texts(css(".rival li")) == moves
  }
}
