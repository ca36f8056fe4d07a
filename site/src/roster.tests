import test_tabs { BrowserTab, css, wait }
import ./helpers { advised, alone, contest, dock, idle, resume }

with test_tabs

test "the roster lists everyone, richest first" {
  tab = dock()
  expect tab.texts(css("tbody tr:first-child td"))
    == ["Isk", "12", "0", "frost flakes", "spores", "–", "12"]
  expect tab.texts(css("tbody td:nth-child(2)"))
    == ["12", "11", "11", "10", "10", "10", "10", "10", "10", "9", "9", "9", "5"]
}

const heading = "th:nth-child(3)"

// The column's heading, and then the count for each of these traders.
fn counts(tab: BrowserTab, names: [Str]) -> List<Text> {
  traders = tab.texts(css("tbody td:first-child"))
  column = tab.texts(css("tbody td:nth-child(3)"))
  tab.texts(css(heading))
    + names.map(name => column[traders.find(name) else panic("it has no row")])
}

test "the roster counts the backed good until there's money, and then the money" {
  tab = resume(contest(7))
  expect counts(tab, ["Ooloo", "You", "The rival"]) == ["Shells", "6", "3", "0"]
  tab.type("You're backing", "glass eyes")
  expect counts(tab, ["You"]) == ["Glass eyes", "2"]

  ended = resume(idle(contest(7), 20))
  expect counts(ended, ["The rival", "Tokk", "You"]) == ["Spores", "16", "11", "0"]
  expect ended.texts(css("tbody tr:first-child td"))[..6]
    == ["The rival", "214", "16", "–", "–", "–"]
}

test "the roster counts the money in a game alone too, which has no row for a rival" {
  diary = advised(alone(299, :stone), 20)
  tab = resume(diary)
  expect counts(tab, ["You", "Dromm"]) == ["Humming stones", "6", "4"]
  expect tab.count(css("tbody tr")) == 13
}

test "the rival's row changes only as each move plays" {
  tab = resume(contest(7))
  tab.type("You're backing", "humming stones")
  tab.click("End the day")
  wait(300ms)
  for expected in ["0", "0", "3", "2"] {
    expect counts(tab, ["The rival"]) == ["Humming stones", expected]
    wait(1s)
  }
}

test "a phone shows the count and the fortune without sideways scrolling, under the longest heading" {
  tab = resume(contest(7))
  tab.type("You're backing", "humming stones")
  for width in [390, 360, 320] {
    tab.resize(width, 800)
    (column, table) = (tab.bounding_box(css(heading)), tab.bounding_box(css(".pin-first")))
    expect column.x + column.width <= table.x + table.width
    expect not tab.overflows_horizontally(css("html"))
      and not tab.overflows_horizontally(css(heading))
  }
}

test "a laptop still shows every column, under the longest heading" {
  set_time_limit(120s)
  tab = resume(advised(contest(100, :spore), 20))
  for width in [1024, 1152, 1280, 1600] {
    tab.resize(width, 720)
    expect not tab.overflows_horizontally(css(".pin-first"))
  }
}
