// The market, as it's shown once a day has ended. The rival's turn is in rival.tests.
import test_tabs { css, wait }
import ./helpers { dock }

with test_tabs

test "the market's swaps are listed one by one, as they happen" {
  var season = Game(1, :shell)
  before = season.port.log.size
  season.play(:end_day)
  swaps = season.port.log[before..before + 3].map(exchange => exchange.swap)

  tab = dock()
  tab.click("End the day")
  wait(1500ms)
  expect tab.texts(css(".deal .named"))
    == swaps.flat_map(it => ["1 {it.paid.one}", "1 {it.bought.one}"])
  expect tab.count(css(".flight .good-{swaps[2].paid.name}")) == 1
  expect tab.count(css(".ripple")) == season.port.log[before + 2].witnesses.size
}

test "the whole market is shown, with its true witnesses, and no item comes or goes meanwhile" {
  var season = Game(1, :shell)
  before = season.port.log.size
  items =
    season.port.cargo_of(:player).total() + season.port.aliens.sum(alien => alien.hold.total())
  season.play(:end_day)

  tab = dock()
  tab.click("End the day")
  wait(300ms)
  var rows = List<Text>()
  for exchange in season.port.log[before..] {
    buyer = exchange.swap.buyer() else panic("the player isn't in the market")
    rows.push("{buyer.title} with {exchange.swap.seller.title}, seen by {exchange.witnesses.size}")
    expect tab.texts(css(".deal small")) == rows
    expect tab.texts(css("tbody td:last-child")).filter_map(it => it.to_int()).sum() == items
    wait(650ms)
  }

  expect tab.is_visible("Day 2 of 20")
}
