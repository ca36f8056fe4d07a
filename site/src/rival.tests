import json
import test_tabs { BrowserTab, css, open_tab, wait }
import ./diary { Diary }
import ./goods { Species }
import ./helpers { advised, contest, idle, pass_days, resume }

with test_tabs

// What the rival does on day 1 in port 7, if the player makes no deal.
const first_turn: List<Text> = [
  "The rival gave Murl 1 feather for 3 spores.",
  "The rival rented a locker.",
  "The rival gave Dromm 1 spore for 3 humming stones.",
  "The rival added 1 humming stone so that Zizz gave Isk 1 spore for 1 comet tear.",
]

fn ticker(tab: BrowserTab) -> Text { tab.texts(css(".ticker p")).join("") }

// Its fortune, what it backs, what it holds and its lockers.
fn standing(tab: BrowserTab) -> List<Text> { tab.texts(css(".rival dd")) }

fn last_turn(tab: BrowserTab) -> List<Text> { tab.texts(css(".rival .moves li, .rival p.moves")) }

test "the rival's moves play out one at a time, ahead of the market, and are told as its own" {
  tab = resume(contest(7))
  tab.click("End the day")
  wait(300ms)
  for turn, audience in [" 3 saw it.", "", " 3 saw it.", " 12 saw it."] {
    expect ticker(tab) == first_turn[turn] + audience
    expect tab.texts(css(".counter .moves li")) == first_turn[..turn + 1]
    expect tab.texts(css(".counter h2")) == ["The rival is moving…"]
      and tab.count(css(".deal")) == 0
    expect tab.is_visible("Day 1 of 20") and tab.is_visible("3 deals left")
    expect tab.is_disabled("Undo") and tab.is_disabled("End the day")
    wait(1s)
  }

  expect tab.texts(css(".counter h2")) == ["The rival's turn", "The aliens are trading…"]
  expect tab.count(css(".deal")) == 1 and not ticker(tab).contains("rival")
}

test "the whole market follows the rival's turn" {
  tab = resume(contest(7))
  season = idle(contest(7), 1).replay()
  market = season.port.log[season.dawns[0].swaps_so_far + 3..]
  tab.click("End the day")
  wait(4s + 650ms * market.size - 300ms)
  expect tab.texts(css(".deal .named"))
    == market.flat_map(it => ["1 {it.swap.paid.one}", "1 {it.swap.bought.one}"])
  wait(1s)
  expect tab.is_visible("Day 2 of 20")
}

test "the rival's items fly to and from its own corner" {
  tab = resume(contest(7))
  corner = tab.attribute(css(".mooring"), "transform") else panic("it has no place")
  tab.click("End the day")
  wait(300ms)
  expect tab.count(css(".handover > [transform='{corner}'] .good-spore")) == 3
  expect tab.count(css(".ripple")) == 3
}

test "a quiet market isn't given away while the rival is moving" {
  tab = resume(idle(contest(56), 18))
  tab.click("End the day")
  wait(2500ms)
  expect not tab.is_visible("The aliens find nothing to swap")
  wait(1s)
  expect tab.is_visible("The aliens find nothing to swap")
  wait(2s)
  expect tab.is_visible("Day 20 of 20")
}

test "the replay includes the rival's deals, and shows what it backed on each day" {
  tab = resume(advised(contest(1), 20))
  for (days, backed) in [(1, "spores"), (14, "spores"), (15, "shells")] {
    tab.type("Days since you docked", "{days}")
    expect tab.attribute(css(".mooring"), "aria-label") == "The rival backs {backed}"
    port = advised(contest(1), days).replay().port
    for alien in port.aliens { expect tab.is_visible(news.introduction(alien)) }
  }
}

test "the rival's place in the station is clear of every berth, and a game alone has none" {
  set_time_limit(120s)
  expect resume(Diary {}).count(css(".mooring")) == 0

  tab = resume(advised(contest(1), 20))
  (place, station) = (tab.bounding_box(css(".mooring")), tab.bounding_box(css(".station")))
  expect place.y >= station.y and place.x + place.width <= station.x + station.width
  for species in Species.all {
    berth = tab.bounding_box(css(".berth[aria-label^={species.title}]"))
    expect berth.x + berth.width < place.x or berth.y > place.y + place.height
  }
}

test "what the rival holds changes only as each move plays" {
  tab = resume(contest(7))
  expect standing(tab) == ["5", "spores", "3 spores 2 feathers", "0"]
  expect last_turn(tab) == ["It takes its first turn when you end the day."]

  tab.click("End the day")
  wait(300ms)
  for turn, expected in [
    "7 / spores / 6 spores 1 feather / 0",
    "7 / spores / 6 spores 1 feather / 1",
    "9 / spores / 5 spores 3 humming stones 1 feather / 1",
    "8 / spores / 5 spores 2 humming stones 1 feather / 1",
  ] {
    expect standing(tab).join(" / ") == expected and last_turn(tab) == first_turn[..turn + 1]
    expect tab.count(css(".rival small")) == 0
    wait(1s)
  }
}

type Exit = watched | skipped | reloaded | in_another_tab

test "however the rival's turn is left, day 2 is the same, and has all four of its moves" {
  set_time_limit(120s)
  exit = each(Exit.watched, :skipped, :reloaded, :in_another_tab)
  first = resume(contest(7))
  tab = if exit == :in_another_tab { open_tab("/") } else { first }
  first.click("End the day")
  expect ticker(first).starts_with(first_turn[0])
  match exit {
    :watched => wait(15s)
    :skipped => tab.click("Skip")
    :reloaded => tab.reload()
    :in_another_tab => wait(100ms)
  }

  expect tab.is_visible("Day 2 of 20") and tab.is_visible("3 deals left")
  expect tab.is_disabled("Undo") and not tab.is_visible("Skip")
  expect tab.texts(css(".ledger .named")) == ["3 shells", "2 glass eyes"]
  expect standing(tab)[1..] == ["spores", "5 spores 1 humming stone 1 feather", "1"]
  expect last_turn(tab) == first_turn and tab.is_visible("Its rent that night was 1 humming stone.")
  expect not ticker(tab).contains("rent")

  // The turn stays up while the player moves, and Undo stops short of it.
  tab.click("Rent a locker")
  expect last_turn(tab) == first_turn
  tab.click("Undo")
  expect last_turn(tab) == first_turn and tab.is_disabled("Undo")
}

test "the rival backs the money from day 15, and it's said when it makes no move" {
  var diary = advised(contest(1), 15)
  _ = diary.moves.pop()
  tab = resume(diary)
  expect standing(tab)[1] == "spores"
  tab.click("End the day")
  expect last_turn(tab) == ["The rival switched to backing shells."]
    and standing(tab)[1] == "shells"
  expect tab.count(css(".runner:has(.rivals)")) == 1
    and tab.count(css(".good-shell > .rivals")) == 1

  tab.store(:local, "season", json.encode(advised(contest(1), 16)))
  expect tab.is_visible("Its turn on day 16") and last_turn(tab) == ["The rival made no move."]
}

test "the rival returns a locker that it doesn't need, and pays no rent that night" {
  tab = resume(contest(1))
  pass_days(tab, 3)
  expect tab.is_visible("Its turn on day 3") and last_turn(tab).size == 4
  expect last_turn(tab)[3] == "The rival returned a locker."
  expect standing(tab)[2..] == ["3 spores 2 cogs 1 old bone", "0"]
  expect not tab.has_text(css(".rival"), "rent")
}

test "the rival moves on day 20 too, pays no rent, and its turn can be read at the ending" {
  tab = resume(idle(contest(7), 19))
  pass_days(tab, 1)
  moves = idle(contest(7), 20).replay().dawn().rival_moves
  expect not moves.is_empty() and last_turn(tab) == moves.map(news.rivals_move)
  expect tab.is_visible("Its turn on day 20") and tab.count(css(".rival small")) == 0
  expect standing(tab)[0] == "214" and standing(tab)[3] != "0"
}

test "a phone can read all about the rival without sideways scrolling" {
  tab = resume(advised(contest(7), 4))
  tab.resize(360, 700)
  expect standing(tab).size == 4 and not tab.overflows_horizontally(css("html, .rival"))
}
