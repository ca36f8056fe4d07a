import test_tabs { css }
import ./diary { Diary }
import ./game { Move }
import ./wealth { Poll }
import ./helpers { advised_diary, dock, pass_days, resume }

with test_tabs

test "the player docks with five items, in five of the seven arms" {
  tab = dock()
  expect tab.count(css(".hand")) == 7 and tab.count(css(".held")) == 5
  expect tab.count(css(".held .good-shell")) == 3
  expect tab.texts(css(".ledger li")) == ["3 shells worth 1 each", "2 old bones worth 1 each"]
  expect tab.texts(css(".fortune")) == ["5"]
}

test "a locker adds fourteen places, and costs an item each night until it's returned" {
  tab = dock()
  tab.click("Rent a locker")
  expect tab.is_visible("5 of 21 places filled")
  pass_days(tab, 1)
  expect tab.is_visible("Last night's rent was 1 old bone.")
  tab.click("Return one")
  pass_days(tab, 1)
  expect tab.is_visible("4 of 7 places filled")
}

test "renting can be undone" {
  tab = dock()
  tab.click("Rent a locker")
  tab.click("Undo")
  expect tab.is_visible("5 of 7 places filled") and tab.is_disabled("Undo")
}

test "the player is warned before rent takes the hoard, and told when nothing is left" {
  warning = "Tonight's rent will eat into your shells."
  tab = dock()
  for _ in 0..2 { tab.click("Rent a locker") }
  expect not tab.is_visible(warning)
  pass_days(tab, 1)
  expect tab.is_visible(warning)

  pass_days(tab, 3)
  expect tab.is_visible("0 of 7 places filled")
  expect tab.has_text(css(".notice"), "All seven arms are empty.")
}

test "the eve of the last day warns of rent, and the last day doesn't" {
  tab = resume(Diary { moves: List.filled(18, Move.end_day) + List.filled(3, Move.rent_locker) })
  expect tab.texts(css(".caution")) == ["Tonight's rent will eat into your shells."]
  expect tab.is_visible("A locker holds 14, for one item a night.")

  pass_days(tab, 1)
  expect tab.is_visible("Day 20 of 20") and tab.count(css(".held")) == 2
  expect tab.count(css(".caution")) == 0
  expect tab.is_visible("A locker holds 14, and is free on the last day.")
}

test "rent takes a worthless backed good before the port's money, and warns of each" {
  tab = dock("2")
  pass_days(tab, 4)
  expect tab.is_visible("Spores are money")
  tab.click(css("[role=tab]:nth-child(2)"))
  tab.click("Give Murl 1 shell for 2 spores")
  for _ in 0..3 { tab.click("Rent a locker") }
  expect tab.texts(css(".caution")) == ["Tonight's rent will eat into your shells."]

  pass_days(tab, 1)
  expect tab.texts(css(".ticker p")) == ["Last night's rent was 1 shell and 2 feathers."]
  expect tab.texts(css(".ledger .named")) == ["1 shell", "2 spores"]
  expect tab.texts(css(".fortune")) == ["27"]
  expect tab.texts(css(".caution")) == ["Tonight's rent will eat into your shells and spores."]
}

// The player gathers stones, and then backs something else and lets the rent eat it all.
test "the warning names just the backed good and the money that the night goes on to take" {
  set_time_limit(120s)
  var diary = advised_diary(each(4, 8), port_number: each(2, 7))
  var season = diary.replay()
  backed = season.port.cargo.kinds().last_where(good => good != :stone) else :bone
  for move in [Move.back(backed), :rent_locker, :rent_locker, :rent_locker] {
    season.play(move) catch _ { continue }
    diary.moves.push(move)
  }

  tab = resume(diary)
  var warnings = 0
  while season.player.lockers > 0 and not season.is_over() {
    shown = tab.texts(css(".caution"))
    warnings += shown.size
    money = Poll(season.port).money()
    season.play(:end_day)
    pass_days(tab, 1)
    if Poll(season.port).money() != money { continue }

    for good in Good.all {
      is_lost = (good == backed or good == money) and season.dawn().rent.has(good)
      expect shown.any(warning => warning.contains(good.many)) == is_lost
    }
  }

  expect warnings > 0
}

test "a phone can read what's held, with no hovering and no sideways scrolling" {
  tab = dock("42")
  tab.resize(390, 800)
  expect tab.texts(css(".ledger li")) == ["3 shells worth 1 each", "2 spores worth 1 each"]
  expect not tab.overflows_horizontally(css("html, .hoard"))
}

test "the fortune names each good that's held, once and with its count, in a few lines" {
  set_time_limit(120s)
  diary = advised_diary(each(1, 3, 9, 20), port_number: each(7, 42))
  cargo = diary.replay().port.cargo
  tab = resume(diary)
  expect tab.texts(css(".ledger .named")).sorted()
    == cargo.kinds().map(good => good.counted(cargo.count(good))).sorted()

  tab.resize(390, 800)
  expect not tab.overflows_horizontally(css("html, .hoard"))
  expect tab.bounding_box(css(".ledger")).height <= 130.0
}
