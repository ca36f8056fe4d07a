import test_tabs { BrowserTab, css, role, wait }
import ./diary { Diary, PortNumber }
import ./port { Port }
import ./helpers { advised, alone, dock, idle, pass_days, resume }

with test_tabs

const isk = "Isk makes frost flakes, needs spores and trusts nothing"

test "picking an alien shows what it holds and believes, and only its deals" {
  tab = dock()
  tab.click(isk)
  expect tab.texts(css(".dossier p")) == ["Makes frost flakes. Needs spores."]
  expect tab.texts(css(".hold [role=img]")) == ["1", "6", "1", "4"]
  expect tab.texts(css(".belief")) == ["frost flakes 6", "comet tears 6", "shells 3"]
  expect tab.texts(css("[role=tab]")) == ["Gather 0", "Spend 1", "Barter 0", "Subsidize 0"]

  tab.click("Show all deals")
  expect tab.texts(css("[role=tab]")) == ["Gather 1", "Spend 37", "Barter 8", "Subsidize 8"]
}

test "the keyboard picks an alien, and lets it go" {
  tab = dock()
  tab.press_in(role(:button, isk), "enter")
  expect tab.count(css(".dossier")) == 1
  tab.press_in(role(:button, isk), "space")
  expect tab.count(css(".dossier")) == 0
}

test "picking a good shows only the deals that have it" {
  tab = dock()
  tab.click(css(".node.good-cog"))
  expect tab.is_visible("Made by Tokk, and needed by Nib. Trusted by 0 species, so worth 1 each.")
  expect tab.texts(css("[role=tab]")) == ["Gather 0", "Spend 1", "Barter 1", "Subsidize 0"]
}

test "a good that's picked in the replay is described as it was on that day" {
  tab = resume(advised(alone(7, :stone), 20))
  tab.type("Days since you docked", "0")
  tab.click(css(".node.good-stone"))
  expect tab.texts(css(".dossier p"))
    == ["Made by Dromm, and needed by Isk. Trusted by 0 species, so worth 1 each."]
}

// Picks each alien and each good, and expects both it and the picture to tell of this port.
fn expect_dossiers_of(port: Port, tab: BrowserTab) {
  for alien in port.aliens {
    tab.press_in(role(:button, news.introduction(alien)), "enter")
    expect tab.texts(css(".hold [role=img]"))
      == alien.hold.kinds().map(good => "{alien.hold.count(good)}")
    beliefs = Good.all.map(good => "{good.many} {alien.memory.belief(good)}")
    expect tab.texts(css(".belief")).count(shown => beliefs.has(shown)) == 3
  }

  for good in Good.all {
    tab.press_in(css(".node.good-{good.name}"), "enter")
    rings = tab.count(css(".faith.good-{good.name}"))
    expect tab.has_text(css(".dossier p"), "Trusted by {rings} species, so worth {rings + 1} each.")
  }
}

test "what's picked is described as it's pictured, on any day of the replay" {
  set_time_limit(120s)
  days = each(0, 7, 14, 20)
  tab = resume(advised(alone(7, :stone), 20))
  tab.type("Days since you docked", "{days}")
  expect_dossiers_of(advised(alone(7, :stone), days).replay().port, tab)
}

test "what's picked is described as it's pictured, in the middle of a market" {
  diary = advised(alone(7, :stone), 7)
  var port = diary.replay().port
  ended = idle(diary, 1).replay().port
  first = ended.log[port.log.size]
  port.exchange(first.swap, first.witnesses, dealer: none)

  tab = resume(diary)
  tab.click("End the day")
  expect_dossiers_of(port, tab)
}

test "what's picked is described as it's pictured, in the season after a replay" {
  set_time_limit(120s)
  tab = resume(advised(alone(7, :stone), 20))
  tab.click("Replay")
  wait(1s)
  tab.click("Play again")
  tab.type("Port number", "1")
  tab.click("Dock with shells")
  expect_dossiers_of(Diary {}.replay().port, tab)

  pass_days(tab, 20)
  wait(1s)
  expect tab.is_visible("After day 20")
  expect_dossiers_of(idle(alone(1), 20).replay().port, tab)
}

// Picks an alien, and gives what's said of its wares and its need.
fn said_of(species: Species, tab: BrowserTab) -> List<Text> {
  tab.press_in(css(".berth[aria-label^={species.title}]"), "enter")
  tab.texts(css(".dossier p"))
}

test "an alien is ready for the night on day 1, but not on day 20, which has none" {
  (days, words) = each((0, "tonight's"), (19, "its"))
  tab = resume(idle(alone(7), days))
  tab.click("Give Ooloo 1 glass eye for 3 shells")
  expect said_of(:ooloo, tab) == ["Makes shells. Has {words} glass eye."]
}

test "no alien is ready for a night at the ending" {
  tab = resume(idle(alone(7), 20))
  expect said_of(:krag, tab) == ["Makes embers. Has its spark."]
  expect said_of(:zizz, tab) == ["Makes sparks. Needs comet tears."]
}

// Whether the rules have anything used up after this many days have ended.
fn has_night_after(days: Size) -> Bool {
  idle(alone(7), days + 1).replay().port.used != idle(alone(7), days).replay().port.used
}

type Showing = by_day | in_market | in_replay

// Port 15 is one of the few in which some alien wakes up supplied on each of these days.
test "the page speaks of tonight just when the day that's pictured has a night" {
  set_time_limit(120s)
  (days, showing) = (each(0, 18, 19, 20), each(Showing.by_day, :in_market, :in_replay))
  if days == 20 and showing == :in_market { return }
  tab = resume(idle(alone(15), if showing == :in_replay { 20 } else { days }))
  if showing == :in_market { tab.click("End the day") }
  if showing == :in_replay { tab.type("Days since you docked", "{days}") }

  (has_night, words) = (has_night_after(days), Species.all.flat_map(it => said_of(it, tab)))
  supplied = words.filter(it => not it.contains(". Needs "))
  expect not supplied.is_empty()
  expect supplied.all(it => it.contains(if has_night { ". Has tonight's " } else { ". Has its " }))
  expect has_night or not tab.screen().lower_ascii().contains("tonight")
}
