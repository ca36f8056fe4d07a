import test_tabs { BrowserTab, css, open_tab, wait }
import ./game { Move }
import ./wealth { Poll }
import ./helpers { advised, alone, contest, deliver, dock, idle, open_save, pass_days, resume }

with test_tabs

test "the player docks with five items, in five of the seven arms" {
  tab = dock()
  expect tab.count(css(".hand")) == 7 and tab.count(css(".held")) == 5
  expect tab.count(css(".held .good-shell")) == 3
  expect tab.texts(css(".ledger li")) == ["3 shells worth 1 each", "2 old bones worth 1 each"]
  expect tab.texts(css(".fortune")) == ["5"]
}

test "a locker adds fourteen places, and costs an item each night until it's returned" {
  tab = dock()
  tab.click("Rent a locker")
  expect tab.is_visible("5 of 21 places filled")
  pass_days(tab, 1)
  expect tab.is_visible("Last night's rent was 1 old bone.")
  tab.click("Return one")
  pass_days(tab, 1)
  expect tab.is_visible("4 of 7 places filled")
}

test "renting can be undone" {
  tab = dock()
  tab.click("Rent a locker")
  tab.click("Undo")
  expect tab.is_visible("5 of 7 places filled") and tab.is_disabled("Undo")
}

test "the player is warned before rent takes the hoard, and told when nothing is left" {
  warning = "Tonight's rent will eat into your shells."
  tab = dock()
  for _ in 0..2 { tab.click("Rent a locker") }
  expect not tab.is_visible(warning)
  pass_days(tab, 1)
  expect tab.is_visible(warning)

  pass_days(tab, 3)
  expect tab.is_visible("0 of 7 places filled")
  expect tab.has_text(css(".notice"), "All seven arms are empty.")
}

test "the eve of the last day warns of rent, and the last day doesn't" {
  var diary = idle(alone(1), 18)
  diary.moves += List.filled(3, Move.rent_locker)
  tab = resume(diary)
  expect tab.texts(css(".caution")) == ["Tonight's rent will eat into your shells."]
  expect tab.is_visible("A locker holds 14, for one item a night.")

  pass_days(tab, 1)
  expect tab.is_visible("Day 20 of 20") and tab.count(css(".held")) == 2
  expect tab.count(css(".caution")) == 0
  expect tab.is_visible("A locker holds 14, and is free on the last day.")
}

test "rent takes a worthless backed good before the port's money, and warns of each" {
  tab = dock("2")
  pass_days(tab, 4)
  expect tab.is_visible("Spores are money")
  tab.click(css("[role=tab]:nth-child(2)"))
  tab.click("Give Murl 1 shell for 2 spores")
  for _ in 0..3 { tab.click("Rent a locker") }
  expect tab.texts(css(".caution")) == ["Tonight's rent will eat into your shells."]

  pass_days(tab, 1)
  expect tab.texts(css(".ticker p")) == ["Last night's rent was 1 shell and 2 feathers."]
  expect tab.texts(css(".ledger .named")) == ["1 shell", "2 spores"]
  expect tab.texts(css(".fortune")) == ["27"]
  expect tab.texts(css(".caution")) == ["Tonight's rent will eat into your shells and spores."]
}

// The player gathers stones, and then backs something else and lets the rent eat it all.
test "the warning names just the backed good and the money that the night goes on to take" {
  set_time_limit(120s)
  var diary = advised(alone(each(2, 7), :stone), each(4, 8))
  var season = diary.replay()
  backed = season.port.cargo_of(:player).kinds().last_where(good => good != :stone) else :bone
  for move in [Move.back(backed), :rent_locker, :rent_locker, :rent_locker] {
    season.play(move) catch _ { continue }
    diary.moves.push(move)
  }

  tab = resume(diary)
  var warnings = 0
  while season.seat(:player).lockers > 0 and not season.is_over() {
    shown = tab.texts(css(".caution"))
    warnings += shown.size
    money = Poll(season.port).money()
    season.play(:end_day)
    pass_days(tab, 1)
    if Poll(season.port).money() != money { continue }

    for good in Good.all {
      is_lost = (good == backed or good == money) and season.dawn().rent_of(:player).has(good)
      expect shown.any(warning => warning.contains(good.many)) == is_lost
    }
  }

  expect warnings > 0
}

test "a phone can read what's held, with no hovering and no sideways scrolling" {
  tab = dock("42")
  tab.resize(390, 800)
  expect tab.texts(css(".ledger li")) == ["3 shells worth 1 each", "2 spores worth 1 each"]
  expect not tab.overflows_horizontally(css("html, .hoard"))
}

test "the fortune names each good that's held, once and with its count, in a few lines" {
  set_time_limit(120s)
  diary = advised(alone(each(7, 42), :stone), each(1, 3, 9, 20))
  cargo = diary.replay().port.cargo_of(:player)
  tab = resume(diary)
  expect tab.texts(css(".ledger .named")).sorted()
    == cargo.kinds().map(good => good.counted(cargo.count(good))).sorted()

  tab.resize(390, 800)
  expect not tab.overflows_horizontally(css("html, .hoard"))
  expect tab.bounding_box(css(".ledger")).height <= 130.0
}

const set_aside = "Set aside from the rent"

fn warning(tab: BrowserTab) -> List<Text> { tab.texts(css(".caution")) }

fn held(tab: BrowserTab) -> List<Text> { tab.texts(css(".ledger .named")) }

fn choices(tab: BrowserTab) -> List<Text> { tab.texts(css(".hoard option")) }

test "of two goods that are equally trusted, rent takes the one that there's more of" {
  tab = dock("7")
  tab.click("Rent a locker")
  tab.click(css("[role=tab]:nth-child(2)"))
  tab.click("Give Nib 1 shell for 3 moon eggs")
  expect held(tab) == ["2 shells", "2 glass eyes", "3 moon eggs"]

  pass_days(tab, 1)
  expect tab.count(css(".faith.good-eye, .faith.good-egg")) == 0
  expect tab.is_visible("Last night's rent was 1 moon egg.")

  pass_days(tab, 1)
  expect tab.count(css(".faith.good-eye")) == 0 and tab.count(css(".faith.good-egg")) == 1
  expect tab.is_visible("Last night's rent was 1 glass eye.")
}

// The player has a locker, 6 shells and 1 glass eye.
fn save_last_eye() -> BrowserTab {
  tab = dock("7")
  tab.click("Rent a locker")
  tab.click("Give Ooloo 1 glass eye for 3 shells")
  expect tab.value(set_aside) == "" and choices(tab) == ["nothing", "shells", "glass eyes"]
  tab.type(set_aside, "glass eyes")
  tab
}

test "rent spares the good that's set aside, and the choice outlasts the night and a reload" {
  tab = save_last_eye()
  expect tab.is_visible("2 deals left")
  expect warning(tab) == ["Tonight's rent will eat into your shells."]

  pass_days(tab, 1)
  for _ in 0..2 {
    expect tab.is_visible("Day 2 of 20") and tab.is_visible("Last night's rent was 1 shell.")
    expect held(tab) == ["5 shells", "1 glass eye"]
    expect tab.value(set_aside) == "eye" and tab.is_disabled("Undo")
    tab.reload()
  }
}

test "the choice can be undone, cleared or replaced" {
  tab = save_last_eye()
  instead: Text? = each(none, "nothing", "shells")
  if instead is some(choice) { tab.type(set_aside, choice) } else { tab.click("Undo") }
  expect tab.value(set_aside) == (if instead == "shells" { "shell" } else { "" })
  expect warning(tab) == []

  pass_days(tab, 1)
  expect tab.is_visible("Last night's rent was 1 glass eye.") and held(tab) == ["6 shells"]
}

test "rent takes the good that's set aside in the end, and the choice stays until it's cleared" {
  tab = dock("7")
  for _ in 0..3 { tab.click("Rent a locker") }
  tab.type(set_aside, "glass eyes")
  pass_days(tab, 1)
  expect tab.is_visible("Last night's rent was 3 shells.")
  expect warning(tab) == ["Tonight's rent will eat into your glass eyes."]

  pass_days(tab, 1)
  expect tab.is_visible("Day 3 of 20") and tab.is_visible("Last night's rent was 2 glass eyes.")
  expect tab.count(css(".locker")) == 2 and tab.is_visible("0 of 35 places filled")
  expect tab.value(set_aside) == "eye" and choices(tab) == ["nothing", "glass eyes"]

  tab.type(set_aside, "nothing")
  expect tab.value(set_aside) == "" and choices(tab) == ["nothing"]
  tab.click("Undo")
  expect tab.value(set_aside) == "eye"
}

test "setting the backed good aside changes no rent, and the warning names it once" {
  tab = dock("7")
  for _ in 0..3 { tab.click("Rent a locker") }
  tab.type(set_aside, "shells")
  expect warning(tab) == ["Tonight's rent will eat into your shells."]
  pass_days(tab, 1)
  expect tab.is_visible("Last night's rent was 1 shell and 2 glass eyes.")
}

test "an old save opens with nothing set aside, and no notice" {
  tab = open_save(`{"port_number":7,"cargo":"shell","moves":["rent_locker","end_day"]}`)
  expect tab.is_visible("Day 2 of 20") and held(tab) == ["3 shells", "1 glass eye"]
  expect tab.value(set_aside) == "" and tab.count(css(".toast")) == 0
}

test "a good can be set aside with no deal left, and the rival fares the same" {
  var diary = advised(contest(100, :spore), 2)
  while diary.moves.last() is not some(:deal(_)) { _ = diary.moves.pop() }
  tab = resume(diary)
  expect tab.is_visible("0 deals left") and tab.count(css(".locker")) == 1
  expect held(tab) == ["8 spores", "1 frost flake", "1 cog"]

  is_spared = each(true, false)
  if is_spared { tab.type(set_aside, "frost flakes") }
  expect warning(tab) == []
  pass_days(tab, 1)
  expect tab.is_visible("Last night's rent was 1 {if is_spared { "cog" } else { "frost flake" }}.")
  expect tab.is_visible("Day 3 of 20") and tab.is_visible("Its rent that night was 1 ember.")
  expect tab.texts(css(".rival dd:nth-of-type(3) .named"))
    == ["5 humming stones", "1 ember", "1 frost flake", "2 old bones"]
}

test "the warning names the backed good, the one that's set aside and the money, each once" {
  tab = dock("2")
  pass_days(tab, 4)
  tab.click(css("[role=tab]:nth-child(2)"))
  tab.click("Give Murl 1 shell for 2 spores")
  tab.click("Rent a locker")

  // One night takes a feather, and the next a shell.
  pass_days(tab, 1)
  tab.type(set_aside, "feathers")
  pass_days(tab, 1)
  for _ in 0..2 { tab.click("Rent a locker") }
  expect tab.is_visible("Spores are money") and held(tab) == ["1 shell", "2 spores", "1 feather"]
  expect warning(tab) == ["Tonight's rent will eat into your shells, feathers and spores."]

  tab.type(set_aside, "spores")
  expect warning(tab) == ["Tonight's rent will eat into your shells and spores."]
}

test "the choice shows but can't be changed while the rival or the market plays, or at the end" {
  set_time_limit(120s)
  days = each(0, 19)
  tab = resume(idle(contest(7), days))
  tab.type(set_aside, "glass eyes")
  tab.click("End the day")
  expect tab.is_visible("The rival is moving…")
  for _ in 0..30 {
    is_locked = tab.is_visible("Skip") or not tab.is_visible("End the day")
    expect tab.is_disabled(set_aside) == is_locked and tab.value(set_aside) == "eye"
    wait(500ms)
  }

  expect not tab.is_visible("Skip") and tab.is_disabled(set_aside) == (days == 19)
}

test "two tabs share the choice, and a new game starts with none" {
  first = dock("7")
  second = open_tab("/")
  first.type(set_aside, "glass eyes")
  expect second.value(set_aside) == "eye"
  second.type(set_aside, "shells")
  expect first.value(set_aside) == "shell"

  first.click("New game")
  first.click("Dock with shells")
  expect first.value(set_aside) == "" and second.value(set_aside) == ""
}

test "a tab that slept can't set aside a good that has gone meanwhile" {
  tab = dock("7")
  spent = `{"port_number":7,"cargo":"shell","moves":["rent_locker","rent_locker","end_day"]}`
  deliver(tab, spent, :missed)
  tab.type(set_aside, "glass eyes")
  expect tab.value(set_aside) == "" and tab.stored(:local, "season") == spent
}

test "a good can be set aside and cleared by keyboard, and on a phone's screen" {
  tab = dock("7")
  tab.resize(390, 800)
  tab.press_in(set_aside, "end")
  expect tab.value(set_aside) == "eye" and tab.is_focused(set_aside) and not tab.is_disabled("Undo")
  expect not tab.overflows_horizontally(css("html, .hoard"))
  tab.press("home")
  expect tab.value(set_aside) == "" and tab.is_focused(set_aside)
}
