// The page never leaves out a saved move, or passes over a save, without saying so.
import json
import test_tabs { BrowserTab, css, open_blank_tab, open_tab, wait }
import ./diary { Diary }
import ./game { Game, Move }
import ./helpers { Arrival, advised, alone, deliver, idle, open_save, pass_days, resume }

with test_tabs

const unreadable = "Your saved game couldn't be read. Docking starts a new one in its place."

test "a move that's left out is reported, until the notice is dismissed" {
  tab = open_save(`{"port_number":7,"cargo":"stone","moves":["return_locker","end_day"]}`)
  wait(1m)
  expect tab.is_visible("Day 2 of 20")
  expect tab.is_visible("1 move was left out of your saved game, as today's rules don't allow it.")

  tab.click("Dismiss")
  tab.click("Rent a locker")
  pass_days(tab, 1)
  expect tab.is_visible("Day 3 of 20") and tab.count(css(".toast")) == 0
}

test "a first visit and a sound save get neither message" {
  first = open_tab("/", browser: "new")
  expect first.is_visible("Dock with shells")
  expect not first.is_visible(unreadable) and first.count(css(".toast")) == 0

  tab = open_save(`{"port_number":7,"cargo":"stone","moves":["end_day"]}`)
  expect tab.is_visible("Day 2 of 20") and tab.count(css(".toast")) == 0
  expect tab.count(css(".rival, .mooring")) == 0
  tab.click("New game")
  expect not tab.is_visible(unreadable) and tab.is_checked("Play alone")
}

test "a save that was edited to dock with another good opens, and its rival backs shells" {
  tab = open_save(`{"port_number":7,"cargo":"cog","has_rival":true,"moves":[]}`)
  expect not tab.is_visible(unreadable) and tab.count(css(".toast")) == 0
  expect tab.texts(css(".ledger .named")) == ["3 cogs", "2 embers"]
  expect tab.texts(css(".rival dd .named")) == ["shells", "3 shells", "2 glass eyes"]
}

test "a damaged save leads to a new game" {
  tab = open_blank_tab()
  tab.store(:local, "season", `{"port_number": -5}`)
  tab.visit("/")
  tab.click("Dock with shells")
  expect tab.is_visible("Day 1 of 20")
}

test "a save that can't be read is reported, and is untouched until the player docks" {
  save = `{"port_number": -5}`
  tab = open_save(save)
  expect tab.is_visible(unreadable)
  tab.reload()
  expect tab.is_visible(unreadable) and tab.stored(:local, "season") == save

  tab.click("Dock with shells")
  expect tab.is_visible("Day 1 of 20")
  for _ in 0..2 {
    tab.click("New game")
    expect not tab.is_visible(unreadable)
    tab.reload()
  }
}

fn count_refused(diary: Diary) -> Int {
  var season = Game(diary.port_number, diary.cargo), refused = 0
  for move in diary.moves {
    if season.allows(move, :player) { season.play(move) } else { refused += 1 }
  }

  refused
}

// The number that each notice begins with.
fn reported(tab: BrowserTab) -> List<Int> {
  tab.texts(css(".toast")).filter_map(notice => notice.cut(' ').0.to_int())
}

type Moves = List<Move> where it.size <= 12

test "each refused move is counted, in a save that's loaded or comes from another tab" (
  moves: Moves,
  is_from_another_tab: Bool,
) {
  set_time_limit(120s)
  diary = Diary { moves }
  tab = resume(if is_from_another_tab { Diary {} } else { diary })
  if is_from_another_tab { tab.store(:local, "season", json.encode(diary)) }
  expect reported(tab) == [count_refused(diary)].filter(count => count > 0)
}

test "the notice is for one save, so another brings it back, and a new game takes it away" {
  tab = resume(Diary { moves: [:return_locker] })
  tab.click("Dismiss")
  tab.store(:local, "season", json.encode(Diary { moves: [:return_locker, :end_day] }))
  expect reported(tab) == []
  tab.store(:local, "season", json.encode(Diary { moves: [:end_day, :return_locker] }))
  expect reported(tab) == [1]
  tab.click("Dismiss")
  tab.store(:local, "season", json.encode(Diary {
    has_rival: true,
    moves: [:end_day, :return_locker],
  }))

  expect reported(tab) == [1]
  tab.store(:local, "season", json.encode(idle(alone(1), 23)))
  expect reported(tab) == [3]

  tab.click("Play again")
  tab.click("Dock with shells")
  expect reported(tab) == []
}

test "any save that can't be read is reported and kept, however it comes" {
  set_time_limit(120s)
  whole = json.encode(advised(alone(7, :stone), 1))
  save = each("", "null", `{"cargo":"gold"}`, `{"moves":["fly"]}`, whole[..whole.size - 1])
  arrival = each(Arrival.loaded, :heard, :missed)
  tab = resume(Diary { moves: [:rent_locker] })
  deliver(tab, save, arrival)
  if arrival == :missed { tab.click(each("Undo", "Return one", "End the day")) }
  expect tab.is_visible(unreadable) and tab.stored(:local, "season") == save

  // This is the same diary that stands in for one that can't be read.
  tab.type("Port number", "1")
  tab.click("Dock with shells")
  expect not tab.is_visible(unreadable) and tab.stored(:local, "season") == json.encode(Diary {})
}

test "a move that another tab has made impossible is either not saved, or reported" {
  tab = resume(Diary { moves: [:rent_locker] })
  deliver(tab, json.encode(Diary {}), :missed)
  tab.click("Return one")
  saved = json.decode<Diary>(tab.stored(:local, "season") else panic("the save has gone"))
  expect reported(tab).sum() == count_refused(saved)
}

test "a new game can be played in place of an unreadable one, even if storage is full" {
  tab = open_save("null")
  tab.set_storage_full(true)
  tab.type("Port number", each("1", "2"))
  tab.click("Dock with shells")
  for _ in 0..2 { tab.click("Rent a locker") }
  expect tab.is_visible("5 of 35 places filled") and not tab.is_visible(unreadable)
  expect tab.has_text(css("body"), "Your changes couldn't be saved on this device.")
}
