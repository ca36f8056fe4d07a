import json
import test_tabs { BrowserTab, open_blank_tab, open_tab }
import ./advice
import ./diary { Diary, PortNumber }
import ./game { Game, Move }
import ./goods { Good, Species }
import ./swap { Swap }

// A game alone, in which the player has just docked.
pub fn alone(port_number: PortNumber, cargo: Good = :shell) -> Diary {
  Diary { port_number, cargo }
}

// A game against a rival, in which the player has just docked.
pub fn contest(port_number: PortNumber, cargo: Good = :shell) -> Diary {
  Diary { port_number, cargo, has_rival: true }
}

// The game once the player has ended this many more days, and done nothing else.
pub fn idle(take diary: Diary, days: Size) -> Diary {
  diary.moves += List.filled(days, Move.end_day)
  diary
}

// The game once the player has done as the seventh arm said, to the end of this day.
pub fn advised(take diary: Diary, last_day: Int) -> Diary {
  var game = diary.replay()
  diary.moves += follow_hints(edit game, last_day)
  diary
}

// Does as the seventh arm says to the end of this day, and returns the moves.
pub fn follow_hints(edit game: Game, last_day: Int) -> List<Move> {
  var moves = List<Move>()
  while game.day() <= last_day {
    move = advice.advise(game, :player).move
    game.play(move)
    moves.push(move)
  }

  moves
}

// It's day 16, and the deals have been made. The aliens will find nothing to swap today.
pub fn before_quiet_market() -> Diary {
  var diary = advised(alone(116, :stone), 16)
  swaps = diary.replay().port.log.size
  _ = diary.moves.pop()
  expect diary.replay().port.log.size == swaps
  diary
}

// Opens the page, and starts a game with shells.
pub fn dock(port_number: Str = "1") -> BrowserTab {
  tab = open_tab("/")
  tab.set_frame_rate(4)
  tab.type("Port number", port_number)
  tab.click("Dock with shells")
  tab
}

pub fn resume(diary: Diary) -> BrowserTab { open_save(json.encode(diary)) }

pub fn open_save(save: Str, has_touch: Bool = false) -> BrowserTab {
  tab = open_blank_tab()
  if has_touch { tab.add_touch_screen() }
  tab.store(:local, "season", save)
  tab.visit("/")
  tab.set_frame_rate(4)
  tab
}

// How a save comes to a tab. It's there as the page loads, or another tab writes it. A tab that's
// asleep misses that, and then acts on what it last saw.
pub type Arrival = loaded | heard | missed

pub fn deliver(tab: BrowserTab, save: Str, arrival: Arrival) {
  tab.store(:local, "season", save, is_heard: arrival == :heard)
  if arrival == :loaded { tab.reload() }
}

pub fn pass_days(tab: BrowserTab, days: Int) {
  for _ in 0..days {
    tab.click("End the day")
    if tab.is_visible("Skip") { tab.click("Skip") }
  }
}

pub type Evening = ordinary | quiet | last

// The day's deals have been made, so the seventh arm says to end it.
pub fn diary_at(evening: Evening) -> Diary {
  if evening == :quiet { return before_quiet_market() }
  var diary = advised(alone(7, :stone), if evening == :last { 20 } else { 2 })
  _ = diary.moves.pop()
  diary
}

pub fn open_at(evening: Evening) -> BrowserTab {
  tab = resume(diary_at(evening))
  tab.click("Ask your seventh arm")
  tab
}

pub fn trade(seller: Species, paid: Good, bought: Good, lot: Int) -> Move {
  :deal(Swap { seller, paid, bought, terms: :haggled(lot) })
}
