import json
import test_tabs { BrowserTab, open_blank_tab, open_tab }
import ./advice
import ./diary { Diary, PortNumber }
import ./game { Move }
import ./goods { Good }

// Opens the page, and starts a game with shells.
pub fn dock(port_number: Str = "1") -> BrowserTab {
  tab = open_tab("/")
  tab.set_frame_rate(4)
  tab.type("Port number", port_number)
  tab.click("Dock with shells")
  tab
}

// A game against a rival, in which the player docked with shells and has only ended days.
pub fn idle_contest(days: Size, port_number: PortNumber = 7) -> Diary {
  Diary { port_number, has_rival: true, moves: List.filled(days, Move.end_day) }
}

pub fn pass_days(tab: BrowserTab, days: Int) {
  for _ in 0..days {
    tab.click("End the day")
    if tab.is_visible("Skip") { tab.click("Skip") }
  }
}

// A game in which the player has done as the seventh arm said for this many days.
pub fn advised_diary(days: Int, port_number: PortNumber = 7) -> Diary {
  follow_hints(Diary { port_number, cargo: :stone }, days)
}

// The same, against a rival.
pub fn contested_diary(days: Int, port_number: PortNumber = 7, cargo: Good = :shell) -> Diary {
  follow_hints(Diary { port_number, cargo, has_rival: true }, days)
}

fn follow_hints(take diary: Diary, days: Int) -> Diary {
  var game = diary.replay()
  while game.day() <= days {
    move = advice.advise(game).move
    game.play(move)
    diary.moves.push(move)
  }

  diary
}

// It's day 16, and the deals have been made. The aliens will find nothing to swap today.
pub fn before_quiet_market() -> Diary {
  var diary = advised_diary(16, port_number: 116)
  swaps = diary.replay().port.log.size
  _ = diary.moves.pop()
  expect diary.replay().port.log.size == swaps
  diary
}

pub fn resume(diary: Diary) -> BrowserTab { open_save(json.encode(diary)) }

pub fn open_save(save: Str) -> BrowserTab {
  tab = open_blank_tab()
  tab.store(:local, "season", save)
  tab.visit("/")
  tab.set_frame_rate(4)
  tab
}
