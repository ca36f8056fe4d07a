// Ending a day and starting a game can't be undone, so a slip of the finger must never do either.
import json
import test_tabs { css }
import ./helpers { advised, alone, before_quiet_market, idle, resume }

with test_tabs

type Slip = double_click | enter_twice | enter_held | space_twice

fn saved_after(start: Diary, label: Str, slip: Slip) -> Diary {
  tab = resume(start)
  tab.focus(label)
  match slip {
    :double_click => tab.double_click(label)
    :enter_twice => for _ in 0..2 { tab.press("enter") }
    :space_twice => for _ in 0..2 { tab.press("space") }
    :enter_held => {
      tab.key_down("enter")
      for _ in 0..4 { tab.key_repeat("enter") }
      tab.key_up("enter")
    }
  }

  text = tab.stored(:local, "season") else panic("the save has gone")
  tab.close()
  json.decode<Diary>(text)
}

fn undone(take kept: Diary) -> Diary {
  while kept.can_undo() { kept.undo() }
  kept
}

// The bell ends one day, and no other button does anything that lasts.
fn meant_by(start: Diary, label: Str) -> Diary {
  if label != "End the day" { return undone(start) }
  idle(start, 1)
}

fn before_last_suggestion() -> Diary {
  var start = advised(alone(7, :stone), 1)
  start.moves.truncate(start.moves.size - 2)
  start
}

// Returns each button on which this slip does lasting harm, with the day on which it does.
fn harmed_by(slip: Slip) -> List<(Text, Int)> {
  var harmed = List<(Text, Int)>()
  for start in [before_last_suggestion(), before_quiet_market(), advised(alone(7, :stone), 20)] {
    // These are all the buttons but the deals, the tabs and the roster's headings.
    tab = resume(start)
    labels = tab.texts(css("button:enabled:not([aria-label], [role=tab], table *)"))
    tab.close()
    expect labels.has("New game") and labels.size >= 4

    for label in labels {
      if undone(saved_after(start, label, slip)) != meant_by(start, label) {
        harmed.push((label, start.replay().day()))
      }
    }
  }

  harmed
}

test "the second half of a double click does nothing that can't be undone" {
  set_time_limit(240s)
  expect harmed_by(:double_click) == []
}

test "a key that's held or pressed twice does nothing more that can't be undone" {
  set_time_limit(240s)
  expect harmed_by(each(Slip.enter_twice, :enter_held, :space_twice)) == []
}
