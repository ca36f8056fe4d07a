// Ending a day and starting a game can't be undone, so a repeated press must never do either. The
// scripts in test/ try the same on a page that's slow, and whatever turns on a press's time.
import json
import test_tabs { css, wait }
import ./diary { Diary }
import ./helpers {
  Evening, advised, alone, before_quiet_market, diary_at, dock, idle, open_at, resume,
}

with test_tabs

fn tap(began: F64, x: F64 = 0.0) -> Press { Press { x, y: 0.0, began, ended: began + 50.0 } }

test "a press repeats one that has just ended on the same spot" {
  expect not is_repeat_at([], 50.0) and not is_repeat_at([tap(0.0)], 50.0)
  expect is_repeat_at([tap(0.0), tap(550.0, x: 32.0)], 600.0)
  expect not is_repeat_at([tap(0.0), tap(551.0)], 601.0)
  expect not is_repeat_at([tap(0.0), tap(200.0, x: -33.0)], 250.0)
}

test "each click is judged by its own press, even if the page has heard of later ones" {
  made = [tap(0.0), tap(400.0), tap(800.0), tap(2000.0)]
  expect made.map(press => is_repeat_at(made, press.ended)) == [false, true, true, false]
}

test "the market plays out before the next day, and can't be opened twice" {
  tab = dock()
  tab.double_click("End the day")
  expect tab.is_visible("Day 1 of 20") and tab.is_disabled("End the day")
  wait(10s)
  expect tab.is_visible("Day 2 of 20") and not tab.is_disabled("End the day")
}

test "a double click ends just one day, even if nobody trades" {
  tab = resume(before_quiet_market())
  tab.double_click("End the day")
  expect tab.is_visible("The aliens find nothing to swap")
  wait(10s)
  expect tab.texts(css(".date strong")) == ["Day 17 of 20"]
}

test "after a double click, the bell takes a key at once" {
  tab = dock()
  tab.double_click("End the day")
  tab.press_in("Skip", "enter")
  tab.press_in("End the day", "enter")
  tab.press_in("Skip", "enter")
  expect tab.is_visible("Day 3 of 20") and not tab.is_visible("Skip")
}

test "a key that's held or hammered past the market's close makes no further move" {
  set_time_limit(120s)
  evening = each(Evening.ordinary, :quiet)
  (button, is_held) = (each("End the day", "Skip"), each(false, true))
  tab = open_at(evening)
  if button == "Skip" { tab.click("End the day") }
  tab.focus(button)
  if is_held { tab.key_down("enter") }
  for _ in 0..25 {
    if is_held { tab.key_repeat("enter") } else { tab.press("enter") }
    wait(400ms)
  }

  expect not tab.is_visible("Skip")
  expect tab.stored(:local, "season") == json.encode(idle(diary_at(evening), 1))
}

test "pressing Enter twice on New game doesn't erase the game" {
  tab = resume(advised(alone(7, :stone), 2))
  tab.press_in("New game", "enter")
  tab.press("enter")
  tab.reload()
  expect tab.texts(css(".date strong")) == ["Day 3 of 20"]
}

test "a double click makes one deal" {
  tab = dock()
  tab.click(css("[role=tab]:nth-child(2)"))
  tab.double_click("Give Krag 1 shell for 2 embers")
  expect tab.is_visible("2 deals left")
}

test "a double click on the day's last suggestion doesn't end the day" {
  tab = dock()
  while not tab.is_visible("Call it a day") { tab.click("Do it") }
  tab.click("Undo")
  tab.double_click("Do it")
  expect tab.is_visible("Call it a day") and not tab.is_visible("Skip")
  expect tab.texts(css(".hint .row > *")) == ["Press “End the day”.", "Hush"]
  tab.click("End the day")
  expect tab.is_visible("Skip")
}

test "a run of Enters on the suggestions ends no day, and the keyboard stays at the hint" {
  pause = each(0s, 1s)
  tab = dock()
  tab.focus("Do it")
  for _ in 0..10 {
    tab.press("enter")
    wait(pause)
  }

  expect tab.is_visible("Call it a day") and tab.is_visible("Day 1 of 20")
  expect tab.is_focused(css(".hint")) and not tab.is_visible("Skip")
  tab.press("tab")
  expect tab.is_focused("Hush")
}

type Slip = double_click | enter_twice | enter_held | space_twice

fn saved_after(start: Diary, label: Str, slip: Slip) -> Diary {
  tab = resume(start)
  tab.focus(label)
  match slip {
    :double_click => tab.double_click(label)
    :enter_twice => for _ in 0..2 { tab.press("enter") }
    :space_twice => for _ in 0..2 { tab.press("space") }
    :enter_held => {
      tab.key_down("enter")
      for _ in 0..4 { tab.key_repeat("enter") }
      tab.key_up("enter")
    }
  }

  text = tab.stored(:local, "season") else panic("the save has gone")
  tab.close()
  json.decode<Diary>(text)
}

fn undone(take kept: Diary) -> Diary {
  while kept.can_undo() { kept.undo() }
  kept
}

// The bell ends one day, and no other button does anything that lasts.
fn meant_by(start: Diary, label: Str) -> Diary {
  if label != "End the day" { return undone(start) }
  idle(start, 1)
}

fn before_last_suggestion() -> Diary {
  var start = advised(alone(7, :stone), 1)
  start.moves.truncate(start.moves.size - 2)
  start
}

// Returns each button on which this slip does lasting harm, with the day on which it does.
fn harmed_by(slip: Slip) -> List<(Text, Int)> {
  var harmed = List<(Text, Int)>()
  for start in [before_last_suggestion(), before_quiet_market(), advised(alone(7, :stone), 20)] {
    // These are all the buttons but the deals, the tabs and the roster's headings.
    tab = resume(start)
    labels = tab.texts(css("button:enabled:not([aria-label], [role=tab], table *)"))
    tab.close()
    expect labels.has("New game") and labels.size >= 4

    for label in labels {
      if undone(saved_after(start, label, slip)) != meant_by(start, label) {
        harmed.push((label, start.replay().day()))
      }
    }
  }

  harmed
}

test "the second half of a double click does nothing that can't be undone" {
  set_time_limit(240s)
  expect harmed_by(:double_click) == []
}

test "a key that's held or pressed twice does nothing more that can't be undone" {
  set_time_limit(240s)
  expect harmed_by(each(Slip.enter_twice, :enter_held, :space_twice)) == []
}
