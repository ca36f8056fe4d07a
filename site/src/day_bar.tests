// The controls that every day needs show whole on any screen from 320 pixels wide.
import json
import test_tabs { BrowserTab, css, open_blank_tab }
import ./diary { Diary }

with test_tabs

// A touch screen gets larger controls.
fn open_on(diary: Diary, has_touch: Bool) -> BrowserTab {
  tab = open_blank_tab()
  if has_touch { tab.add_touch_screen() }
  tab.store(:local, "season", json.encode(diary))
  tab.visit("/")
  tab
}

// Returns each selector that has something spilling out of it, or off the side of the screen.
fn cut_off(tab: BrowserTab, width: Int) -> List<Text> {
  selectors: List<Text> = [
    "html", ".day-bar", ".date", ".day-bar button", ".counter", ".desks", "[role=tab]",
  ]
  selectors.filter(
    selector => tab.overflows_horizontally(css(selector))
      or tab.bounding_boxes(css(selector)).any(box => box.x < 0.0 or box.x + box.width > F64(width))
  )
}

test "a narrow phone shows the day, the deals left, both buttons and all four tabs" {
  tab = open_on(Diary { port_number: 42 }, true)
  tab.resize(320, 568)
  expect tab.texts(css(".date > *, .day-bar button"))
    == ["Day 1 of 20", "3 deals left", "Undo", "End the day"]
  expect tab.texts(css("[role=tab]")) == ["Gather 6", "Spend 7", "Barter 35", "Subsidize 81"]
  expect cut_off(tab, 320) == []

  bar = tab.bounding_box(css(".day-bar"))
  expect bar.y >= 0.0 and bar.y + bar.height <= 568.0
}
