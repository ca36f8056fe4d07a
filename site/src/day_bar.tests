// The controls that every day needs show whole on any screen from 320 pixels wide.
import json
import test_tabs { BrowserTab, css, open_blank_tab }
import ./helpers { advised, alone, contest, open_save }

with test_tabs

// Returns each selector that has something spilling out of it, or off the side of the screen.
fn cut_off(tab: BrowserTab, width: Int) -> List<Text> {
  selectors: List<Text> = [
    "html", ".day-bar", ".date", ".day-bar button", ".counter", ".desks", "[role=tab]",
  ]
  selectors.filter(
    selector => tab.overflows_horizontally(css(selector))
      or tab.bounding_boxes(css(selector)).any(box => box.x < 0.0 or box.x + box.width > F64(width))
  )
}

test "a narrow phone shows the day, the deals left, both buttons and all four tabs" {
  tab = open_save(json.encode(alone(42)), has_touch: true)
  tab.resize(320, 568)
  expect tab.texts(css(".date > *, .day-bar button"))
    == ["Day 1 of 20", "3 deals left", "Undo", "End the day"]
  expect tab.texts(css("[role=tab]")) == ["Gather 6", "Spend 7", "Barter 35", "Subsidize 81"]
  expect cut_off(tab, 320) == []

  bar = tab.bounding_box(css(".day-bar"))
  expect bar.y >= 0.0 and bar.y + bar.height <= 568.0
}

// Port 24 opens with the longest counts of the first 150 ports, and day 20 has the longest date. A
// touch screen gets larger controls.
test "nothing is cut off at any width, with a finger or a mouse, early or late in a season" {
  set_time_limit(120s)
  diary = each(alone(24, :stone), advised(contest(7), 19))
  tab = open_save(json.encode(diary), has_touch: each(true, false))
  var faults = List<(Int, List<Text>)>()
  for width in List.filled_by(14, step => 320 + 8 * step) + [600, 767, 768, 1152, 1280] {
    tab.resize(width, 568)
    found = cut_off(tab, width)
    if not found.is_empty() { faults.push((width, found)) }
  }

  expect faults == []
}
