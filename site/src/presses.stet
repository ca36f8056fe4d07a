// Tells the second half of a double tap or click from a press that's meant. Stet drops most of
// those by itself, but it times them as they're handled, and a slow page handles them far apart.
import browser

const double_press_ms = 500.0

// A finger never comes down on quite the same pixel.
const spot_radius = 32.0

// The times are when the player made the press. A select's list hides its presses from the page, so
// a press that opens one lasts until the choice is made, and may end anywhere.
data Press { x: F64, y: F64, began: F64, ended: F64, opens_list: Bool = false }

fn Press.repeats(self, earlier: Press) -> Bool {
  is_on_spot = (@x - earlier.x).hypot(@y - earlier.y) <= spot_radius
  @began - earlier.ended <= double_press_ms and (is_on_spot or earlier.opens_list)
}

// A busy page may hear of later presses before it gets a click, so the click is matched by its
// time.
fn is_repeat_at(presses: [Press], clicked: F64) -> Bool {
  own = presses.find_last_where(press => press.began <= clicked) else return false
  own > 0 and presses[own].repeats(presses[own - 1])
}

var presses = List<Press>()

// Only the window hears every press, including one on a dialog's backdrop or a notice of Stet's.
task listen {
  window.on_pointerdown(event => begin(event), capture: true)

  // A press outside the page's own element, as on such a notice, counts as ending when it began.
  window.on_pointerup(event => if event.target_element?.closest(".page") is not none { end(event) })
  window.on_change(event => if @presses.last()?.opens_list == true { end(event) })
}

fn begin(event: browser.PointerEvent) {
  (x, y, now) = (event.client_x, event.client_y, event.time_stamp)
  opens_list = event.target_element?.tag_name == "SELECT"
  @presses.push(Press { x, y, began: now, ended: now, opens_list })
}

fn end(event: browser.Event) {
  if edit @presses.last() is some(press) { press.ended = event.time_stamp }
}

// What can't be undone asks this. The times are the browser's own, so a page test's `wait` doesn't
// part two presses. A click that comes from the keyboard has a count of 0.
pub fn is_repeat(click: PointerEvent) -> Bool {
  if click.click_count == 0 { return false }
  own = browser.event_of(click.handle) else panic("the click is over")
  is_repeat_at(@presses, own.time_stamp)
}

// A deal asks only this, which goes by the browser's count of clicks. `is_repeat` would also ignore
// a quick press on the next row, and a deal can be undone, so it needs no such care.
pub fn is_double_click(click: PointerEvent) -> Bool { click.click_count > 1 }
