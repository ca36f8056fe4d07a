// The bell is disabled while the market is open, and Skip goes when it closes, so either way the
// keyboard loses its place. This gives it a new one, where a repeated key does nothing.
import ./session

// The focus may still be on the disabled bell, or where it was put this morning.
fn has_focus_moved() -> Bool {
  Window.find("body :not(#bell, #counter-top)", "id").any(((_, is_focused)) => is_focused)
}

pub view KeepPlace() {
  var has_market_opened = false

  task follow_market {
    restart on session.is_market_open

    if session.is_market_open {
      @has_market_opened = true

      // On a phone, the station is usually off the screen by now.
      Window.scroll_into_view("stage")
    } else if @has_market_opened or session.game.is_over() {
      await next_draw()
      if has_focus_moved() { return }
      Window.focus(if session.game.is_over() { "ending" } else { "counter-top" })
    }
  }
}
