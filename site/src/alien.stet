// One species' trader, and how it decides what to accept.
import ./goods { Good, Species }
import ./memory { Memory }
import ./stock { Stock }

// How many items one item can fetch.
pub type Lot = Int where 1 <= it <= 3

pub data Alien { species: Species, need: Good, hold: Stock, memory: Memory }

// An alien uses up one item each night, so it stops looking once it has one.
pub fn Alien.needs(self, good: Good) -> Bool {
  claim result == (good == @need and @hold.count(good) == 0)

  good == @need and not @hold.has(good)
}

// Whether the alien would take `offered` in exchange for `asked`.
pub fn Alien.accepts(self, offered: Good, asked: Good) -> Bool {
  claim if result {
    (offered == @need and @hold.count(offered) == 0)
      or @memory.belief(offered) > @memory.belief(asked)
  }

  // It's never talked out of what it lives on, and never turns that down while it has none.
  claim if asked == @need { not result }
  claim if offered == @need and asked != @need and @hold.count(@need) == 0 { result }

  // It does trade up, unless it has seen some good over three times as often as the one offered.
  spec belief = @memory.belief(offered)
  spec is_busy = every good: Good { @memory.belief(good) <= 3 * belief }
  claim if asked != @need and belief > @memory.belief(asked) and is_busy { result }

  asked != @need and (@needs(offered) or @finds_easier(offered, asked))
}

// A good that's seen under a third as often as the busiest isn't worth the trouble. This is what
// starves the last side trades, and turns the web into a star.
fn Alien.finds_easier(self, offered: Good, asked: Good) -> Bool {
  belief = @memory.belief(offered)
  belief > @memory.belief(asked) and belief * 3 >= @memory.strongest_belief()
}

// How many of `asked` a speculator can haggle out of the alien for one `offered`, if it accepts.
pub fn Alien.best_lot(self, offered: Good, asked: Good) -> Lot {
  // It's one item and the extras. Only an extra is ever held back, and only one.
  spec is_wanted = (offered == @need and @hold.count(offered) == 0) or @memory.trusted() == offered
  spec extras = [is_wanted, asked == @species.makes].count(is_earned => is_earned)
  spec held_back = if @memory.trusted() == asked { min(extras, 1) } else { 0 }
  claim result == 1 + extras - held_back

  trusted = @memory.trusted()
  var lot = 1
  if @needs(offered) or trusted == offered { lot += 1 }
  if asked == @species.makes { lot += 1 }
  if trusted == asked and lot > 1 { lot -= 1 }
  lot
}

pub fn Alien.lot_on_offer(self, offered: Good, asked: Good) -> Int {
  min(Int(@best_lot(offered, asked)), @hold.count(asked))
}
