// The end of a day is settled and saved at once, and then shown here a step at a time.
import ./game { Game, Move }
import ./port { Port }
import ./swap { Exchange }

const time_for_a_swap = 650ms
const time_for_a_rivals_move = 1s
const time_for_a_quiet_market = 2s

// The rival's moves are made again in `game`, and then the market's swaps in `port`.
pub data Scene {
  game: Game,
  port: Port,
  rival_moves: List<Move> = [],
  is_rivals_turn: Bool = false,
}

pub var scene: Scene? = none

// `dusk` is the game as the player left it, and `exchanges` are the market's.
pub action show(dusk: Game, exchanges: List<Exchange>) {
  skip if running

  var shown = Scene { game: dusk, port: dusk.port }
  while shown.game.move_rival() is some(move) {
    shown.port = shown.game.port
    shown.rival_moves.push(move)
    @scene = Scene { ..shown, is_rivals_turn: true }
    await sleep(time_for_a_rivals_move)
  }

  // The market opens even if nobody trades, or a second press would end the next day too.
  if exchanges.is_empty() {
    @scene = shown
    await sleep(time_for_a_quiet_market)
  }

  for exchange in exchanges {
    // This is only refused if another tab made a move an instant ago.
    shown.port.exchange(exchange.swap, exchange.witnesses, dealer: none) catch _ { break }
    @scene = shown
    await sleep(time_for_a_swap)
  }

  @scene = none
}

pub fn skip() {
  show.stop()
  @scene = none
}
