// The game that's being played, which is kept in the browser and is the same in every tab.
import storage
import ./diary { Diary, PortNumber }
import ./game { Game, Move }
import ./goods { Good }
import ./port { Port }
import ./wealth { Poll }

const save_key = "season"
const time_for_a_swap = 650ms
const time_for_a_rivals_move = 1s
const time_for_a_quiet_market = 2s

// The end of a day is settled and saved at once, and then shown a step at a time. The rival's moves
// are made again in `game`, and then the market's swaps in `port`.
data Playback { game: Game, port: Port, rival_moves: List<Move> = [], is_rivals_turn: Bool = false }

var playback: Playback? = none

live saved = storage.slot(save_key, Diary {}, on.outside_change: skip_market())
live reading = @saved.value.read()
live settled = @reading.game

pub live diary = @saved.value
pub live is_save_unreadable = @saved.is_unreadable
pub live has_docked = @saved.found is not none and not @is_save_unreadable
pub live left_out = @reading.left_out
pub live is_market_open = @playback is not none
pub live is_rivals_turn = @playback?.is_rivals_turn else false

// The game and the port as they're to be shown, which lag behind while the market is open.
pub live game = @playback?.game else @settled
pub live port = @playback?.port else @settled.port
pub live poll = Poll(@port)
pub live player = @game.seat(:player)
pub live rival = @game.rival()

// The moves of the rival's latest turn, and the swaps of the open market, as far as they've played.
pub live rival_moves = @playback?.rival_moves else @settled.dawn().rival_moves
pub live market_swaps = @port.log[@game.port.log.size..]

pub fn dock(port_number: PortNumber, cargo: Good, has_rival: Bool) {
  skip_market()
  fresh = Diary { port_number, cargo, has_rival }
  @saved.set(fresh)

  // The slot leaves an unreadable save in place if storage is full, or if it already had this
  // value.
  if @is_save_unreadable {
    _ = Storage.set(:local, save_key, none)
    @saved.read_again()
    @saved.set(fresh)
  }
}

// A tab that slept may have missed a write.
pub fn catch_up() { @saved.read_again() }

pub fn allows(move: Move) -> Bool {
  @has_docked and not @is_market_open and @game.allows(move, :player)
}

// This, `ring_bell` and `undo` look at the save first. A tab that slept may have missed a write,
// and mustn't save over one that it can't read.
pub fn play(move: Move) {
  proved require move != :end_day

  @saved.read_again()
  if allows(move) { @saved.change(it => it.record(move)) }
}

pub fn ring_bell() {
  @saved.read_again()
  if allows(:end_day) { end_day() }
}

pub fn undo() {
  @saved.read_again()
  if @has_docked and @diary.can_undo() { @saved.change(it => it.undo()) }
}

action end_day() {
  skip if running

  var shown = Playback { game: @settled, port: @settled.port }
  @saved.change(it => it.moves.push(:end_day))
  exchanges = @settled.port.log[shown.port.log.size..].filter(exchange => exchange.dealer is none)

  while shown.game.move_rival() is some(move) {
    shown.port = shown.game.port
    shown.rival_moves.push(move)
    @playback = Playback { ..shown, is_rivals_turn: true }
    await sleep(time_for_a_rivals_move)
  }

  // The market opens even if nobody trades, or a second press would end the next day too.
  if exchanges.is_empty() {
    @playback = shown
    await sleep(time_for_a_quiet_market)
  }

  for exchange in exchanges {
    // This is only refused if another tab made a move an instant ago.
    shown.port.exchange(exchange.swap, exchange.witnesses, exchange.dealer) catch _ { break }
    @playback = shown
    await sleep(time_for_a_swap)
  }

  @playback = none
}

pub fn skip_market() {
  end_day.stop()
  @playback = none
}
