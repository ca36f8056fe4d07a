// The game that's being played, which is kept in the browser and is the same in every tab.
import storage
import ./diary { Diary, PortNumber }
import ./game { Move }
import ./goods { Good }
import ./playback
import ./wealth { Poll }

const save_key = "season"

live saved = storage.slot(save_key, Diary {}, on.outside_change: playback.skip())
live reading = @saved.value.read()
live settled = @reading.game

pub live diary = @saved.value
pub live is_save_unreadable = @saved.is_unreadable
pub live has_docked = @saved.found is not none and not @is_save_unreadable
pub live left_out = @reading.left_out
pub live is_market_open = playback.scene is not none
pub live is_rivals_turn = playback.scene?.is_rivals_turn else false

// The game and the port as they're to be shown, which lag behind while the market is open.
pub live game = playback.scene?.game else @settled
pub live port = playback.scene?.port else @settled.port
pub live poll = Poll(@port)
pub live player = @game.seat(:player)
pub live rival = @game.rival()

// The moves of the rival's latest turn, and the swaps of the open market, as far as they've played.
pub live rival_moves = playback.scene?.rival_moves else @settled.dawn().rival_moves
pub live market_swaps = @port.log[@game.port.log.size..]

pub fn dock(port_number: PortNumber, cargo: Good, has_rival: Bool) {
  playback.skip()
  fresh = Diary { port_number, cargo, has_rival }
  @saved.set(fresh)

  // The slot leaves an unreadable save in place if storage is full, or if it already had this
  // value.
  if @is_save_unreadable {
    _ = Storage.set(:local, save_key, none)
    @saved.read_again()
    @saved.set(fresh)
  }
}

// Whatever acts on the save calls this first. A tab that slept may have missed a write, and mustn't
// save over one that it can't read.
pub fn catch_up() { @saved.read_again() }

pub fn allows(move: Move) -> Bool {
  @has_docked and not @is_market_open and @game.allows(move, :player)
}

pub fn play(move: Move) {
  proved require move != :end_day

  catch_up()
  if allows(move) { @saved.change(it => it.record(move)) }
}

pub fn ring_bell() {
  catch_up()
  if not allows(:end_day) { return }

  dusk = copy @settled
  @saved.change(it => it.moves.push(:end_day))
  evening = @settled.port.log[dusk.port.log.size..]
  playback.show(dusk, evening.filter(exchange => exchange.dealer is none))
}

pub fn undo() {
  catch_up()
  if @has_docked and @diary.can_undo() { @saved.change(it => it.undo()) }
}
