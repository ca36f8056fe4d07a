// What's saved of a game. The port is worked out again from the moves, so even a save that was
// edited by hand can't conjure an item or a belief. The rival's moves follow from the player's, so
// they aren't saved.
import json { Json }
import ./game { Game, Move }
import ./goods { Good }
import ./stock { Stock }

pub type PortNumber = Int where 1 <= it <= 9999, "Choose a port from 1 to 9999."

pub data Diary {
  port_number: PortNumber = 1,
  cargo: Good = :shell,
  has_rival: Bool = false,
  moves: List<Move> = [],
}

pub Diary is Json

// `left_out` has the position in the diary of each move that the rules refused.
pub data Reading { game: Game, left_out: List<Int> }

// Plays the moves, passing over any that the rules refuse.
pub fn Diary.read(self) -> Reading {
  // No save and no move can crash the rules, short of a pile of 2^56 items.
  claim never panics except [Stock.add]

  // Every move is tried, and if any is refused, that's reported.
  claim Game.play.calls.size == @moves.size
  claim result.left_out.is_empty() == not Game.play failed _

  var game = Game(@port_number, @cargo, @has_rival), left_out = List<Int>()
  for position, move in @moves {
    game.play(move) catch _ { left_out.push(position) }
  }

  Reading { game, left_out }
}

pub fn Diary.replay(self) -> Game { @read().game }

// The diary as it stood when this many days had ended.
pub fn Diary.first_days(self, days: Int) -> Diary {
  var moves = List<Move>(), ended = 0
  for move in @moves {
    if ended == days { break }
    moves.push(move)
    if move == :end_day { ended += 1 }
  }

  Diary { ..self, moves }
}

fn are_from_one_list(first: Move, second: Move) -> Bool {
  (first, second) is (:back(_), :back(_)) | (:set_aside(_), :set_aside(_))
}

// Adds a move that the rules allow. Choices in a row in one list are kept as one move, or as none
// if they end where they began.
pub fn Diary.record(edit self, move: Move) {
  // Nothing is ever dropped but a last move that was a choice from the same list.
  claim @moves == old @moves + [move] or match ((old @moves).last(), move) {
    (some(:back(_)), :back(_)) | (some(:set_aside(_)), :set_aside(_)) => {
      earlier = (old @moves)[..(old @moves).size - 1]
      @moves == earlier or @moves == earlier + [move]
    }
    else => false
  }

  if @moves.last() is some(last) and are_from_one_list(last, move) {
    before = Diary { ..self, moves: @moves[..@moves.size - 1] }.replay()

    // A choice that was refused stays in the save, like any other.
    if before.allows(last, :player) {
      _ = @moves.pop()

      // The rules refuse a choice that changes nothing.
      if not before.allows(move, :player) { return }
    }
  }

  @moves.push(move)
}

// The player's own moves involve no chance, so they can be taken back until the day ends.
pub fn Diary.can_undo(self) -> Bool { @moves.last() is some(move) and move != :end_day }

pub fn Diary.undo(edit self) {
  // It takes back just the last move, and never reopens a day whose market has been seen.
  claim match (old @moves).last() {
    none | some(:end_day) => identical(self, old self)
    some(last) => old @moves == @moves + [last]
  }

  if @can_undo() { _ = @moves.pop() }
}

test "undo goes back as far as the start of the day" {
  var diary = Diary { moves: [:rent_locker, :end_day, :rent_locker] }
  for _ in 0..3 { diary.undo() }
  expect diary.moves == [:rent_locker, :end_day]
}

expect Diary { moves: [:return_locker, :rent_locker] }.replay().seat(:player).lockers == 1
