import ./deals
import ./helpers { contest, idle }
import ./market
import ./swap { Swap }

// Two days in port 7, as the page saved them.
const two_days = `{"port_number":7,"cargo":"stone","moves":[`
  + `{"deal":{"seller":"dromm","paid":"spore","bought":"stone","terms":{"haggled":3}}},`
  + `"rent_locker",`
  + `{"deal":{"seller":"dromm","paid":"spore","bought":"stone","terms":{"haggled":2}}},`
  + `{"deal":{"seller":"isk","paid":"stone","bought":"frost","terms":{"haggled":3}}},`
  + `"end_day",`
  + `{"deal":{"seller":"isk","paid":"stone","bought":"frost","terms":{"haggled":3}}},`
  + `{"deal":{"seller":"isk","paid":"stone","bought":"tear",`
  + `"terms":{"subsidized":["zizz","frost"]}}},`
  + `{"deal":{"seller":"krag","paid":"stone","bought":"shell",`
  + `"terms":{"subsidized":["nib","frost"]}}},`
  + `"end_day"]}`

// The figures were recorded from the first version. If they change, so do people's saved games.
test "a saved game plays out as it did when it was saved" {
  var port = copy idle(json.decode<Diary>(two_days), 18).replay().port
  expect port.log.size == 206 and port.log.sum(exchange => Int(exchange.witnesses.size)) == 1599

  // That version had a night after the last market.
  market.pass_night(edit port)
  expect port.aliens.map(alien => alien.hold.total()) == [8, 7, 8, 6, 7, 6, 7, 6, 7, 10, 7, 6]
}

test "a save that was edited by hand gains no fourth deal, and no twenty-first day" {
  var diary = json.decode<Diary>(two_days)
  _ = diary.moves.pop()
  port = diary.replay().port
  diary.moves.push(:deal(deals.trades(port, 0, :player)[0]))
  expect diary.replay().port == port

  ended = idle(diary, 19).replay()
  expect ended.is_over() and idle(diary, 20).replay().port == ended.port
}

test "a save from before there was a rival is a game alone" {
  expect json.decode<Diary>(two_days).replay().rival() is none
}

test "a save keeps its rival, whose turn follows from the moves that are left after an undo" {
  passed = idle(contest(42), 1)
  deal = Move.deal(Swap { seller: :ooloo, paid: :spore, bought: :shell, terms: :haggled(2) })
  var diary = json.decode<Diary>(json.encode(Diary { ..passed, moves: [deal] }))
  expect Diary { ..diary, moves: [deal, :end_day] }.replay().dawn().rival_moves
    != passed.replay().dawn().rival_moves

  diary.undo()
  diary.moves.push(:end_day)
  expect diary.replay().port == passed.replay().port

  diary.undo()
  expect diary == passed
}

test "a save keeps what's set aside, and that it was cleared" {
  save =
    `{"port_number":7,"cargo":"shell","moves":[{"set_aside":"eye"},"end_day",{"set_aside":null}]}`
  var diary = json.decode<Diary>(save)
  expect json.decode<Diary>(json.encode(diary)) == diary
  expect diary.read().left_out == [] and diary.replay().seat(:player).aside is none
  diary.undo()
  expect diary.replay().seat(:player).aside == :eye
}

// With so few goods, choices often come back to where they began.
type Pick = shell | eye | neither
type Step = back(Pick) | set_aside(Pick) | deal | rent_locker | end_day | undo
type Steps = List<Step> where it.size <= 30

fn move_for(step: Step, game: Game) -> Move? {
  match step {
    :back(pick) => Move.back(Good.from_name(pick.name) else :bone)
    :set_aside(pick) => Move.set_aside(Good.from_name(pick.name))
    :deal => Move.deal(try deals.trades(game.port, game.room(:player), :player).first())
    :rent_locker => Move.rent_locker
    :end_day => Move.end_day
    :undo => none
  }
}

// What one Undo should bring back, and which list was being chosen from, if any.
data Mark { before: Game, list: Text? }

test "each Undo takes back one move, or one whole run of choices in a list" (steps: Steps) {
  var diary = Diary { port_number: 7 }
  var game = diary.replay(), marks = List<Mark>()
  for step in steps {
    if step == :undo {
      diary.undo()
      if marks.pop() is some(mark) { game = mark.before }
    } else if move_for(step, game) is some(move) and game.allows(move, :player) {
      list: Text? = match step {
        :back(_) => "backing"
        :set_aside(_) => "aside"
        else => none
      }

      if list is none or marks.last()?.list != list { marks.push(Mark { before: game, list }) }
      diary.record(move)
      game.play(move)
      if list is not none and marks.last()?.before.seat(:player) == game.seat(:player) {
        _ = marks.pop()
      }

      if move == :end_day { marks.clear() }
    }

    reading = diary.read()
    expect reading.game.seat(:player) == game.seat(:player) and reading.game.port == game.port
    expect reading.left_out == [] and diary.can_undo() == not marks.is_empty()
  }
}

test "a new choice doesn't replace one that the rules left out" {
  var diary = Diary { port_number: 7, moves: [:set_aside(:bone)] }
  diary.record(:set_aside(:eye))
  expect diary.moves == [:set_aside(:bone), :set_aside(:eye)] and diary.read().left_out == [0]
}
