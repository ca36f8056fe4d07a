import ./helpers { advised, alone, follow_hints }
import ./port { Refused }
import ./wealth { Poll }

fn advised_season(seed: Int, backed: Good) -> Game {
  var game = Game(seed, backed)
  _ = follow_hints(edit game, season_days)
  game
}

fn idle_season(seed: Int, backed: Good) -> Game {
  var game = Game(seed, backed)
  while not game.is_over() { game.play(:end_day) }
  game
}

fn count_crowned(play: fn(Int, Good) -> Game fails Refused) -> Int {
  var crowned = 0
  for seed in 0..18 {
    backed = [Good.shell, :spore, :stone][seed % 3]
    if Poll(play(seed, backed).port).money() == backed { crowned += 1 }
  }

  crowned
}

test "the player's deals decide what becomes money" {
  expect count_crowned(advised_season) >= 10
  expect count_crowned(idle_season) <= 4
}

test "every suggestion is a legal move" (seed: u16, backed: Good) {
  expect advised_season(seed, backed) succeeds
}

test "no hint on the last day speaks of rent, or says to return a locker" {
  set_time_limit(120s)
  var game = advised(alone(each(1, 2, 3, 4, 5, 6), :stone), 19).replay()
  if game.allows(:rent_locker, :player) { game.play(:rent_locker) }
  while not game.is_over() {
    hint = advise(game, :player)
    expect hint.move != :return_locker and not hint.reason.text.contains("rent")
    game.play(hint.move)
  }
}

test "the rival is advised as a player who had docked with its cargo would be" (seed: u16) {
  for docked_with in [Good.shell, :spore, :stone] {
    against = Game(seed, docked_with, has_rival: true)
    expect advise(against, :rival) == advise(Game(seed, against.seat(:rival).backed), :player)
  }
}

// The figures were recorded before there was a rival.
test "a game alone plays as it always has" {
  games = List.filled_by(30, at => advised_season(at + 1, [Good.spore, :stone, :shell][at % 3]))
  expect games.sum(game => Int(game.port.log.size)) == 6635
  expect games.flat_map(game => game.port.log).sum(it => Int(it.witnesses.size)) == 49244
  expect games.sum(game => Poll(game.port).fortune(game.port.cargo_of(:player))) == 6853
}
