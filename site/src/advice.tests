import ./port { Refused }
import ./wealth { Poll }

fn advised_season(seed: Int, backed: Good) -> Game {
  var game = Game(seed, backed)
  while not game.is_over() { game.play(advise(game).move) }
  game
}

fn idle_season(seed: Int, backed: Good) -> Game {
  var game = Game(seed, backed)
  while not game.is_over() { game.play(:end_day) }
  game
}

fn count_crowned(play: fn(Int, Good) -> Game fails Refused) -> Int {
  var crowned = 0
  for seed in 0..18 {
    backed = [Good.shell, :spore, :stone][seed % 3]
    if Poll(play(seed, backed).port).money() == backed { crowned += 1 }
  }

  crowned
}

test "the player's deals decide what becomes money" {
  expect count_crowned(advised_season) >= 10
  expect count_crowned(idle_season) <= 4
}

test "every suggestion is a legal move" (seed: u16, backed: Good) {
  expect advised_season(seed, backed) succeeds
}
