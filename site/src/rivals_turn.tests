import ./helpers { trade }
import ./port { in_rivals_place }

test "the rival moves before the market, and pays its own rent" {
  var game = Game(7, :shell, has_rival: true)
  game.play(:end_day)
  subsidy = Swap { seller: :isk, paid: :spore, bought: :tear, terms: :subsidized(:zizz, :stone) }
  expect game.dawn().rival_moves == [
    trade(:murl, :feather, :spore, 3),
    :rent_locker,
    trade(:dromm, :spore, :stone, 3),
    :deal(subsidy),
  ]

  evening = game.port.log[game.dawns[0].swaps_so_far..]
  expect evening[..3].all(it => it.dealer == :rival) and evening[3..].all(it => it.dealer is none)
  expect evening[0].witnesses == [:tokk, :murl, :vee] and evening[2].witnesses.size == 12

  expect game.dawn().rent_of(:rival) == [:stone] and game.dawn().rent_of(:player) == []
  expect game.port.cargo_of(:rival)
    == Stock.holding(List.filled(5, Good.spore) + [:stone, :feather])
  expect game.rival() == Seat { backed: :spore, deals_left: 3, lockers: 1 }
  expect game.port.cargo_of(:player) == Stock.holding([:shell, :shell, :shell, :eye, :eye])
  expect game.seat(:player) == Seat { backed: :shell, deals_left: 3, lockers: 0 }
}

test "the rival finds the port as the player's deals left it" {
  var quiet = Game(42, :shell, has_rival: true), busy = copy quiet
  quiet.play(:end_day)
  busy.play(trade(:ooloo, :spore, :shell, 2))
  busy.play(:end_day)

  (murl, krag) = (trade(:murl, :tear, :spore, 3), trade(:krag, :spore, :ember, 2))
  expect quiet.dawn().rival_moves.filter(move => move is :deal(_))
    == [murl, trade(:ooloo, :spore, :shell, 2), krag]
  expect busy.dawn().rival_moves.filter(move => move is :deal(_))
    == [murl, krag, trade(:isk, :spore, :frost, 2)]
}

// Ends the day as a player alone would, who had the rival's seat and followed every hint. Then it
// ends the real day, and expects the rival to have fared just the same.
fn end_day_against_model(edit game: Game) {
  var model = Game {
    port: in_rivals_place(game.port),
    seats: [game.seat(:rival)],
    dawns: game.dawns,
    rng: game.rng,
  }

  var moves = List<Move>()
  while model.day() == game.day() {
    moves.push(advise(model, :player).move)
    model.play(advise(model, :player).move)
  }

  game.play(:end_day)
  expect game.dawn().rival_moves + [:end_day] == moves
  expect game.rival() == model.seat(:player)
    and game.dawn().rent_of(:rival) == model.dawn().rent_of(:player)
  port = in_rivals_place(game.port)
  expect port.aliens == model.port.aliens and port.log == model.port.log
  expect port.cargo_of(:player) == model.port.cargo_of(:player)

  // The model has nobody to pay the real player's rent.
  expect port.rent_paid == model.port.rent_paid.plus(Stock.holding(game.dawn().rent_of(:player)))
}

test "every evening, the rival fares just as a player who followed the hints in its place" (
  seed: u16,
  backed: Good,
  days_of_play: u8,
) {
  set_time_limit(120s)
  var game = Game(seed, backed, has_rival: true)
  while not game.is_over() {
    while game.day() <= days_of_play and advise(game, :player).move != :end_day {
      game.play(advise(game, :player).move)
    }

    end_day_against_model(edit game)
  }
}
