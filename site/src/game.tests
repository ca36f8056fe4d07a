import ./deals

// Ooloo makes shells, and the player starts with two of what it needs.
fn buy_shells(game: Game, lot: Int) -> Move {
  paid = game.port.alien(:ooloo).need
  :deal(Swap { seller: :ooloo, paid, bought: :shell, terms: :haggled(lot) })
}

test "a trade uses a deal, and the next day brings three more" {
  var game = Game(1, :shell)
  game.play(buy_shells(game, 3))
  expect game.port.cargo.count(:shell) == 6 and game.room() == 0 and game.player.deals_left == 2
  game.play(:end_day)
  expect game.day() == 2 and game.player.deals_left == 3
}

test "a lot that doesn't fit needs a locker, which can't be returned while it's in use" {
  var game = Game(1, :shell)
  game.play(buy_shells(game, 3))
  game.play(:end_day)
  expect not game.allows(buy_shells(game, 2)) and game.allows(buy_shells(game, 1))
  game.play(:rent_locker)
  expect game.allows(:return_locker)
  game.play(buy_shells(game, 2))
  expect game.room() == 13 and not game.allows(:return_locker)
}

test "rent takes the backed good after the others, and lockers that can't be paid for are lost" {
  var game = Game(1, :shell)
  spare = game.port.alien(:ooloo).need
  for _ in 0..3 { game.play(:rent_locker) }
  expect not game.allows(:rent_locker)

  game.play(:end_day)
  expect game.dawns[1].rent == [spare, spare, :shell] and game.player.lockers == 3
  game.play(:end_day)
  expect game.dawns[2].rent == [:shell, :shell] and game.player.lockers == 2
}

test "nothing can be done after the twentieth day" (move: Move) {
  var game = Game(1, :spore)
  for _ in 0..20 { game.play(:end_day) }
  expect game.is_over() and not game.allows(move)
}

test "the player docks in a port that has no money" (seed: u32, backed: Good) {
  expect Poll(Game(seed, backed).port).money() is none
}

test "a fourth deal is refused, whatever other moves come between" {
  var game = Game(1, :shell)
  for other in [Move.rent_locker, :back(:cog), :rent_locker] {
    game.play(:deal(deals.trades(game.port, 0)[0]))
    game.play(other)
  }

  game.play(:return_locker)
  fourth = deals.trades(game.port, 0)[0]
  expect game.port.allows(fourth)
  expect game.play(:deal(fourth)) fails Refused {}
}

test "the rival docks with three of its good, and two of what that good's maker needs" {
  (docked_with, backed, needed) =
    each((Good.shell, Good.spore, Good.feather), (:spore, :stone, :spore), (:stone, :shell, :eye))
  game = Game(7, docked_with, has_rival: true)
  expect game.rival == Seat { backed, deals_left: 3, lockers: 0 } and game.room(:rival) == 2
  expect game.port.rival_cargo == Stock.holding([backed, backed, backed, needed, needed])
}

test "the player arrives in the same port, with or without a rival" (seed: u32, backed: Good) {
  (alone, against) = (Game(seed, backed), Game(seed, backed, has_rival: true))
  expect alone.rival is none and against.rival?.backed != backed
  expect against.port.aliens == alone.port.aliens and against.port.log == alone.port.log
  expect against.port.cargo == alone.port.cargo

  // The chances to come are the same too.
  var one = copy alone.rng, other = copy against.rng
  expect one.below(1_000_000) == other.below(1_000_000)
}
