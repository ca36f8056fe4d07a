test "the player docks in a port that has no money" (seed: u32, backed: Good) {
  expect Poll(Game(seed, backed).port).money() is none
}

test "the rival docks with three of its good, and two of what that good's maker needs" {
  (docked_with, backed, needed) =
    each((Good.shell, Good.spore, Good.feather), (:spore, :stone, :spore), (:stone, :shell, :eye))
  game = Game(7, docked_with, has_rival: true)
  expect game.rival() == Seat { backed, deals_left: 3, lockers: 0 } and game.room(:rival) == 2
  expect game.port.cargo_of(:rival) == Stock.holding([backed, backed, backed, needed, needed])
}

test "the player arrives in the same port, with or without a rival" (seed: u32, backed: Good) {
  (solo, against) = (Game(seed, backed), Game(seed, backed, has_rival: true))
  expect solo.rival() is none and against.rival()?.backed != backed
  expect against.port.aliens == solo.port.aliens and against.port.log == solo.port.log
  expect against.port.cargo_of(:player) == solo.port.cargo_of(:player)

  // The chances to come are the same too.
  var one = copy solo.rng, other = copy against.rng
  expect one.below(1_000_000) == other.below(1_000_000)
}
