import ./helpers { alone, idle, trade }

test "rent takes the backed good after the others, and lockers that can't be paid for are lost" {
  var game = Game(1, :shell)
  spare = game.port.alien(:ooloo).need
  for _ in 0..3 { game.play(:rent_locker) }
  expect not game.allows(:rent_locker, :player)

  game.play(:end_day)
  expect game.dawns[1].rent_of(:player) == [spare, spare, :shell]
    and game.seat(:player).lockers == 3
  game.play(:end_day)
  expect game.dawns[2].rent_of(:player) == [:shell, :shell] and game.seat(:player).lockers == 2
}

test "of goods that are equally trusted and equally plentiful, rent takes the first by berth" {
  port = Port([Good.bone; 12], [Stock.holding([:bone, :bone, :egg, :egg, :egg, :cog]), Stock()])
  expect rent_due(port, :player, Seat { backed: :shell, lockers: 3 }) == [:egg, :egg, :bone]
}

test "rent takes the good that's set aside after the backed good, and it stays set aside" {
  var game = Game(7, :shell)
  for move in [Move.rent_locker, :rent_locker, :rent_locker, :set_aside(:eye), :end_day] {
    game.play(move)
  }

  expect game.dawn().rent_of(:player) == [:shell, :shell, :shell]
  game.play(:end_day)
  expect game.dawn().rent_of(:player) == [:eye, :eye] and game.port.cargo_of(:player).total() == 0
  expect game.seat(:player) == Seat { backed: :shell, aside: :eye, lockers: 2 }
}

test "rent takes the money after the good that's set aside, even if the money is backed" {
  var game = idle(alone(2), 4).replay()
  game.play(trade(:murl, :shell, :spore, 2))
  for move in [Move.rent_locker, :rent_locker, :rent_locker, :set_aside(:feather)] {
    game.play(move)
  }

  if each(false, true) { game.play(:back(:spore)) }
  game.play(:end_day)
  expect Poll(game.port).money() == :spore
    and game.dawn().rent_of(:player) == [:shell, :shell, :feather]
}

test "the rival loses a locker that it can't pay for" {
  var game = Game(7, :shell, has_rival: true)
  game.seats[1] = Seat { backed: :spore, lockers: 3 }
  expect game.collect_rent(:rival) == [:feather, :feather, :spore]
  expect game.collect_rent(:rival) == [:spore, :spore] and game.seat(:rival).lockers == 2
  expect game.port.cargo_of(:player).total() == 5
}

// The player follows the hints, but takes every locker before ending a day, so the rent is heavy.
fn spendthrift_season(seed: Int, has_rival: Bool) -> Game {
  var game = Game(seed, [Good.spore, :stone, :shell][seed % 3], has_rival)
  while not game.is_over() {
    while advise(game, :player).move != :end_day { game.play(advise(game, :player).move) }
    while game.allows(:rent_locker, :player) { game.play(:rent_locker) }
    game.play(:end_day)
  }

  game
}

// The figures were recorded before a good could be set aside.
test "with nothing set aside, the rent takes what it always has" {
  games = List.filled_by(20, seed => spendthrift_season(seed, has_rival: seed % 2 == 0))
  dawns = games.flat_map(game => game.dawns)
  (yours, rivals) =
    (dawns.flat_map(dawn => dawn.rent_of(:player)), dawns.flat_map(dawn => dawn.rent_of(:rival)))
  expect Good.all.map(good => yours.count(item => item == good))
    == [80, 101, 78, 107, 112, 115, 112, 105, 69, 102, 93, 66]
  expect Good.all.map(good => rivals.count(item => item == good))
    == [15, 20, 6, 24, 14, 33, 27, 10, 0, 15, 1, 8]
  expect games.sum(game => Poll(game.port).fortune(game.port.cargo_of(:player))) == 3321
}
