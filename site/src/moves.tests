import ./deals
import ./helpers { alone, idle, trade }

// Ooloo makes shells, and the player starts with two of what it needs.
fn buy_shells(game: Game, lot: Int) -> Move {
  paid = game.port.alien(:ooloo).need
  :deal(Swap { seller: :ooloo, paid, bought: :shell, terms: :haggled(lot) })
}

test "a trade uses a deal, and the next day brings three more" {
  var game = Game(1, :shell)
  game.play(buy_shells(game, 3))
  expect game.port.cargo_of(:player).count(:shell) == 6
    and game.room(:player) == 0
    and game.seat(:player).deals_left == 2
  game.play(:end_day)
  expect game.day() == 2 and game.seat(:player).deals_left == 3
}

test "a lot that doesn't fit needs a locker, which can't be returned while it's in use" {
  var game = Game(1, :shell)
  game.play(buy_shells(game, 3))
  game.play(:end_day)
  expect not game.allows(buy_shells(game, 2), :player) and game.allows(buy_shells(game, 1), :player)
  game.play(:rent_locker)
  expect game.allows(:return_locker, :player)
  game.play(buy_shells(game, 2))
  expect game.room(:player) == 13 and not game.allows(:return_locker, :player)
}

test "a fourth deal is refused, whatever other moves come between" {
  var game = Game(1, :shell)
  for other in [Move.rent_locker, :back(:cog), :rent_locker] {
    game.play(:deal(deals.trades(game.port, 0, :player)[0]))
    game.play(other)
  }

  game.play(:return_locker)
  fourth = deals.trades(game.port, 0, :player)[0]
  expect game.port.allows(fourth, dealer: :player)
  expect game.play(:deal(fourth)) fails Refused {}
}

test "nothing can be done after the twentieth day" (move: Move) {
  game = idle(alone(1, :spore), 20).replay()
  expect game.is_over() and not game.allows(move, :player)
}

test "a good that's held can be set aside, with no deal left, until the choice is cleared" {
  var game = Game(1, :shell)
  expect game.seat(:player).aside is none and not game.allows(:set_aside(none), :player)
  expect not game.allows(:set_aside(:cog), :player)
  for _ in 0..3 { game.play(:deal(deals.trades(game.port, 0, :player)[0])) }

  for good in game.port.cargo_of(:player).kinds() {
    game.play(:set_aside(good))
    expect game.seat(:player) == Seat { backed: :shell, aside: good, deals_left: 0 }
  }

  game.play(:set_aside(none))
  expect game.seat(:player) == Seat { backed: :shell, deals_left: 0 }
}

test "a good that's set aside can still be spent, or used as a sweetener" {
  var game = Game(7, :spore)
  game.play(:set_aside(:feather))
  game.play(trade(:murl, :feather, :spore, 3))
  expect game.port.cargo_of(:player).count(:feather) == 1

  game.play(:rent_locker)
  game.play(trade(:dromm, :spore, :stone, 3))
  game.play(:set_aside(:stone))
  game.play(:deal(Swap {
    seller: :isk,
    paid: :spore,
    bought: :tear,
    terms: :subsidized(:zizz, :stone),
  }))

  expect game.port.cargo_of(:player).count(:stone) == 2 and game.seat(:player).aside == :stone
}

// Each evening is played twice, and only one of the two has anything set aside.
test "setting a good aside changes no hint and nobody else's evening, and saves no rent" (
  seed: u16,
  has_rival: Bool,
  pick: u8,
) {
  set_time_limit(120s)
  var plain = Game(seed, :shell, has_rival)
  while plain.day() <= 6 and plain.port.cargo_of(:player).total() > 0 {
    var saving = copy plain
    kinds = plain.port.cargo_of(:player).kinds()
    saving.play(:set_aside(kinds[pick % kinds.size]))
    while advise(plain, :player).move != :end_day {
      hint = advise(plain, :player)
      expect advise(saving, :player) == hint
      plain.play(hint.move)
      saving.play(hint.move)
    }

    expect advise(saving, :player) == advise(plain, :player)
    for move in [Move.rent_locker, :rent_locker, :end_day] {
      if not plain.allows(move, :player) { continue }
      plain.play(move)
      saving.play(move)
    }

    expect saving.port.aliens == plain.port.aliens and saving.port.log == plain.port.log
    expect saving.rival() == plain.rival()
      and saving.port.cargo_of(:rival) == plain.port.cargo_of(:rival)
    expect saving.port.cargo_of(:player).total() == plain.port.cargo_of(:player).total()
    expect saving.seat(:player).lockers == plain.seat(:player).lockers
  }
}
