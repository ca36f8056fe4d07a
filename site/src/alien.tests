import ./helpers { alone, idle }
import ./memory { Sighting }

// Zizz makes sparks, and trusts a good after seeing it eight times.
fn zizz(hold: [Good], seen: [(Good, Good)]) -> Alien {
  var alien = Alien { species: :zizz, need: :egg, hold: Stock.holding(hold), memory: Memory(20) }
  for (paid, bought) in seen { alien.memory.witness(Sighting { paid, bought }) }
  alien
}

fn shell_swaps(count: Size, other: Good) -> List<(Good, Good)> {
  List.filled(count, (Good.shell, other))
}

test "with no experience, an alien takes only what it needs" (offered: Good) {
  expect zizz([], []).accepts(offered, :spark) == (offered == :egg)
  expect not zizz([:egg], []).accepts(offered, :spark)
}

test "an alien trades up to a busier good, but never sideways or down" {
  alien = zizz([], [(:shell, :cog), (:shell, :bone)])
  expect alien.accepts(:shell, :cog) and alien.accepts(:cog, :spark)
  expect not alien.accepts(:cog, :bone) and not alien.accepts(:cog, :shell)
}

test "a good that has fallen far behind the busiest is refused" {
  expect zizz([], shell_swaps(2, :bone) + shell_swaps(1, :cog)).accepts(:cog, :spark)
  expect not zizz([], shell_swaps(3, :bone) + shell_swaps(1, :cog)).accepts(:cog, :spark)
}

test "an alien gives more of its own wares, and more for what it needs or trusts" {
  alien = zizz([], shell_swaps(4, :bone) + shell_swaps(4, :cog))
  expect alien.best_lot(:cog, :eye) == 1 and alien.best_lot(:cog, :spark) == 2
  expect alien.best_lot(:egg, :eye) == 2 and alien.best_lot(:egg, :spark) == 3
  expect alien.best_lot(:shell, :eye) == 2 and alien.best_lot(:shell, :spark) == 3

  // It gives one fewer of the good that it trusts.
  expect alien.best_lot(:egg, :shell) == 1
}

test "an alien that pays in the good that it trusts holds back one extra, and not both" {
  port = idle(alone(2), 4).replay().port
  murl = port.alien(:murl)
  expect murl.needs(:shell) and murl.memory.trusted() == :spore
  expect murl.best_lot(:shell, :spore) == 2
}
