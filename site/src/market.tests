import ./stock { Stock }
import ./swap { Exchange }
import ./wealth { Poll }
import ./web { Web }

test "the needs form one chain through all twelve species" (seed: u32) {
  var rng = random.new(seed)
  needs = chain_of_needs(edit rng)
  var species = Species.ooloo, visited = Set<Species>()
  for _ in 0..12 {
    visited.add(species)
    species = needs[Int(species)].maker()
  }

  expect visited.size == 12 and species == :ooloo
}

test "in each of the 9999 ports, every species needs a good that it doesn't make" {
  for port_number in 1..=9999 {
    var rng = random.new(port_number)
    needs = chain_of_needs(edit rng)
    expect Species.all.all(species => needs[Int(species)] != species.makes)
  }
}

test "at night an alien uses one of what it needs, and makes three wares, up to six" {
  var port = Port([Good.bone; 12], [Stock(), Stock()])
  port.supply(:ooloo, :bone, 2)
  port.supply(:krag, :ember, 5)
  port.supply(:isk, :frost, 8)
  pass_night(edit port)
  expect port.alien(:ooloo).hold == Stock.holding([:bone, :shell, :shell, :shell])
  expect port.alien(:krag).hold.total() == 6 and port.alien(:isk).hold.total() == 8
}

test "left alone, most ports go from a web to a star, and not all round the same good" {
  var stars = 0, currencies = Set<Good>()
  for seed in 0..20 {
    var rng = random.new(seed)
    needs = chain_of_needs(edit rng)
    var port = found_port(needs, [Stock(), Stock()], edit rng)
    for day in 1..=22 {
      hold_market(edit port, edit rng)
      pass_night(edit port)
      if day == 2 { expect Web(port.log).strands().size >= 12 }
    }

    money = Poll(port).money() else continue
    currencies.add(money)
    if Web(port.log).share(money) >= 75 { stars += 1 }
  }

  expect stars >= 15 and currencies.size >= 6
}

test "each species passes by about two in five of the swaps that are out of its view" {
  var log = List<Exchange>()
  for seed in 0..10 {
    var rng = random.new(seed)
    needs = chain_of_needs(edit rng)
    var port = found_port(needs, [Stock(), Stock()], edit rng)
    for _ in 0..22 {
      hold_market(edit port, edit rng)
      pass_night(edit port)
    }

    log.extend(port.log)
  }

  for species in Species.all {
    distant = log.filter(exchange => not exchange.swap.is_in_view_of(species))
    percent_seen = 100 * distant.count(exchange => exchange.witnesses.has(species)) / distant.size
    expect distant.size >= 1000 and 35 <= percent_seen <= 45
  }
}
