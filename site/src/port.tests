import ./swap { Terms }

// Each species needs what the next one round the ring makes, and holds three of its own wares. So
// Ooloo has shells and needs embers, and Krag has embers and needs frost.
pub fn ring_port(cargo: [Good], rival_cargo: [Good] = []) -> Port {
  var needs = [Good.shell; 12]
  for berth in 0..12 { needs[berth] = Species.all[(berth + 1) % 12].makes }
  var port = Port(needs, [Stock.holding(cargo), Stock.holding(rival_cargo)])
  for species in Species.all { port.supply(species, species.makes, 3) }
  port
}

fn holds(port: Port, species: Species, items: [Good]) -> Bool {
  port.alien(species).hold == Stock.holding(items)
}

test "two aliens swap when each gets what it needs" {
  var port = ring_port([])
  port.supply(:ooloo, :frost, 1)
  port.exchange(
    Swap { seller: :krag, paid: :frost, bought: :ember, terms: :plain(:ooloo) },
    [:nib],
    dealer: none,
  )
  expect holds(port, :ooloo, [:shell, :shell, :shell, :ember])
  expect holds(port, :krag, [:ember, :ember, :frost])

  // It's seen by the two of them, their neighbors and the passer-by.
  believers = Species.all.filter(species => port.alien(species).memory.belief(:frost) == 1)
  expect believers == [:ooloo, :krag, :isk, :nib, :hask]
}

test "a sweetener gets a refused deal done, in front of everyone" {
  var port = ring_port([:frost, :bone])
  refused = Swap { seller: :krag, paid: :shell, bought: :ember, terms: :plain(:ooloo) }
  expect port.exchange(refused, [], dealer: none) fails Refused {}
  expect not port.allows(Swap { ..refused, terms: :subsidized(:ooloo, :bone) }, dealer: :player)

  port.exchange(Swap { ..refused, terms: :subsidized(:ooloo, :frost) }, [], dealer: :player)
  expect holds(port, :krag, [:ember, :ember, :shell, :frost])
  expect holds(port, :ooloo, [:shell, :shell, :ember])
  expect port.cargo_of(:player) == Stock.holding([:bone])
  expect port.aliens.all(it => it.memory.belief(:shell) == 1 and it.memory.belief(:frost) == 0)
}

test "the player haggles for a lot, but no more than the alien has or would give" {
  var port = ring_port([:frost])
  port.supply(:krag, :bone, 3)
  port.supply(:krag, :egg, 1)
  trade = Swap { seller: :krag, paid: :frost, bought: :ember, terms: :haggled(3) }
  expect not port.allows(Swap { ..trade, bought: :bone }, dealer: :player)
  expect not port.allows(Swap { ..trade, bought: :egg, terms: :haggled(2) }, dealer: :player)

  port.exchange(trade, [], dealer: :player)
  expect port.cargo_of(:player) == Stock.holding([:ember, :ember, :ember])
  expect port.log[0].witnesses == [:ooloo, :krag, :isk]
}

test "nobody pays with what they don't have" {
  port = ring_port([])
  trade = Swap { seller: :krag, paid: :frost, bought: :ember, terms: :haggled(1) }
  expect not port.allows(trade, dealer: :player)
  expect not port.allows(Swap { ..trade, terms: :plain(:ooloo) }, dealer: none)
  expect not port.allows(
    Swap { ..trade, paid: :shell, terms: :subsidized(:ooloo, :frost) },
    dealer: :player,
  )
}

test "an alien that already has what it needs isn't won over by another, on either side" {
  port = ring_port([:frost])
  trade = Swap { seller: :krag, paid: :frost, bought: :ember, terms: :haggled(1) }
  subsidy = Swap { ..trade, paid: :shell, terms: :subsidized(:ooloo, :frost) }
  expect port.allows(trade, dealer: :player) and port.allows(subsidy, dealer: :player)

  var sated_seller = copy port
  sated_seller.supply(:krag, :frost, 1)
  expect not sated_seller.allows(trade, dealer: :player)
    and not sated_seller.allows(subsidy, dealer: :player)

  var sated_buyer = copy port
  sated_buyer.supply(:ooloo, :ember, 1)
  expect not sated_buyer.allows(subsidy, dealer: :player)
}

test "a speculator deals from its own cargo, and the log says whose deal it was" {
  var port = ring_port([:bone], rival_cargo: [:frost])
  trade = Swap { seller: :krag, paid: :frost, bought: :ember, terms: :haggled(3) }
  expect port.exchange(trade, [], dealer: :player) fails Refused {}

  port.exchange(trade, [], dealer: :rival)
  expect port.cargo_of(:rival) == Stock.holding([:ember, :ember, :ember])
  expect port.cargo_of(:player) == Stock.holding([:bone])
  expect port.log == [Exchange { swap: trade, witnesses: [:ooloo, :krag, :isk], dealer: :rival }]
}

test "a swap between two aliens has no dealer, and any other has one" {
  var port = ring_port([:frost])
  port.supply(:ooloo, :frost, 1)
  plain = Swap { seller: :krag, paid: :frost, bought: :ember, terms: :plain(:ooloo) }
  expect port.allows(plain, dealer: none) and not port.allows(plain, dealer: :player)
  deal = Swap { ..plain, terms: each(Terms.haggled(1), :subsidized(:ooloo, :frost)) }
  expect port.allows(deal, dealer: :player) and not port.allows(deal, dealer: none)
}

test "the rival can't sweeten a deal with the player's items" {
  subsidy = Swap { seller: :krag, paid: :shell, bought: :ember, terms: :subsidized(:ooloo, :frost) }
  expect not ring_port([:frost]).allows(subsidy, dealer: :rival)

  var port = ring_port([:frost], rival_cargo: [:frost])
  port.exchange(subsidy, [], dealer: :rival)
  expect port.cargo_of(:rival) == Stock() and port.cargo_of(:player) == Stock.holding([:frost])
  expect port.log[0].witnesses.size == 12
}

// The same port, but with the rival's items in the player's arms and no rival.
pub fn in_rivals_place(port: Port) -> Port {
  var made = copy port.made
  for good in Good.all { made.remove(good, port.cargo_of(:player).count(good)) }
  log = port.log.map(exchange => Exchange {
    ..exchange,
    dealer: if exchange.dealer == :rival { :player } else { none },
  })

  Port { ..port, cargoes: [port.cargo_of(:rival), Stock()], made, log }
}
