import ./stock { Stock }

// Ooloo has shells and needs embers. Krag has embers, and needs frost, as everyone else does.
fn small_port(cargo: [Good], embers: Size) -> Port {
  var needs = [Good.frost; 12]
  needs[0] = :ember
  var port = Port(needs, Stock.holding(cargo))
  port.supply(:ooloo, :shell, 1)
  port.supply(:krag, :ember, embers)
  port
}

test "a trade is for the largest lot that the seller has and the player can carry" {
  expect trades(small_port([:frost, :bone], 5), 9)
    == [Swap { seller: :krag, paid: :frost, bought: :ember, terms: :haggled(3) }]
  expect trades(small_port([:frost], 2), 9).map(swap => Int(swap.lot())) == [2]
  expect trades(small_port([:frost], 5), 0).map(swap => Int(swap.lot())) == [1]
  expect trades(small_port([], 5), 7).is_empty()
}

test "a bid is listed only if the player has a sweetener for it" {
  expect bids(small_port([:frost, :bone], 5), :shell)
    == [Bid { buyer: :ooloo, seller: :krag, paid: :shell, bought: :ember, sweeteners: [:frost] }]
  expect bids(small_port([:bone], 5), :shell).is_empty()
}

test "a bid that the seller would take anyway can be subsidized too, to have it announced" {
  var port = small_port([:frost], 5)
  port.supply(:ooloo, :frost, 1)
  expect bids(port, :frost).map(bid => bid.bought) == [:ember]
}
