import ./game { Game, Move }
import ./helpers { advised, alone }
import ./stock { Stock }

// Ooloo has shells and needs embers. Krag has embers, and needs frost, as everyone else does.
fn small_port(cargo: [Good], embers: Size) -> Port {
  var needs = [Good.frost; 12]
  needs[0] = :ember
  var port = Port(needs, [Stock.holding(cargo), Stock()])
  port.supply(:ooloo, :shell, 1)
  port.supply(:krag, :ember, embers)
  port
}

test "a trade is for the largest lot that the seller has and the player can carry" {
  expect trades(small_port([:frost, :bone], 5), 9, :player)
    == [Swap { seller: :krag, paid: :frost, bought: :ember, terms: :haggled(3) }]
  expect trades(small_port([:frost], 2), 9, :player).map(swap => Int(swap.lot())) == [2]
  expect trades(small_port([:frost], 5), 0, :player).map(swap => Int(swap.lot())) == [1]
  expect trades(small_port([], 5), 7, :player).is_empty()
}

test "a bid is listed only if the player has a sweetener for it" {
  expect bids(small_port([:frost, :bone], 5), :shell, :player)
    == [Bid { buyer: :ooloo, seller: :krag, paid: :shell, bought: :ember, sweeteners: [:frost] }]
  expect bids(small_port([:bone], 5), :shell, :player).is_empty()
}

test "a bid that the seller would take anyway can be subsidized too, to have it announced" {
  var port = small_port([:frost], 5)
  port.supply(:ooloo, :frost, 1)
  expect bids(port, :frost, :player).map(bid => bid.bought) == [:ember]
}

type Choices = List<u16> where it.size <= 80

test "however the player plays, each listed deal goes through on its terms" (
  seed: u16,
  choices: Choices,
) {
  var season = Game(seed, :spore)
  for choice in choices {
    if season.seat(:player).deals_left == 0 or choice % 8 == 0 { season.play(:end_day) }
    if season.is_over() { return }
    storage: Move = if choice % 5 == 1 { :rent_locker } else { :return_locker }
    if season.allows(storage, :player) { season.play(storage) }

    subsidies = bids(season.port, :spore, :player)
      .flat_map(bid => bid.sweeteners.map(it => bid.sweetened(it)))
    listed = trades(season.port, season.room(:player), :player) + subsidies
    if listed.is_empty() { continue }
    swap = listed[choice % listed.size]

    var expected = copy season.port.cargo_of(:player)
    if swap.terms is :subsidized(_, sweetener) { expected.remove(sweetener, 1) }
    if swap.terms is :haggled(lot) {
      expected.remove(swap.paid, 1)
      expected.add(swap.bought, lot)
    }

    season.play(:deal(swap))
    expect season.port.cargo_of(:player) == expected
  }
}

test "every deal that the rules allow is listed, at its largest lot" {
  set_time_limit(120s)
  season = advised(alone(each(7, 116), :stone), each(0, 5, 12, 19)).replay()
  listed = trades(season.port, season.room(:player), :player)
  expect not listed.is_empty()

  for paid in Good.all {
    subsidies =
      bids(season.port, paid, :player).flat_map(bid => bid.sweeteners.map(it => bid.sweetened(it)))
    for seller in Species.all {
      for bought in Good.all {
        trade = Swap { seller, paid, bought, terms: :haggled(1) }
        lots = [trade, Swap { ..trade, terms: :haggled(2) }, Swap { ..trade, terms: :haggled(3) }]
        if lots.last_where(it => season.allows(:deal(it), :player)) is some(best) {
          expect listed.has(best)
        }

        for buyer in Species.all {
          for sweetener in Good.all {
            subsidy = Swap { ..trade, terms: :subsidized(buyer, sweetener) }
            if season.allows(:deal(subsidy), :player) { expect subsidies.has(subsidy) }
          }
        }
      }
    }
  }
}
