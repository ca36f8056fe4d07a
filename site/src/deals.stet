// The deals that are open to the player.
import ./alien { Lot }
import ./goods { Good, Species }
import ./port { Port }
import ./swap { Swap }

// Every trade that an alien would make with the player, each for the largest lot that it would
// give and that `room` spare places can take.
pub fn trades(port: Port, room: Int) -> List<Swap> {
  var swaps = List<Swap>()
  for seller in port.aliens {
    for paid in port.cargo.kinds() {
      for bought in seller.hold.kinds() {
        most = min(Int(seller.best_lot(paid, bought)), seller.hold.count(bought))
        lot = Lot.of(min(most, room + 1)) else continue
        swap = Swap { seller: seller.species, paid, bought, terms: :haggled(lot) }
        if port.allows(swap) { swaps.push(swap) }
      }
    }
  }

  swaps
}

// A deal that the buyer wants and the seller refuses, with the player's goods that would each
// change the seller's mind.
pub data Stalled {
  buyer: Species,
  seller: Species,
  paid: Good,
  bought: Good,
  sweeteners: List<Good>,
}

pub fn Stalled.sweetened(self, sweetener: Good) -> Swap {
  Swap { seller: @seller, paid: @paid, bought: @bought, terms: :subsidized(@buyer, sweetener) }
}

// Every stalled deal in which an alien is trying to pay with `paid`, and the player could help.
pub fn stalled(port: Port, paid: Good) -> List<Stalled> {
  var deals = List<Stalled>()
  for buyer in Species.all {
    for seller in port.aliens {
      for bought in seller.hold.kinds().filter(good => not seller.accepts(paid, good)) {
        var deal = Stalled { buyer, seller: seller.species, paid, bought, sweeteners: [] }
        deal.sweeteners = port.cargo.kinds().filter(good => port.allows(deal.sweetened(good)))
        if not deal.sweeteners.is_empty() { deals.push(deal) }
      }
    }
  }

  deals
}
