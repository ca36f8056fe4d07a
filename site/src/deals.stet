// The deals that are open to a speculator.
import ./alien { Lot }
import ./goods { Good, Species }
import ./port { Port }
import ./swap { Speculator, Swap }

spec fn are_open(swaps: [Swap], port: Port, room: Int, who: Speculator) -> Bool {
  every swap in swaps {
    port.allows(swap, who) and swap.terms is :haggled(lot) and lot <= room + 1
  }
}

// Every trade that an alien would make with `who`, each for the largest lot that it would
// give and that `room` spare places can take. The most generous come first.
pub fn trades(port: Port, room: Int, who: Speculator) -> List<Swap> {
  claim are_open(result, port, room, who)

  var swaps = List<Swap>()
  for seller in port.aliens {
    invariant are_open(swaps, port, room, who)

    for paid in port.cargo_of(who).kinds() {
      invariant are_open(swaps, port, room, who)

      for bought in seller.hold.kinds() {
        invariant are_open(swaps, port, room, who)

        lot = Lot.of(min(seller.lot_on_offer(paid, bought), room + 1)) else continue
        swap = Swap { seller: seller.species, paid, bought, terms: :haggled(lot) }
        if port.allows(swap, who) { swaps.push(swap) }
      }
    }
  }

  swaps.sorted_by(swap => -full_lot(port, swap))
}

// What the trade would bring if the speculator had room for it all.
pub fn full_lot(port: Port, swap: Swap) -> Int {
  port.alien(swap.seller).lot_on_offer(swap.paid, swap.bought)
}

// A swap that the buyer wants, with each of a speculator's goods that would win the seller over.
pub data Bid { buyer: Species, seller: Species, paid: Good, bought: Good, sweeteners: List<Good> }

pub fn Bid.unsweetened(self) -> Swap {
  Swap { seller: @seller, paid: @paid, bought: @bought, terms: :plain(@buyer) }
}

pub fn Bid.sweetened(self, sweetener: Good) -> Swap {
  Swap { ..@unsweetened(), terms: :subsidized(@buyer, sweetener) }
}

// Every bid in which an alien is trying to pay with `paid`, and `who` could help.
pub fn bids(port: Port, paid: Good, who: Speculator) -> List<Bid> {
  claim every bid in result {
    every good in bid.sweeteners { port.allows(bid.sweetened(good), who) }
  }

  var found = List<Bid>()
  for buyer in Species.all {
    for seller in port.aliens {
      for bought in seller.hold.kinds() {
        var bid = Bid { buyer, seller: seller.species, paid, bought, sweeteners: [] }
        bid.sweeteners =
          port.cargo_of(who).kinds().filter(good => port.allows(bid.sweetened(good), who))
        if not bid.sweeteners.is_empty() { found.push(bid) }
      }
    }
  }

  found
}
