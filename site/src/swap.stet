// A proposed exchange, and who would see it.
import ./alien { Lot }
import ./goods { Good, Species }
import ./memory { Sighting }

// The two who deal with the aliens for profit. Neither is a species.
pub type Speculator = player | rival

pub type Terms =
  // A speculator haggles for a lot of one to three items.
  | haggled(lot: Lot)
  // Two aliens swap one item for one.
  | plain(buyer: Species)
  // The same, but a speculator slips the seller one more item to get the deal done.
  | subsidized(buyer: Species, sweetener: Good)

// The buyer hands the seller one item of `paid`, and gets `bought`.
pub data Swap { seller: Species, paid: Good, bought: Good, terms: Terms }

// Returns none if the buyer is a speculator.
pub fn Swap.buyer(self) -> Species? {
  match @terms {
    :haggled(_) => none
    :plain(buyer) | :subsidized(buyer, _) => buyer
  }
}

pub fn Swap.lot(self) -> Lot {
  if @terms is :haggled(lot) { lot } else { 1 }
}

pub fn Swap.sweetener(self) -> Good? {
  if @terms is :subsidized(_, sweetener) { sweetener } else { none }
}

// How many more of this good a trader has after the swap. The trader none is the speculator whose
// deal it is.
pub spec fn Swap.net_for(self, trader: Species?, good: Good) -> Int {
  opaque

  paid = if good == @paid { 1 } else { 0 }
  bought = if good == @bought { 1 } else { 0 }
  sweetener = if @terms is :subsidized(_, extra) and extra == good { 1 } else { 0 }

  match @terms {
    :haggled(lot) if trader is none => lot * bought - paid
    :haggled(lot) if trader == @seller => paid - lot * bought
    :plain(buyer) | :subsidized(buyer, _) if trader == buyer => bought - paid
    :plain(_) | :subsidized(_, _) if trader == @seller => paid + sweetener - bought
    :subsidized(_, _) if trader is none => -sweetener
    else => 0
  }
}

// A sweetener goes under the counter, so it's no part of what onlookers learn.
pub fn Swap.sighting(self) -> Sighting {
  claim result.paid == @paid and result.bought == @bought

  Sighting { paid: @paid, bought: @bought }
}

// Two berths are at most one step apart, either way round the ring of twelve.
spec fn are_near(one: Species, other: Species) -> Bool {
  steps = max(Int(one), Int(other)) - min(Int(one), Int(other))
  min(steps, 12 - steps) <= 1
}

// The traders and their neighbors always see a swap, and a subsidized deal is announced to the
// whole port.
pub spec fn is_sure_to_see(species: Species, swap: Swap) -> Bool {
  are_near(species, swap.seller)
    or (swap.terms is :plain(buyer) and are_near(species, buyer))
    or swap.terms is :subsidized(_, _)
}

pub fn Swap.is_in_view_of(self, species: Species) -> Bool {
  claim result == is_sure_to_see(species, self)

  match @terms {
    :haggled(_) => @seller.with_neighbors().has(species)
    :plain(buyer) => @seller.with_neighbors().has(species) or buyer.with_neighbors().has(species)
    :subsidized(_, _) => true
  }
}

// A swap that has happened. It has no dealer if two aliens made it by themselves.
pub data Exchange { swap: Swap, witnesses: List<Species>, dealer: Speculator? }
