// Which items the rent takes. The night's bill and the day's warning both come from here.
import ./game { Seat }
import ./goods { Good }
import ./port { Port }
import ./stock { Stock }
import ./swap { Speculator }
import ./wealth { Poll, trusting }

pub spec fn left_after(rent: [Good], cargo: Stock, good: Good) -> Int {
  cargo.count(good) - rent.count(item => item == good)
}

// Other goods go first, starting with the least trusted. Then comes the backed good, then the one
// that's set aside, then the money.
spec fn goes_before(paid: Good, kept: Good, port: Port, seat: Seat) -> Bool {
  if trusting(port.aliens, kept) >= 9 { return true }
  if trusting(port.aliens, paid) >= 9 { return false }
  if kept == seat.aside { return true }
  if paid == seat.aside { return false }
  kept == seat.backed
    or (paid != seat.backed and trusting(port.aliens, paid) <= trusting(port.aliens, kept))
}

// Nothing is kept that should have gone before something that was paid.
pub spec fn is_in_order(rent: [Good], port: Port, who: Speculator, seat: Seat) -> Bool {
  every paid in rent {
    every kept: Good {
      left_after(rent, port.cargo_of(who), kept) == 0 or goes_before(paid, kept, port, seat)
    }
  }
}

// What the seat's lockers would cost `who` if night fell on the port as it stands.
pub fn rent_due(port: Port, who: Speculator, seat: Seat) -> List<Good> {
  claim result.size == min(Int(seat.lockers), port.cargo_of(who).total())
  claim every good: Good { left_after(result, port.cargo_of(who), good) >= 0 }
  claim is_in_order(result, port, who, seat)

  poll = Poll(port)
  money = poll.money()
  var left = copy port.cargo_of(who), rent = List<Good>()
  while rent.size < seat.lockers {
    invariant every good: Good {
      left.count(good) == left_after(rent, port.cargo_of(who), good)
    }

    invariant is_in_order(rent, port, who, seat)

    good = left.kinds().min_by(
      it => (it == money, it == seat.aside, it == seat.backed, poll.worth(it), -Int(left.count(it)))
    ) else break
    left.remove(good, 1)
    rent.push(good)
  }

  rent
}

// Returns the backed good, the one that's set aside and the money, each if the player's rent would
// reach it.
pub fn goods_at_stake(port: Port, seat: Seat) -> List<Good> {
  claim every good: Good {
    is_prized = good == seat.backed or good == seat.aside or trusting(port.aliens, good) >= 9
    is_reached = rent_due(port, :player, seat).has(good)
    result.count(named => named == good) == if is_prized and is_reached { 1 } else { 0 }
  }

  rent = rent_due(port, :player, seat)
  var prized: List<Good> = [seat.backed]
  if seat.aside is some(good) and good != seat.backed { prized.push(good) }
  if Poll(port).money() is some(money) and not prized.has(money) { prized.push(money) }
  prized.filter(good => rent.has(good))
}
