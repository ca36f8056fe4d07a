// The rent: which items it takes, how it's collected at night, and the day's warning of it.
part of game

spec fn left_after(rent: [Good], cargo: Stock, good: Good) -> Int {
  cargo.count(good) - rent.count(item => item == good)
}

// Other goods go first, starting with the least trusted. Then comes the backed good, then the one
// that's set aside, then the money.
spec fn goes_before(paid: Good, kept: Good, port: Port, seat: Seat) -> Bool {
  if trusting(port.aliens, kept) >= 9 { return true }
  if trusting(port.aliens, paid) >= 9 { return false }
  if kept == seat.aside { return true }
  if paid == seat.aside { return false }
  kept == seat.backed
    or (paid != seat.backed and trusting(port.aliens, paid) <= trusting(port.aliens, kept))
}

// Nothing is kept that should have gone before something that was paid.
spec fn is_in_order(rent: [Good], port: Port, who: Speculator, seat: Seat) -> Bool {
  every paid in rent {
    every kept: Good {
      left_after(rent, port.cargo_of(who), kept) == 0 or goes_before(paid, kept, port, seat)
    }
  }
}

// What the seat's lockers would cost `who` if night fell on the port as it stands.
fn rent_due(port: Port, who: Speculator, seat: Seat) -> List<Good> {
  claim result.size == min(Int(seat.lockers), port.cargo_of(who).total())
  claim every good: Good { left_after(result, port.cargo_of(who), good) >= 0 }
  claim is_in_order(result, port, who, seat)

  poll = Poll(port)
  money = poll.money()
  var left = copy port.cargo_of(who), rent = List<Good>()
  while rent.size < seat.lockers {
    invariant every good: Good {
      left.count(good) == left_after(rent, port.cargo_of(who), good)
    }

    invariant is_in_order(rent, port, who, seat)

    // Of goods that are equally trusted, it's the most plentiful, and then the first in Good.all.
    good = left.kinds().min_by(
      it => (it == money, it == seat.aside, it == seat.backed, poll.worth(it), -Int(left.count(it)))
    ) else break
    left.remove(good, 1)
    rent.push(good)
  }

  rent
}

// `who` has lost the items in `rent` and nothing else. That's one for each locker that's kept, and
// a locker is only taken back when there's nothing left to pay with.
spec fn is_rent_paid(rent: [Good], who: Speculator, was: Game, now: Game) -> Bool {
  was.has(who)
    and now.has(who)
    and now.seat(who).lockers == min(Int(was.seat(who).lockers), was.port.cargo_of(who).total())
    and rent.size == now.seat(who).lockers
    and every good: Good {
      now.port.cargo_of(who).count(good) == left_after(rent, was.port.cargo_of(who), good)
    }
}

spec fn has_only(stock: Stock, kept: Good) -> Bool {
  every good: Good { good == kept or stock.count(good) == 0 }
}

// The rent has none of what's now the port's money, unless the payer has nothing else left.
spec fn spares_money(rent: [Good], who: Speculator, port: Port) -> Bool {
  every paid in rent {
    trusting(port.aliens, paid) < 9 or has_only(port.cargo_of(who), paid)
  }
}

// The rent has none of the good that's set aside, unless all that's left is that and the money.
spec fn spares_aside(rent: [Good], aside: Good?, who: Speculator, port: Port) -> Bool {
  every paid in rent {
    paid != aside or every kept: Good {
      kept == aside or port.cargo_of(who).count(kept) == 0 or trusting(port.aliens, kept) >= 9
    }
  }
}

// The rent that the latest dawn gives for `who` was paid, and spared all that it should.
spec fn paid_last_night(who: Speculator, was: Game, now: Game) -> Bool {
  rent = now.dawn().rent_of(who)
  is_rent_paid(rent, who, was, now)
    and spares_money(rent, who, now.port)
    and spares_aside(rent, now.seat(who).aside, who, now.port)
}

// Each locker costs one item a night, and one that can't be paid for is taken back.
fn Game.collect_rent(edit self, who: Speculator) -> List<Good> {
  proved require @day() < season_days and @has(who)
  claim @seat(who).backed == old @seat(who).backed and @seat(who).aside == old @seat(who).aside
  claim leaves_other_seat(who, old self, self) and leaves_other_cargo(who, old @port, @port)
  claim @port.log == old @port.log and @port.aliens == old @port.aliens
  claim is_rent_paid(result, who, old self, self)
  claim spares_money(result, who, @port)
  claim spares_aside(result, @seat(who).aside, who, @port)
  claim is_in_order(result, old @port, who, @seat(who))

  // Only one good can be money.
  spec money = Poll(@port).money()
  prove every good: Good { (trusting(@port.aliens, good) >= 9) == (money == good) }

  rent = rent_due(@port, who, @seat(who))
  for paid, good in rent {
    invariant every kind: Good {
      @port.cargo_of(who).count(kind) == left_after(rent[..paid], (old @port).cargo_of(who), kind)
    }

    @port.pay_rent(good, who)
  }

  @seats[Int(who)].lockers = rent.size
  rent
}

// Returns the backed good, the one that's set aside and the money, each if the player's rent would
// reach it.
pub fn goods_at_stake(port: Port, seat: Seat) -> List<Good> {
  claim every good: Good {
    is_prized = good == seat.backed or good == seat.aside or trusting(port.aliens, good) >= 9
    is_reached = rent_due(port, :player, seat).has(good)
    result.count(named => named == good) == if is_prized and is_reached { 1 } else { 0 }
  }

  rent = rent_due(port, :player, seat)
  var prized: List<Good> = [seat.backed]
  if seat.aside is some(good) and good != seat.backed { prized.push(good) }
  if Poll(port).money() is some(money) and not prized.has(money) { prized.push(money) }
  prized.filter(good => rent.has(good))
}
