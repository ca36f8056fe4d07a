// Which moves a speculator may make, and what each does.
part of game

pub fn Seat.capacity(self) -> Int { arms + locker_size * @lockers }

pub fn Game.room(self, who: Speculator) -> Int {
  require @has(who)

  @seat(who).capacity() - @port.cargo_of(who).total()
}

pub fn Game.allows(self, move: Move, who: Speculator) -> Bool {
  require @has(who)
  spec lockers = @seat(who).lockers
  spec items = @port.cargo_of(who).total()
  spec is_open = @dawns.size <= 20
  claim if not is_open { not result }
  claim if is_open and move == :end_day { result }

  // A deal that the port allows is refused only for want of room, or of a deal to spend on it.
  claim if is_open and move is :deal(swap) and @port.allows(swap, who) {
    gained = if swap.terms is :haggled(lot) { lot - 1 } else { -1 }
    result == (@seat(who).deals_left > 0 and items + gained <= 7 + 14 * lockers)
  }

  // Nobody has to go on paying for a locker that they can do without.
  claim if is_open and move == :rent_locker { result == (lockers < 3) }
  claim if is_open and move == :return_locker {
    result == (lockers > 0 and items <= 7 + 14 * (lockers - 1))
  }

  // Any good that's held can be set aside, and any choice can be cleared, with no deal to spend.
  claim if is_open and move is :set_aside(choice) {
    is_held = if choice is some(good) { @port.cargo_of(who).count(good) > 0 } else { true }
    result == (is_held and choice != @seat(who).aside)
  }

  if @is_over() { return false }

  seat = @seat(who)
  match move {
    :deal(swap) => seat.deals_left > 0 and swap.lot() <= @room(who) + 1 and @port.allows(swap, who)
    :rent_locker => seat.lockers < most_lockers
    :return_locker => seat.lockers > 0 and @room(who) >= locker_size
    :back(good) => good != seat.backed
    :set_aside(none) => seat.aside is not none
    :set_aside(some(good)) => good != seat.aside and @port.cargo_of(who).has(good)
    :end_day => true
  }
}

spec fn leaves_other_seat(who: Speculator, was: Game, now: Game) -> Bool {
  every other: Speculator {
    other == who or now.seats.get(Int(other)) == was.seats.get(Int(other))
  }
}

// What a move does, whichever speculator makes it. The lockers, what's backed and what's set aside
// change only when the move says so. A deal is one swap and nothing more, which makes no item and
// has no passers-by.
spec fn is_made(move: Move, who: Speculator, was: Game, now: Game) -> Bool {
  if not was.has(who) or not now.has(who) { return false }
  (from, to) = (was.seat(who), now.seat(who))
  lockers_rented = match move {
    :rent_locker => 1
    :return_locker => -1
    else => 0
  }

  leaves_other_seat(who, was, now)
    and to.lockers == from.lockers + lockers_rented
    and to.backed == (if move is :back(good) { good } else { from.backed })
    and to.aside == (if move is :set_aside(choice) { choice } else { from.aside })
    and if move is :deal(swap) {
      to.deals_left == from.deals_left - 1
        and is_willing(swap, was.port)
        and is_delivered(swap, who, was.port, now.port)
        and has_same_items(was.port, now.port)
        and is_logged(swap, who, [], was.port, now.port)
    } else {
      to.deals_left == from.deals_left and identical(now.port, was.port)
    }
}

proof fn deal_is_counted(was: Port, now: Port, start: Size, swap: Swap, dealer: Speculator) {
  require is_logged(swap, dealer, [], was, now) and swap.terms is not :plain(_)
  require start <= was.log.size
  claim every who: Speculator {
    deals_in(now.log[start..], who)
      == deals_in(was.log[start..], who) + if who == dealer { 1 } else { 0 }
  }

  prove now.log[start..] == was.log[start..] + now.log[was.log.size..]
}

fn Game.make_move(edit self, move: Move, who: Speculator) {
  proved require move != :end_day and @has(who) and @allows(move, who)
  proved require who == :player or move is not :set_aside(_)
  claim is_made(move, who, old self, self)
  claim @dawns == old @dawns and identical(@rng, old @rng)

  edit seat = @seats[Int(who)]
  match move {
    :deal(swap) => {
      @port.exchange(swap, [], who) catch _ { panic("the port allowed this deal") }
      proof deal_is_counted(old @port, @port, old @dawn().swaps_so_far, swap, who)
      seat.deals_left -= 1
    }
    :rent_locker => seat.lockers += 1
    :return_locker => seat.lockers -= 1
    :back(good) => seat.backed = good
    :set_aside(choice) => seat.aside = choice
    :end_day => never
  }
}
