// A season in the port: what it holds, what's always true of it, and how it begins. Each of its
// parts has one subject, with the spec functions and lemmas for that.
import random { Rng }
import ./advice { advise }
import ./goods { Good, Species }
import ./market
import ./port {
  Port, Refused, has_same_items, is_delivered, is_logged, is_willing, leaves_other_cargo,
}
import ./stock { Stock }
import ./swap { Exchange, Speculator, Swap }
import ./wealth { Poll, trusting }
import ./web { Web }

part moves, day, rivals_turn, rent

pub const season_days = 20
pub const deals_a_day = 3
pub const arms = 7
pub const locker_size = 14
pub const most_lockers = 3
const days_before_arrival = 2

// Setting none aside clears the choice.
pub type Move = deal(Swap) | rent_locker | return_locker | back(Good) | set_aside(Good?) | end_day

// How long the log was as a day began, what the rival had just done, and what each speculator had
// just paid in rent.
pub data Dawn {
  swaps_so_far: Size,
  rival_moves: List<Move> = [],
  rents: [List<Good>; 2] = [[], []],
}

pub fn Dawn.rent_of(self, who: Speculator) -> read List<Good> { @rents[Int(who)] }

// Where a speculator stands. Its items are in the port.
pub data Seat {
  // The good that it hopes to make into money. Rent spares it, though less than the money.
  backed: Good,
  // Rent spares this more than the backed good, though still less than the money.
  aside: Good? = none,
  deals_left: Size = deals_a_day,
  lockers: Size = 0,
}

pub type Game {
  pub readonly port: Port,
  // The player's seat, and then the rival's if there is one.
  pub readonly seats: List<Seat>,
  pub readonly dawns: List<Dawn>,
  rng: Rng,
}
  // A rival never joins a game or leaves it.
  claim 1 <= @seats.size <= 2
  claim every method { @seats.size == old @seats.size }
  // Nobody holds more than seven arms and their rented lockers have room for.
  claim every who: Speculator {
    @port.cargo_of(who).total()
      <= if @seats.get(Int(who)) is some(seat) { 7 + 14 * seat.lockers } else { 0 }
  }
  claim every seat in @seats { seat.lockers <= 3 }
  // The rival sets nothing aside.
  claim @seats.get(Int(Speculator.rival))?.aside is none
  // The dawns divide the log into days.
  claim @dawns.size >= 1 and every dawn in @dawns { dawn.swaps_so_far <= @port.log.size }
  // The log has at most three of each speculator's deals for each day that has ended. Today's deals
  // and those that are left come to three.
  claim every day in 1..@dawns.size {
    (start, end) = (@dawns[day - 1].swaps_so_far, @dawns[day].swaps_so_far)
    start <= end and every who: Speculator { deals_in(@port.log[start..end], who) <= 3 }
  }
  claim every who: Speculator {
    deals_today(@port, @dawns, who) + (@seats.get(Int(who))?.deals_left else 3) == 3
  }
  // Nothing is made or used up unless a day ends.
  claim every method {
    @day() > old @day() or (@port.made == old @port.made and @port.used == old @port.used)
  }
  // From the last morning on, nothing is made, used up or paid in rent.
  claim every method { old @day() < 20 or has_same_items(old @port, @port) }

spec fn deals_in(log: [Exchange], who: Speculator) -> Int {
  log.count(exchange => exchange.dealer == who)
}

spec fn deals_today(port: Port, dawns: [Dawn], who: Speculator) -> Int {
  deals_in(port.log[dawns[dawns.size - 1].swaps_so_far..], who)
}

// Only a save that was edited by hand docks with any other good than shells, spores or stones.
table rival_good(docked_with: Good) -> Good {
  :shell => :spore
  :spore => :stone
  else   => :shell
}

// A speculator docks with three of its backed good, and two of what that good's maker needs.
fn first_cargo(backed: Good, needs: [Good; 12]) -> Stock {
  var cargo = Stock()
  cargo.add(backed, 3)
  cargo.add(needs[Int(backed.maker())], 2)
  cargo
}

pub fn Game.new(seed: Int, backed: Good, has_rival: Bool = false) -> Game {
  claim result.seat(:player).aside is none

  var rng = random.new(seed)
  needs = market.chain_of_needs(edit rng)
  var seats: List<Seat> = [Seat { backed }]
  if has_rival { seats.push(Seat { backed: rival_good(backed) }) }
  var cargoes = [Stock(), Stock()]
  for at, seat in seats { cargoes[at] = first_cargo(seat.backed, needs) }

  var port = market.found_port(needs, cargoes, edit rng)
  for _ in 0..days_before_arrival {
    market.hold_market(edit port, edit rng)
    market.pass_night(edit port)
  }

  dawn = Dawn { swaps_so_far: port.log.size }
  Game { port, seats, dawns: [dawn], rng }
}

pub fn Game.day(self) -> Int { @dawns.size }

pub fn Game.dawn(self) -> Dawn { @dawns.last() else panic("a game begins with a dawn") }

pub fn Game.web_at(self, dawn: Dawn) -> Web { Web(@port.log[..dawn.swaps_so_far]) }

// The ship leaves as this day's market closes, so it has no night and no rent.
pub fn Game.is_last_day(self) -> Bool { @day() == season_days }

pub fn Game.is_over(self) -> Bool { @day() > season_days }

pub fn Game.has(self, who: Speculator) -> Bool { Int(who) < @seats.size }

pub fn Game.seat(self, who: Speculator) -> Seat {
  require @has(who)

  @seats[Int(who)]
}

pub fn Game.rival(self) -> Seat? { @seats.get(Int(Speculator.rival)) }

// How many items `who` has beyond its backed good and a night's rent. It can be negative.
pub fn Game.spare_items(self, who: Speculator) -> Int {
  require @has(who)

  (seat, cargo) = (@seat(who), @port.cargo_of(who))
  cargo.total() - cargo.count(seat.backed) - seat.lockers
}
