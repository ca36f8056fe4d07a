// A season in the port: the speculators' moves, storage and rent.
import random { Rng }
import ./advice { advise }
import ./goods { Good, Species }
import ./market
import ./port {
  Port, Refused, has_same_items, is_delivered, is_logged, is_willing, leaves_other_cargo,
}
import ./stock { Stock }
import ./swap { Exchange, Speculator, Swap }
import ./wealth { Poll, trusting }
import ./web { Web }

part rivals_turn, rent

pub const season_days = 20
pub const deals_a_day = 3
pub const arms = 7
pub const locker_size = 14
pub const most_lockers = 3
const days_before_arrival = 2

// Setting none aside clears the choice.
pub type Move = deal(Swap) | rent_locker | return_locker | back(Good) | set_aside(Good?) | end_day

// How long the log was as a day began, what the rival had just done, and what each speculator had
// just paid in rent.
pub data Dawn {
  swaps_so_far: Size,
  rival_moves: List<Move> = [],
  rents: [List<Good>; 2] = [[], []],
}

pub fn Dawn.rent_of(self, who: Speculator) -> read List<Good> { @rents[Int(who)] }

// Where a speculator stands. Its items are in the port.
pub data Seat {
  // The good that it hopes to make into money. Rent spares it, though less than the money.
  backed: Good,
  // Rent spares this more than the backed good, though still less than the money.
  aside: Good? = none,
  deals_left: Size = deals_a_day,
  lockers: Size = 0,
}

pub type Game {
  pub readonly port: Port,
  // The player's seat, and then the rival's if there is one.
  pub readonly seats: List<Seat>,
  pub readonly dawns: List<Dawn>,
  rng: Rng,
}
  // A rival never joins a game or leaves it.
  claim 1 <= @seats.size <= 2
  claim every method { @seats.size == old @seats.size }
  // Nobody holds more than seven arms and their rented lockers have room for.
  claim every who: Speculator {
    @port.cargo_of(who).total()
      <= if @seats.get(Int(who)) is some(seat) { 7 + 14 * seat.lockers } else { 0 }
  }
  claim every seat in @seats { seat.lockers <= 3 }
  // The rival sets nothing aside.
  claim @seats.get(Int(Speculator.rival))?.aside is none
  // The dawns divide the log into days.
  claim @dawns.size >= 1 and every dawn in @dawns { dawn.swaps_so_far <= @port.log.size }
  // The log has at most three of each speculator's deals for each day that has ended. Today's deals
  // and those that are left come to three.
  claim every day in 1..@dawns.size {
    (start, end) = (@dawns[day - 1].swaps_so_far, @dawns[day].swaps_so_far)
    start <= end and every who: Speculator { deals_in(@port.log[start..end], who) <= 3 }
  }
  claim every who: Speculator {
    deals_today(@port, @dawns, who) + (@seats.get(Int(who))?.deals_left else 3) == 3
  }
  // Nothing is made or used up unless a day ends.
  claim every method {
    @day() > old @day() or (@port.made == old @port.made and @port.used == old @port.used)
  }
  // From the last morning on, nothing is made, used up or paid in rent.
  claim every method { old @day() < 20 or has_same_items(old @port, @port) }

spec fn deals_in(log: [Exchange], who: Speculator) -> Int {
  log.count(exchange => exchange.dealer == who)
}

spec fn deals_today(port: Port, dawns: [Dawn], who: Speculator) -> Int {
  deals_in(port.log[dawns[dawns.size - 1].swaps_so_far..], who)
}

proof fn market_adds_no_deals(was: Port, now: Port, start: Size) {
  require market.only_aliens_traded(was, now) and start <= was.log.size
  claim every who: Speculator {
    deals_in(now.log[start..], who) == deals_in(was.log[start..], who)
  }

  prove now.log[start..] == was.log[start..] + now.log[was.log.size..]
}

proof fn deal_is_counted(was: Port, now: Port, start: Size, swap: Swap, dealer: Speculator) {
  require is_logged(swap, dealer, [], was, now) and swap.terms is not :plain(_)
  require start <= was.log.size
  claim every who: Speculator {
    deals_in(now.log[start..], who)
      == deals_in(was.log[start..], who) + if who == dealer { 1 } else { 0 }
  }

  prove now.log[start..] == was.log[start..] + now.log[was.log.size..]
}

// Only a save that was edited by hand docks with any other good than shells, spores or stones.
table rival_good(docked_with: Good) -> Good {
  :shell => :spore
  :spore => :stone
  else   => :shell
}

// A speculator docks with three of its backed good, and two of what that good's maker needs.
fn first_cargo(backed: Good, needs: [Good; 12]) -> Stock {
  var cargo = Stock()
  cargo.add(backed, 3)
  cargo.add(needs[Int(backed.maker())], 2)
  cargo
}

pub fn Game.new(seed: Int, backed: Good, has_rival: Bool = false) -> Game {
  claim result.seat(:player).aside is none

  var rng = random.new(seed)
  needs = market.chain_of_needs(edit rng)
  var seats: List<Seat> = [Seat { backed }]
  if has_rival { seats.push(Seat { backed: rival_good(backed) }) }
  var cargoes = [Stock(), Stock()]
  for at, seat in seats { cargoes[at] = first_cargo(seat.backed, needs) }

  var port = market.found_port(needs, cargoes, edit rng)
  for _ in 0..days_before_arrival {
    market.hold_market(edit port, edit rng)
    market.pass_night(edit port)
  }

  dawn = Dawn { swaps_so_far: port.log.size }
  Game { port, seats, dawns: [dawn], rng }
}

pub fn Game.day(self) -> Int { @dawns.size }

pub fn Game.dawn(self) -> Dawn { @dawns.last() else panic("a game begins with a dawn") }

pub fn Game.web_at(self, dawn: Dawn) -> Web { Web(@port.log[..dawn.swaps_so_far]) }

// The ship leaves as this day's market closes, so it has no night and no rent.
pub fn Game.is_last_day(self) -> Bool { @day() == season_days }

pub fn Game.is_over(self) -> Bool { @day() > season_days }

pub fn Game.has(self, who: Speculator) -> Bool { Int(who) < @seats.size }

pub fn Game.seat(self, who: Speculator) -> Seat {
  require @has(who)

  @seats[Int(who)]
}

pub fn Game.rival(self) -> Seat? { @seats.get(Int(Speculator.rival)) }

pub fn Seat.capacity(self) -> Int { arms + locker_size * @lockers }

pub fn Game.room(self, who: Speculator) -> Int {
  require @has(who)

  @seat(who).capacity() - @port.cargo_of(who).total()
}

// How many items `who` has beyond its backed good and a night's rent. It can be negative.
pub fn Game.spare_items(self, who: Speculator) -> Int {
  require @has(who)

  (seat, cargo) = (@seat(who), @port.cargo_of(who))
  cargo.total() - cargo.count(seat.backed) - seat.lockers
}

pub fn Game.allows(self, move: Move, who: Speculator) -> Bool {
  require @has(who)
  spec lockers = @seat(who).lockers
  spec items = @port.cargo_of(who).total()
  spec is_open = @dawns.size <= 20
  claim if not is_open { not result }
  claim if is_open and move == :end_day { result }

  // A deal that the port allows is refused only for want of room, or of a deal to spend on it.
  claim if is_open and move is :deal(swap) and @port.allows(swap, who) {
    gained = if swap.terms is :haggled(lot) { lot - 1 } else { -1 }
    result == (@seat(who).deals_left > 0 and items + gained <= 7 + 14 * lockers)
  }

  // Nobody has to go on paying for a locker that they can do without.
  claim if is_open and move == :rent_locker { result == (lockers < 3) }
  claim if is_open and move == :return_locker {
    result == (lockers > 0 and items <= 7 + 14 * (lockers - 1))
  }

  // Any good that's held can be set aside, and any choice can be cleared, with no deal to spend.
  claim if is_open and move is :set_aside(choice) {
    is_held = if choice is some(good) { @port.cargo_of(who).count(good) > 0 } else { true }
    result == (is_held and choice != @seat(who).aside)
  }

  if @is_over() { return false }

  seat = @seat(who)
  match move {
    :deal(swap) => seat.deals_left > 0 and swap.lot() <= @room(who) + 1 and @port.allows(swap, who)
    :rent_locker => seat.lockers < most_lockers
    :return_locker => seat.lockers > 0 and @room(who) >= locker_size
    :back(good) => good != seat.backed
    :set_aside(none) => seat.aside is not none
    :set_aside(some(good)) => good != seat.aside and @port.cargo_of(who).has(good)
    :end_day => true
  }
}

// Each alien holds just what the day's swaps left it, and nobody has paid anything.
spec fn ends_with_market(was: Game, now: Game) -> Bool {
  market.holds_follow_log(was.port, now.port)
    and now.port.cargo_of(:player) == was.port.cargo_of(:player)
    and now.seat(:player).lockers == was.seat(:player).lockers
    and now.dawn().rent_of(:player).is_empty()
    and now.dawn().rent_of(:rival).is_empty()
}

spec fn leaves_other_seat(who: Speculator, was: Game, now: Game) -> Bool {
  every other: Speculator {
    other == who or now.seats.get(Int(other)) == was.seats.get(Int(other))
  }
}

// What a move does, whichever speculator makes it. The lockers, what's backed and what's set aside
// change only when the move says so. A deal is one swap and nothing more, which makes no item and
// has no passers-by.
spec fn is_made(move: Move, who: Speculator, was: Game, now: Game) -> Bool {
  if not was.has(who) or not now.has(who) { return false }
  (from, to) = (was.seat(who), now.seat(who))
  lockers_rented = match move {
    :rent_locker => 1
    :return_locker => -1
    else => 0
  }

  leaves_other_seat(who, was, now)
    and to.lockers == from.lockers + lockers_rented
    and to.backed == (if move is :back(good) { good } else { from.backed })
    and to.aside == (if move is :set_aside(choice) { choice } else { from.aside })
    and if move is :deal(swap) {
      to.deals_left == from.deals_left - 1
        and is_willing(swap, was.port)
        and is_delivered(swap, who, was.port, now.port)
        and has_same_items(was.port, now.port)
        and is_logged(swap, who, [], was.port, now.port)
    } else {
      to.deals_left == from.deals_left and identical(now.port, was.port)
    }
}

// What the log has gained over an evening is the rival's deals, and then the market's swaps.
proof fn turn_then_market(was: Port, opening: Port, now: Port) {
  require only_rival_dealt(was, opening) and market.only_aliens_traded(opening, now)
  claim every good: Good {
    rivals_gain(was, now, good) == rivals_gain(was, opening, good)
  }

  claim if market.holds_follow_log(was, opening) and market.holds_follow_log(opening, now) {
    market.holds_follow_log(was, now)
  }

  claim if market.holds_follow_log(was, opening)
      and market.traded_then_slept(opening, now)
      and every species: Species { was.alien(species).need == opening.alien(species).need } {
    market.traded_then_slept(was, now)
  }

  prove now.log[was.log.size..] == opening.log[was.log.size..] + now.log[opening.log.size..]
}

// Makes the player's move. The rival takes its turn as part of ending the day.
pub fn Game.play(edit self, move: Move) {
  claim succeeds == old @allows(move, :player)
  claim if fails { identical(self, old self) }
  claim if succeeds and move != :end_day { is_made(move, :player, old self, self) }
  claim if move != :end_day { identical(@rng, old @rng) }
  claim if move == :end_day { @seat(:player).backed == old @seat(:player).backed }
  claim if move == :end_day { @seat(:player).aside == old @seat(:player).aside }

  // A day ends with one market and, unless it's the last, one night. No other move has either.
  spec days_ended = if succeeds and move == :end_day { 1 } else { 0 }
  spec nights = if old @day() < 20 { days_ended } else { 0 }
  claim @day() == old @day() + days_ended
  claim market.hold_market.calls.size == days_ended and market.pass_night.calls.size == nights
  claim if nights == 1 {
    is_rent_paid(@dawn().rent_of(:player), :player, old self, self)
  }

  claim if nights == 1 { spares_money(@dawn().rent_of(:player), :player, @port) }
  claim if nights == 1 {
    spares_aside(@dawn().rent_of(:player), @seat(:player).aside, :player, @port)
  }

  claim if nights == 1 { market.traded_then_slept(old @port, @port) }
  claim if days_ended == 1 and nights == 0 { ends_with_market(old self, self) }

  // The rival has one turn a day, before the market. Its items change only by its deals and rent.
  claim Game.take_rivals_turn.calls.size == days_ended
  claim before market.hold_market(_, _) { Game.take_rivals_turn returned _ }
  claim if days_ended == 1 { rival_follows_log(@dawn().rent_of(:rival), old @port, @port) }

  // It makes no move that the seventh arm hasn't just advised.
  claim never uses Port.exchange except [Game.make_move, market.hold_market]
  claim before Game.make_move(_, made, who) {
    who == :player
      or (last advise(_, advised) returned advice and advised == who and advice.move == made)
  }

  // In a game alone, nothing comes between the player's day and the market.
  claim if days_ended == 1 and not @has(:rival) { market.only_aliens_traded(old @port, @port) }

  if not @allows(move, :player) { fail Refused {} }
  if move != :end_day { return @make_move(move, :player) }
  rival_moves = @take_rivals_turn()
  spec opening = @port
  @end_day(rival_moves)
  proof turn_then_market(old @port, opening, @port)
}

fn Game.make_move(edit self, move: Move, who: Speculator) {
  proved require move != :end_day and @has(who) and @allows(move, who)
  proved require who == :player or move is not :set_aside(_)
  claim is_made(move, who, old self, self)
  claim @dawns == old @dawns and identical(@rng, old @rng)

  edit seat = @seats[Int(who)]
  match move {
    :deal(swap) => {
      @port.exchange(swap, [], who) catch _ { panic("the port allowed this deal") }
      proof deal_is_counted(old @port, @port, old @dawn().swaps_so_far, swap, who)
      seat.deals_left -= 1
    }
    :rent_locker => seat.lockers += 1
    :return_locker => seat.lockers -= 1
    :back(good) => seat.backed = good
    :set_aside(choice) => seat.aside = choice
    :end_day => never
  }
}

fn Game.end_day(edit self, take rival_moves: List<Move>) {
  proved require not @is_over()
  claim @day() == old @day() + 1
  claim @seat(:player).backed == old @seat(:player).backed
    and @rival()?.backed == old @rival()?.backed
  claim @seat(:player).aside == old @seat(:player).aside
  claim market.only_aliens_traded(old @port, @port)
  claim if old @day() < 20 {
    is_rent_paid(@dawn().rent_of(:player), :player, old self, self)
  }

  claim if old @day() < 20 { spares_money(@dawn().rent_of(:player), :player, @port) }
  claim if old @day() < 20 {
    spares_aside(@dawn().rent_of(:player), @seat(:player).aside, :player, @port)
  }

  claim if old @day() < 20 { market.traded_then_slept(old @port, @port) }
  claim if old @day() == 20 { ends_with_market(old self, self) }
  claim if old @day() < 20 and @has(:rival) {
    is_rent_paid(@dawn().rent_of(:rival), :rival, old self, self)
      and spares_money(@dawn().rent_of(:rival), :rival, @port)
  }

  claim every good: Good {
    @port.cargo_of(:rival).count(good)
      == left_after(@dawn().rent_of(:rival), (old @port).cargo_of(:rival), good)
  }

  claim never uses Port.exchange except [market.hold_market]

  market.hold_market(edit @port, edit @rng)
  proof market_adds_no_deals(old @port, @port, old @dawn().swaps_so_far)

  var rents: [List<Good>; 2] = [[], []]
  if not @is_last_day() {
    market.pass_night(edit @port)
    prove market.traded_then_slept(old @port, @port)
    for who in Speculator.all {
      if @has(who) { rents[Int(who)] = @collect_rent(who) }
    }
  }

  @dawns.push(Dawn { swaps_so_far: @port.log.size, rival_moves, rents })
  for edit seat in @seats { seat.deals_left = deals_a_day }
}
