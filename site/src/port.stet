// Everything that's held and believed in the port. Only the functions in this file can change it,
// so the claims here cover every way of playing.
import ./alien { Alien }
import ./goods { Good, Species }
import ./memory { Memory }
import ./stock { Stock }
import ./swap { Exchange, Speculator, Swap, is_sure_to_see }

pub data Refused {}

// The player's cargo, and then the rival's, which is empty in a game alone.
pub type Cargoes = [Stock; 2]

pub type Port {
  pub readonly aliens: List<Alien>,
  // What each speculator holds, and what they've paid in rent.
  pub readonly cargoes: Cargoes,
  pub readonly rent_paid: Stock = Stock(),
  // Every item that was ever made or shipped in, and every one that was used up.
  pub readonly made: Stock = Stock(),
  pub readonly used: Stock = Stock(),
  pub readonly log: List<Exchange> = [],
}
  claim @aliens.size == 12
  claim every berth in 0..12 { Int(@aliens[berth].species) == berth }
  // Every item is accounted for.
  claim every good: Good {
    held(@aliens, @cargoes, good) + @rent_paid.count(good) + @used.count(good) == @made.count(good)
  }
  // An alien remembers the exchanges that it witnessed, in order, and nothing else.
  claim every alien in @aliens { alien.memory.seen == seen_by(alien.species, @log) }
  claim every alien in @aliens { alien.memory.span == alien.species.memory_span }
  // Each deal in the log is somebody's, and the market's swaps are nobody's.
  claim every exchange in @log {
    (exchange.dealer is none) == (exchange.swap.terms is :plain(_))
  }
  // What's been logged is never changed, so nobody is made a witness afterward.
  claim every method {
    @log.size >= old @log.size and @log[..old @log.size] == old @log
  }
  // An alien can't be talked into a swap by changing what it needs.
  claim every method {
    every berth in 0..12 { @aliens[berth].need == (old @aliens)[berth].need }
  }

spec fn held(aliens: [Alien], cargoes: Cargoes, good: Good) -> Int {
  aliens.sum(alien => Int(alien.hold.count(good))) + cargoes.sum(cargo => Int(cargo.count(good)))
}

spec fn seen_by(species: Species, log: [Exchange]) -> [memory.Sighting] {
  log.filter(exchange => exchange.witnesses.has(species)).map(exchange => exchange.swap.sighting())
}

// Opens a port whose aliens have empty holds and have seen nothing. `needs` is in berth order.
pub fn Port.new(needs: [Good; 12], cargoes: Cargoes) -> Port {
  claim every berth in 0..12 { result.aliens[berth].need == needs[berth] }

  aliens = Species.all.map(species => Alien {
    species,
    need: needs[Int(species)],
    hold: Stock(),
    memory: Memory(species.memory_span),
  })

  Port { aliens, cargoes, made: cargoes[0].plus(cargoes[1]) }
}

pub fn Port.cargo_of(self, who: Speculator) -> read Stock { @cargoes[Int(who)] }

pub fn Port.alien(self, species: Species) -> read Alien {
  claim result.species == species

  @aliens[Int(species)]
}

spec fn has_the_goods(swap: Swap, port: Port, dealer: Speculator?) -> Bool {
  on_sale = port.alien(swap.seller).hold.count(swap.bought)
  match (swap.terms, dealer) {
    (:haggled(lot), some(who)) => on_sale >= lot and port.cargo_of(who).count(swap.paid) >= 1
    (:plain(buyer), none) => on_sale >= 1 and port.alien(buyer).hold.count(swap.paid) >= 1
    (:subsidized(buyer, sweetener), some(who)) => on_sale >= 1
      and port.alien(buyer).hold.count(swap.paid) >= 1
      and port.cargo_of(who).count(sweetener) >= 1
    else => false
  }
}

spec fn is_agreed(swap: Swap, port: Port) -> Bool {
  (seller, paid, bought) = (port.alien(swap.seller), swap.paid, swap.bought)
  match swap.terms {
    :haggled(lot) => seller.accepts(paid, bought) and lot <= seller.best_lot(paid, bought)
    :plain(buyer) => buyer != swap.seller
      and port.alien(buyer).accepts(bought, paid)
      and seller.accepts(paid, bought)
    :subsidized(buyer, sweetener) => buyer != swap.seller
      and port.alien(buyer).accepts(bought, paid)
      and seller.accepts(sweetener, bought)
  }
}

// Whether everyone has what they'd hand over, and each alien is willing. `dealer` is who haggles or
// adds the sweetener, so a plain swap has none, and any other has one.
pub fn Port.allows(self, swap: Swap, dealer: Speculator?) -> Bool {
  claim result == (has_the_goods(swap, self, dealer) and is_agreed(swap, self))

  (seller, paid, bought) = (@alien(swap.seller), swap.paid, swap.bought)
  if seller.hold.count(bought) < swap.lot() { return false }

  match swap.terms {
    :haggled(lot) => dealer is some(who)
      and @cargo_of(who).has(paid)
      and seller.accepts(paid, bought)
      and lot <= seller.best_lot(paid, bought)
    :plain(buyer) => dealer is none and @would_buy(buyer, swap) and seller.accepts(paid, bought)
    :subsidized(buyer, sweetener) => dealer is some(who)
      and @cargo_of(who).has(sweetener)
      and @would_buy(buyer, swap)
      and seller.accepts(sweetener, bought)
  }
}

fn Port.would_buy(self, species: Species, swap: Swap) -> Bool {
  buyer = @alien(species)
  species != swap.seller and buyer.hold.has(swap.paid) and buyer.accepts(swap.bought, swap.paid)
}

// The brief's rule: an alien gets something that it needs, or believes is easier to trade onward.
// It only needs a good while it has none, and it never parts with that good.
spec fn gains(alien: Alien, gets: Good, gives: Good) -> Bool {
  is_needed = gets == alien.need and alien.hold.count(gets) == 0
  gives != alien.need and (is_needed or alien.memory.belief(gets) > alien.memory.belief(gives))
}

// Neither side is forced. Where there's a sweetener, that's what wins the seller over.
pub spec fn is_willing(swap: Swap, port: Port) -> Bool {
  (seller, paid, bought) = (port.alien(swap.seller), swap.paid, swap.bought)
  match swap.terms {
    :haggled(_) => gains(seller, paid, bought)
    :plain(buyer) => gains(seller, paid, bought) and gains(port.alien(buyer), bought, paid)
    :subsidized(buyer, sweetener) =>
      gains(seller, sweetener, bought) and gains(port.alien(buyer), bought, paid)
  }
}

// No speculator's items have moved but those of `who`, if that's anyone.
pub spec fn leaves_other_cargo(who: Speculator?, was: Port, now: Port) -> Bool {
  every other: Speculator { other == who or now.cargo_of(other) == was.cargo_of(other) }
}

// Each trader has got just what the swap promised, and nobody else's items have moved.
pub spec fn is_delivered(swap: Swap, dealer: Speculator?, was: Port, now: Port) -> Bool {
  leaves_other_cargo(dealer, was, now) and every good: Good {
    is_dealer_paid = if dealer is some(who) {
      now.cargo_of(who).count(good) == was.cargo_of(who).count(good) + swap.net_for(none, good)
    } else {
      true
    }

    is_dealer_paid and every species: Species {
      now.alien(species).hold.count(good)
        == was.alien(species).hold.count(good) + swap.net_for(species, good)
    }
  }
}

// No item has been created or destroyed.
pub spec fn has_same_items(was: Port, now: Port) -> Bool {
  now.made == was.made
    and now.used == was.used
    and now.rent_paid == was.rent_paid
    and every good: Good {
      held(now.aliens, now.cargoes, good) == held(was.aliens, was.cargoes, good)
    }
}

// The log has gained this swap, and only this one. Its witnesses are those who are sure to see it
// and the passers-by, and nobody else.
pub spec fn is_logged(
  swap: Swap,
  dealer: Speculator?,
  passers_by: [Species],
  was: Port,
  now: Port,
) -> Bool {
  exchange = now.log.last() else return false
  now.log == was.log + [exchange]
    and exchange.swap == swap
    and exchange.dealer == dealer
    and exchange.witnesses
      == Species.all.filter(species => is_sure_to_see(species, swap) or passers_by.has(species))
}

// Carries out a swap. `passers_by` see it, as well as those who are sure to.
pub fn Port.exchange(edit self, swap: Swap, passers_by: [Species], dealer: Speculator?) {
  claim succeeds == old @allows(swap, dealer)
  claim if fails { identical(self, old self) }

  claim has_same_items(old self, self)
  claim if succeeds { is_delivered(swap, dealer, old self, self) }
  claim if succeeds { is_logged(swap, dealer, passers_by, old self, self) }
  claim if succeeds { is_willing(swap, old self) }

  // A speculator's items move only in its own deals.
  claim if swap.terms is :plain(_) { @cargoes == old @cargoes }
  claim if dealer is some(who) {
    @cargo_of(who).total() <= (old self).cargo_of(who).total() + swap.lot() - 1
  }

  if not @allows(swap, dealer) { fail Refused {} }
  @hand_over(swap, dealer)
  @record(Exchange {
    swap,
    witnesses: Species.all.filter(
      species => swap.is_in_view_of(species) or passers_by.has(species)
    ),
    dealer,
  })
}

fn Port.hand_over(edit self, swap: Swap, dealer: Speculator?) {
  proved require @allows(swap, dealer)
  claim identical(self, Port { ..old self, aliens: @aliens, cargoes: @cargoes })
  claim is_delivered(swap, dealer, old self, self)
  claim if swap.terms is :plain(_) { @cargoes == old @cargoes }
  claim if dealer is some(who) {
    @cargo_of(who).total() <= (old self).cargo_of(who).total() + swap.lot() - 1
  }

  seller = Int(swap.seller)
  @aliens[seller].hold.remove(swap.bought, swap.lot())
  @aliens[seller].hold.add(swap.paid, 1)

  if swap.buyer() is some(buyer) {
    @aliens[Int(buyer)].hold.remove(swap.paid, 1)
    @aliens[Int(buyer)].hold.add(swap.bought, swap.lot())
  }

  who = dealer else return
  edit cargo = @cargoes[Int(who)]
  if swap.terms is :haggled(_) {
    cargo.remove(swap.paid, 1)
    cargo.add(swap.bought, swap.lot())
  }

  if swap.sweetener() is some(sweetener) {
    cargo.remove(sweetener, 1)
    @aliens[seller].hold.add(sweetener, 1)
  }
}

fn Port.record(edit self, exchange: Exchange) {
  proved require (exchange.dealer is none) == (exchange.swap.terms is :plain(_))
  claim @log == old @log + [exchange] and @cargoes == old @cargoes
  claim @made == old @made and @used == old @used and @rent_paid == old @rent_paid
  claim every berth in 0..12 { @aliens[berth].hold == (old @aliens)[berth].hold }

  for edit alien in @aliens {
    if exchange.witnesses.has(alien.species) { alien.memory.witness(exchange.swap.sighting()) }
  }

  @log.push(exchange)
}

// Brings new items into an alien's hold, from its workshop or its ship.
pub fn Port.supply(edit self, species: Species, good: Good, count: Size) {
  claim @log == old @log and @cargoes == old @cargoes

  @aliens[Int(species)].hold.add(good, count)
  @made.add(good, count)
}

// The alien uses up one of what it needs, if it has any.
pub fn Port.consume(edit self, species: Species) {
  claim @log == old @log and @cargoes == old @cargoes

  need = @alien(species).need
  if not @alien(species).hold.has(need) { return }
  @aliens[Int(species)].hold.remove(need, 1)
  @used.add(need, 1)
}

pub fn Port.pay_rent(edit self, good: Good, who: Speculator) {
  require @cargo_of(who).has(good)
  claim @log == old @log and leaves_other_cargo(who, old self, self)
  claim @cargo_of(who).total() == old @cargo_of(who).total() - 1
  claim every other: Good {
    @cargo_of(who).count(other)
      == (old self).cargo_of(who).count(other) - if other == good { 1 } else { 0 }
  }

  @cargoes[Int(who)].remove(good, 1)
  @rent_paid.add(good, 1)
}
