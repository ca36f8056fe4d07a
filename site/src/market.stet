// What the aliens do by themselves: trade by day, and make and use things by night.
import random { Rng }
import ./alien { Alien }
import ./goods { Good, Species }
import ./port { Cargoes, Port, has_same_items }
import ./swap { Swap }

pub const wares_made_nightly = 3
const most_wares = 6
const oddments_at_start = 5
const chance_of_passing_by = 0.4

// The needs form one long chain. So no two makers need each other's wares, which is the problem
// that money solves.
pub fn chain_of_needs(edit rng: Rng) -> [Good; 12] {
  chain = rng.sample(Species.all, 12)
  var needs = [Good.shell; 12]
  for link, species in chain { needs[Int(species)] = chain[(link + 1) % 12].makes }
  needs
}

pub fn found_port(needs: [Good; 12], cargoes: Cargoes, edit rng: Rng) -> Port {
  claim result.cargoes == cargoes and result.log.is_empty()
  claim every berth in 0..12 { result.aliens[berth].need == needs[berth] }

  var port = Port(needs, cargoes)
  for species in Species.all {
    port.supply(species, species.makes, most_wares)

    // Without some oddments, there could be no first swap for anyone to witness.
    others = Good.all.filter(good => good != species.makes and good != needs[Int(species)])
    for good in rng.sample(others, oddments_at_start) { port.supply(species, good, 1) }
  }

  port
}

// All that the log has gained is swaps between aliens, with no help from a speculator.
pub spec fn only_aliens_traded(was: Port, now: Port) -> Bool {
  now.log.size >= was.log.size
    and now.log[..was.log.size] == was.log
    and every exchange in now.log[was.log.size..] {
      exchange.swap.terms is :plain(_) and exchange.dealer is none
    }
}

// Each hold has changed by just what the newly logged swaps brought it and took from it.
pub spec fn holds_follow_log(was: Port, now: Port) -> Bool {
  now.log.size >= was.log.size and every species: Species {
    every good: Good {
      now.alien(species).hold.count(good)
        == was.alien(species).hold.count(good)
          + now.log[was.log.size..].sum(exchange => exchange.swap.net_for(species, good))
    }
  }
}

// Each alien in turn walks round the ring, and makes the best swap that it finds.
pub fn hold_market(edit port: Port, edit rng: Rng) {
  claim port.cargoes == old port.cargoes
  claim has_same_items(old port, port)
  claim only_aliens_traded(old port, port)
  claim holds_follow_log(old port, port)

  // There are twelve turns, and a swap that's found is made.
  claim best_swap.calls.size == 12
  claim after best_swap(_, _, _) returned some(found) { Port.exchange(swap: found) called }

  // Only chance makes a passer-by.
  claim before Port.exchange(_, _, passers_by, _) {
    last draw_passers_by returned drawn and drawn == passers_by
  }

  for buyer in rng.sample(Species.all, 12) {
    invariant holds_follow_log(old port, port)

    best = best_swap(port, buyer, edit rng) else continue
    port.exchange(best, draw_passers_by(edit rng), dealer: none) catch _ {
      panic("the port allowed this swap")
    }
  }
}

spec fn is_refused(port: Port, buyer: Species, seller: Species, paid: Good, bought: Good) -> Bool {
  not port.allows(Swap { seller, paid, bought, terms: :plain(buyer) }, dealer: none)
}

spec fn has_no_swap(port: Port, buyer: Species, seller: Species) -> Bool {
  every paid: Good {
    every bought: Good { is_refused(port, buyer, seller, paid, bought) }
  }
}

fn best_swap(port: Port, buyer: Species, edit rng: Rng) -> Swap? {
  // An alien only goes home empty-handed if there's no swap that it could make.
  claim if result is some(swap) {
    swap.terms == :plain(buyer) and port.allows(swap, dealer: none)
  }

  claim if result is none {
    every seller: Species { has_no_swap(port, buyer, seller) }
  }

  // Without the shuffle, ties would go to the goods that are listed first, and those would become
  // money three times as often as the last.
  var swaps = Species.all.flat_map(seller => swaps_between(port, buyer, seller))
  rng.shuffle(edit swaps)
  swaps.max_by(swap => appeal(port, buyer, swap))
}

fn draw_passers_by(edit rng: Rng) -> List<Species> {
  var passers_by = List<Species>()
  for species in Species.all {
    if rng.chance(chance_of_passing_by) { passers_by.push(species) }
  }

  passers_by
}

fn swaps_between(port: Port, buyer: Species, seller: Species) -> List<Swap> {
  claim every swap in result {
    swap.terms == :plain(buyer) and port.allows(swap, dealer: none)
  }

  claim if result.is_empty() { has_no_swap(port, buyer, seller) }

  var swaps = List<Swap>()
  on_sale = port.alien(seller).hold.kinds()
  in_hand = port.alien(buyer).hold.kinds()
  for row, paid in in_hand {
    invariant if swaps.is_empty() {
      every tried in in_hand[..row] {
        every bought in on_sale { is_refused(port, buyer, seller, tried, bought) }
      }
    }

    for column, bought in on_sale {
      invariant if swaps.is_empty() {
        every tried in on_sale[..column] { is_refused(port, buyer, seller, paid, tried) }
      }

      swap = Swap { seller, paid, bought, terms: :plain(buyer) }
      if port.allows(swap, dealer: none) { swaps.push(swap) }
    }
  }

  swaps
}

// Meeting needs comes first, and then getting what each side believes in.
fn appeal(port: Port, species: Species, swap: Swap) -> (Int, Int) {
  buyer = port.alien(species)
  seller = port.alien(swap.seller)
  needs_met = [buyer.needs(swap.bought), seller.needs(swap.paid)].count(is_met => is_met)
  (needs_met, Int(buyer.memory.belief(swap.bought)) + seller.memory.belief(swap.paid))
}

// An alien uses up one of what it needs, if it can, and then makes three of its wares, up to six.
spec fn after_night(alien: Alien, good: Good, at_dusk: Int) -> Int {
  left = if good == alien.need { max(0, at_dusk - 1) } else { at_dusk }
  if good == alien.species.makes and left < 6 { min(left + 3, 6) } else { left }
}

spec fn held_by_morning(alien: Alien, good: Good) -> Int {
  after_night(alien, good, alien.hold.count(good))
}

// Each hold has changed by the newly logged swaps, then by one night, and in no other way.
pub spec fn traded_then_slept(was: Port, now: Port) -> Bool {
  now.log.size >= was.log.size and every species: Species {
    every good: Good {
      alien = was.alien(species)
      traded = now.log[was.log.size..].sum(exchange => exchange.swap.net_for(species, good))
      now.alien(species).hold.count(good)
        == after_night(alien, good, alien.hold.count(good) + traded)
    }
  }
}

pub fn pass_night(edit port: Port) {
  claim port.cargoes == old port.cargoes and port.log == old port.log
  claim every species: Species {
    every good: Good {
      port.alien(species).hold.count(good) == held_by_morning((old port).alien(species), good)
    }
  }

  for berth, species in Species.all {
    // It's morning in the berths that have been visited, and the rest are untouched.
    invariant every other: Species {
      every good: Good {
        was = (old port).alien(other)
        port.alien(other).hold.count(good)
          == if Int(other) < berth { held_by_morning(was, good) } else { was.hold.count(good) }
      }
    }

    port.consume(species)
    room = most_wares - Int(port.alien(species).hold.count(species.makes))
    port.supply(species, species.makes, room.clamp(0, wares_made_nightly))
  }
}
