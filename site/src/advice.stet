// The seventh arm has a mind of its own, and suggests a move when it's asked. It follows a few
// rules of thumb and doesn't look ahead, so a player can do better. It advises the rival by the
// same rules.
import ./deals
import ./game { Game, Move, season_days }
import ./goods { Good }
import ./swap { Speculator, Swap }
import ./wealth { Poll }

pub const day_to_concede = 15

pub table Reason | text: Str {
  concede        | "They're the port's money, and there's little time left to unseat them."
  stock_up       | "Buy from the maker, who never runs out. That grows the hoard and leaves the rest going round."
  announce       | "The whole port will see your good being accepted."
  circulate      | "Spend a little. Nobody believes in a good that they never see change hands."
  supply_maker   | "The maker of your good needs one of these every day."
  restock        | "You need other goods, for sweeteners and for rent."
  fill_up        | "One item fetches several here, and they'll all sail with you."
  corner         | "Your ship is about to leave, so gather all that you can."
  make_room      | "There's a bigger lot on offer than you have room for."
  save_rent      | "You're paying for a locker that you don't need."
  wait           | "Nothing else is worth doing today."
}

pub data Advice { move: Move, reason: Reason }

// The merits were tuned by playing a few hundred seasons.
data Idea { swap: Swap, reason: Reason, merit: F64 }

pub fn advise(game: Game, who: Speculator) -> Advice {
  require game.has(who)
  claim never panics
  claim terminates
  claim game.is_over() or game.allows(result.move, who)

  // What to set aside is left to the player.
  claim result.move is not :set_aside(_)

  // No rent is due on the last day, so there's none to save.
  claim if game.day() == 20 { result.move != :return_locker }

  // It says to back a good just when it's day 15 or later, and that good is money but not backed.
  claim every good: Good {
    is_money = wealth.trusting(game.port.aliens, good) >= 9
    (result.move == :back(good))
      == (game.day() >= 15 and is_money and good != game.seat(who).backed)
  }

  seat = game.seat(who)
  if game.day() >= day_to_concede
      and Poll(game.port).money() is some(money)
      and money != seat.backed {
    return Advice { move: :back(money), reason: :concede }
  }

  if seat.deals_left > 0 and ideas(game, who).max_by(idea => idea.merit) is some(best) {
    if game.allows(:deal(best.swap), who) {
      return Advice { move: :deal(best.swap), reason: best.reason }
    }

    return Advice { move: :rent_locker, reason: :make_room }
  }

  if game.allows(:return_locker, who) and not game.is_last_day() {
    return Advice { move: :return_locker, reason: :save_rent }
  }

  Advice { move: :end_day, reason: :wait }
}

// How the backed good is doing. A good's fame is how much the port believes in it, where 1 is the
// best known of the other goods.
data Outlook { fame: List<F64>, is_safe: Bool, is_closing: Bool, spare_items: Int }
  where fame.size == 12

fn outlook_of(game: Game, who: Speculator) -> Outlook {
  require game.has(who)

  (port, backed) = (game.port, game.seat(who).backed)
  beliefs = Good.all.map(good => port.aliens.sum(alien => Int(alien.memory.belief(good))))
  best_other =
    Good.all.map(good => if good == backed { 1 } else { beliefs[Int(good)] }).max() else 1
  fame = beliefs.map(belief => F64(belief) / F64(best_other))

  Outlook {
    is_safe: fame[Int(backed)] >= 1.8,
    fame,
    is_closing: game.day() >= season_days - 1,
    spare_items: game.spare_items(who),
  }
}

fn ideas(game: Game, who: Speculator) -> List<Idea> {
  require game.has(who)

  // Only the want of room can stand in an idea's way, and only while there's a locker to rent.
  claim every idea in result {
    game.port.allows(idea.swap, who)
      and (game.allows(:rent_locker, who) or idea.swap.lot() <= game.room(who) + 1)
  }

  (backed, outlook) = (game.seat(who).backed, outlook_of(game, who))
  room = if game.allows(:rent_locker, who) { 2 } else { game.room(who) }
  var found =
    deals.trades(game.port, room, who).filter_map(swap => weigh_trade(game, who, outlook, swap))
  if outlook.is_safe or outlook.spare_items < 3 { return found }

  for bid in deals.bids(game.port, backed, who) {
    others = bid.sweeteners.filter(good => good != backed)
    sweetener = others.max_by(good => game.port.cargo_of(who).count(good)) else continue
    merit = 6.5 - 4.0 * outlook.fame[Int(bid.bought)]
    found.push(Idea { swap: bid.sweetened(sweetener), reason: :announce, merit })
  }

  found
}

fn weigh_trade(game: Game, who: Speculator, outlook: Outlook, swap: Swap) -> Idea? {
  require game.has(who)
  claim if result is some(idea) { idea.swap == swap }

  backed = game.seat(who).backed
  maker = game.port.alien(backed.maker())
  lot = F64(swap.lot())

  if swap.bought == backed {
    if outlook.is_closing { return Idea { swap, reason: :corner, merit: 3.0 + lot } }
    if swap.seller != maker.species or maker.hold.count(backed) == swap.lot() { return none }
    return Idea { swap, reason: :stock_up, merit: 3.0 + lot / 2.0 }
  }

  if swap.bought == maker.need
      and not game.port.cargo_of(who).has(maker.need)
      and not outlook.is_closing {
    return Idea { swap, reason: :supply_maker, merit: 2.0 + lot * 0.8 }
  }

  if swap.paid == backed {
    is_called_for = not outlook.is_safe or outlook.spare_items < 2
    if outlook.is_closing or not is_called_for { return none }
    return Idea {
      swap,
      reason: :circulate,
      merit: 2.0 + lot / 2.0 - outlook.fame[Int(swap.bought)],
    }
  }

  if outlook.spare_items >= 4 or swap.lot() == 1 { return none }
  Idea {
    swap,
    reason: if game.is_last_day() { :fill_up } else { :restock },
    merit: lot * 0.8 - 1.0,
  }
}
