// The rival's turn, in which it does what the seventh arm advises, by the player's rules.
part of game

spec fn is_rival_done(game: Game) -> Bool {
  not game.has(:rival) or game.is_over() or advise(game, :rival).move == :end_day
}

// Makes the rival's next move and returns it, or returns none if its turn is over.
pub fn Game.move_rival(edit self) -> Move? {
  // It does what the seventh arm advises, by the player's rules, and stops only when that's to
  // stop.
  claim if result is some(move) {
    old @has(:rival)
      and move == advise(old self, :rival).move
      and (old self).allows(move, :rival)
      and is_made(move, :rival, old self, self)
  }

  claim result != :end_day
  claim if result is none { identical(self, old self) and is_rival_done(self) }
  claim @dawns == old @dawns and identical(@rng, old @rng)

  if not @has(:rival) or @is_over() { return none }
  move = advise(self, :rival).move
  if move == :end_day { return none }
  @make_move(move, :rival)
  move
}

// The rival may make a move just when a player with its items and its seat could make that move.
pub proof fn rival_gets_no_favors(game: Game, mirror: Game, move: Move) {
  require game.rival() == mirror.seat(:player)
    and game.port.cargo_of(:rival) == mirror.port.cargo_of(:player)
  require game.port.aliens == mirror.port.aliens and game.day() == mirror.day()
  claim game.allows(move, :rival) == mirror.allows(move, :player)
}

// All that the log has gained is deals of the rival's.
spec fn only_rival_dealt(was: Port, now: Port) -> Bool {
  now.log.size >= was.log.size
    and now.log[..was.log.size] == was.log
    and every exchange in now.log[was.log.size..] { exchange.dealer == :rival }
}

// What the newly logged deals of the rival's brought it and took from it.
spec fn rivals_gain(was: Port, now: Port, good: Good) -> Int {
  now.log[was.log.size..].sum(it => if it.dealer == :rival {
    it.swap.net_for(none, good)
  } else {
    0
  })
}

// The rival's items have changed by its own deals and by `rent`, and in no other way.
spec fn rival_follows_log(rent: [Good], was: Port, now: Port) -> Bool {
  now.log.size >= was.log.size and every good: Good {
    now.cargo_of(:rival).count(good)
      == left_after(rent, was.cargo_of(:rival), good) + rivals_gain(was, now, good)
  }
}

// The log has gained only the rival's deals, and they account for its items and the aliens'.
spec fn is_rivals_doing(was: Port, now: Port) -> Bool {
  only_rival_dealt(was, now)
    and market.holds_follow_log(was, now)
    and rival_follows_log([], was, now)
}

proof fn rival_deals_again(was: Port, so_far: Port, now: Port, swap: Swap) {
  require is_rivals_doing(was, so_far) and swap.terms is not :plain(_)
  require is_delivered(swap, :rival, so_far, now) and is_logged(swap, :rival, [], so_far, now)
  claim is_rivals_doing(was, now)

  prove now.log[was.log.size..] == so_far.log[was.log.size..] + [now.log[so_far.log.size]]
}

// The turn ends, though that isn't proved. There are only three deals, the seventh arm rents a
// locker only for a deal that then fits, and only a deal can change which good is money.
fn Game.take_rivals_turn(edit self) -> List<Move> {
  claim is_rival_done(self)
  claim if not @has(:rival) { identical(self, old self) }
  claim @seat(:player) == old @seat(:player)
    and @port.cargo_of(:player) == old @port.cargo_of(:player)
    and @dawns == old @dawns
  claim only_rival_dealt(old @port, @port) and has_same_items(old @port, @port)
  claim market.holds_follow_log(old @port, @port) and rival_follows_log([], old @port, @port)
  claim every species: Species { @port.alien(species).need == (old @port).alien(species).need }
  claim never uses Port.exchange except [Game.move_rival]

  // It leaves the market's chances as they were.
  claim identical(@rng, old @rng)

  var moves = List<Move>()
  loop {
    invariant is_rivals_doing(old @port, @port)

    spec so_far = @port
    move = @move_rival() else break
    proof if move is :deal(swap) { rival_deals_again(old @port, so_far, @port, swap) }
    moves.push(move)
  }

  moves
}
