// How a day goes: the player's moves, and then the rival's turn, the market and the night.
part of game

// Makes the player's move. The rival takes its turn as part of ending the day.
pub fn Game.play(edit self, move: Move) {
  claim succeeds == old @allows(move, :player)
  claim if fails { identical(self, old self) }
  claim if succeeds and move != :end_day { is_made(move, :player, old self, self) }
  claim if move != :end_day { identical(@rng, old @rng) }
  claim if move == :end_day { @seat(:player).backed == old @seat(:player).backed }
  claim if move == :end_day { @seat(:player).aside == old @seat(:player).aside }

  // A day ends with one market and, unless it's the last, one night. No other move has either.
  spec days_ended = if succeeds and move == :end_day { 1 } else { 0 }
  spec nights = if old @day() < 20 { days_ended } else { 0 }
  claim @day() == old @day() + days_ended
  claim market.hold_market.calls.size == days_ended and market.pass_night.calls.size == nights
  claim if nights == 1 { paid_last_night(:player, old self, self) }
  claim if nights == 1 { market.traded_then_slept(old @port, @port) }
  claim if days_ended == 1 and nights == 0 { ends_with_market(old self, self) }

  // The rival has one turn a day, before the market. Its items change only by its deals and rent.
  claim Game.take_rivals_turn.calls.size == days_ended
  claim before market.hold_market(_, _) { Game.take_rivals_turn returned _ }
  claim if days_ended == 1 { rival_follows_log(@dawn().rent_of(:rival), old @port, @port) }

  // It makes no move that the seventh arm hasn't just advised.
  claim never uses Port.exchange except [Game.make_move, market.hold_market]
  claim before Game.make_move(_, made, who) {
    who == :player
      or (last advise(_, advised) returned advice and advised == who and advice.move == made)
  }

  // In a game alone, nothing comes between the player's day and the market.
  claim if days_ended == 1 and not @has(:rival) { market.only_aliens_traded(old @port, @port) }

  if not @allows(move, :player) { fail Refused {} }
  if move != :end_day { return @make_move(move, :player) }
  rival_moves = @take_rivals_turn()
  spec opening = @port
  @end_day(rival_moves)
  proof turn_then_market(old @port, opening, @port)
}

// What the log has gained over an evening is the rival's deals, and then the market's swaps.
proof fn turn_then_market(was: Port, opening: Port, now: Port) {
  require only_rival_dealt(was, opening) and market.only_aliens_traded(opening, now)
  claim every good: Good {
    rivals_gain(was, now, good) == rivals_gain(was, opening, good)
  }

  claim if market.holds_follow_log(was, opening) and market.holds_follow_log(opening, now) {
    market.holds_follow_log(was, now)
  }

  claim if market.holds_follow_log(was, opening)
      and market.traded_then_slept(opening, now)
      and every species: Species { was.alien(species).need == opening.alien(species).need } {
    market.traded_then_slept(was, now)
  }

  prove now.log[was.log.size..] == opening.log[was.log.size..] + now.log[opening.log.size..]
}

fn Game.end_day(edit self, take rival_moves: List<Move>) {
  proved require not @is_over()
  claim @day() == old @day() + 1
  claim every who: Speculator {
    if @has(who) {
      (was, now) = ((old self).seat(who), @seat(who))
      now.backed == was.backed and now.aside == was.aside
    }
  }

  claim market.only_aliens_traded(old @port, @port)
  claim if old @day() < 20 { market.traded_then_slept(old @port, @port) }
  claim if old @day() == 20 { ends_with_market(old self, self) }
  claim every who: Speculator {
    if old @day() < 20 and @has(who) { paid_last_night(who, old self, self) }
  }

  claim every good: Good {
    @port.cargo_of(:rival).count(good)
      == left_after(@dawn().rent_of(:rival), (old @port).cargo_of(:rival), good)
  }

  claim never uses Port.exchange except [market.hold_market]

  market.hold_market(edit @port, edit @rng)
  proof market_adds_no_deals(old @port, @port, old @dawn().swaps_so_far)

  var rents: [List<Good>; 2] = [[], []]
  if not @is_last_day() {
    market.pass_night(edit @port)
    prove market.traded_then_slept(old @port, @port)
    for who in Speculator.all {
      if @has(who) { rents[Int(who)] = @collect_rent(who) }
    }
  }

  // The day that's ending joins those that had at most three deals of each speculator's.
  prove every who: Speculator { deals_today(@port, @dawns, who) <= 3 }
  @dawns.push(Dawn { swaps_so_far: @port.log.size, rival_moves, rents })
  for edit seat in @seats { seat.deals_left = deals_a_day }
}

// Each alien holds just what the day's swaps left it, and nobody has paid anything.
spec fn ends_with_market(was: Game, now: Game) -> Bool {
  market.holds_follow_log(was.port, now.port)
    and now.port.cargo_of(:player) == was.port.cargo_of(:player)
    and now.seat(:player).lockers == was.seat(:player).lockers
    and now.dawn().rent_of(:player).is_empty()
    and now.dawn().rent_of(:rival).is_empty()
}

proof fn market_adds_no_deals(was: Port, now: Port, start: Size) {
  require market.only_aliens_traded(was, now) and start <= was.log.size
  claim every who: Speculator {
    deals_in(now.log[start..], who) == deals_in(was.log[start..], who)
  }

  prove now.log[start..] == was.log[start..] + now.log[was.log.size..]
}
