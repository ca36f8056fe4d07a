// What the rival holds and has done, as far as it has played.
import ./creatures { RivalPortrait }
import ./game { Seat }
import ./news
import ./session
import ./tokens { Counted, Named }

pub view Rival(seat: Seat) {
  live cargo = session.port.cargo_of(:rival)
  live rent = session.game.dawn().rent_of(:rival)

  <section class="panel rival" aria-label="The rival">
    <header><RivalPortrait/><h2>"The rival"</h2></header>
    <dl>
      <dt>"Fortune"</dt>
      <dd class="worth">"{session.poll.fortune(@cargo)}"</dd>
      <dt>"Backs"</dt>
      <dd><Named good={seat.backed}/></dd>
      <dt>"Holds"</dt>
      <dd>
        for good in @cargo.kinds().sorted_by(it => it != seat.backed) {
          <Counted good={good} count={@cargo.count(good)}/>" "
        }
        if @cargo.total() == 0 { "nothing" }
      </dd>
      <dt>"Lockers"</dt>
      <dd>"{seat.lockers}"</dd>
    </dl>
    if session.is_market_open {
      <h3>"Its turn today"</h3>
      <RivalsMoves/>
    } else if session.game.day() == 1 {
      <p class="moves">"It takes its first turn when you end the day."</p>
    } else {
      <h3>"Its turn on day {session.game.day() - 1}"</h3>
      <RivalsMoves/>
      if not @rent.is_empty() {
        <small>"Its rent that night was {news.listed(@rent)}."</small>
      }
    }
  </section>
}

pub view RivalsMoves() {
  if session.rival_moves.is_empty() {
    <p class="moves">"The rival made no move."</p>
  } else {
    <ol class="moves">
      for turn, move in session.rival_moves key turn { <li>{news.rivals_move(move)}</li> }
    </ol>
  }
}
