// The end of the season.
import ./creatures { Portrait, RivalPortrait }
import ./session
import ./tokens { Token }
import ./verdict

pub view Ending(on.restart) {
  live cargo = session.port.cargo_of(:player)
  live rival_cargo = session.port.cargo_of(:rival)
  live has_rival = session.rival is not none
  live fortune = session.poll.fortune(@cargo)

  <div id="ending" class="ending" tabindex="-1">
    <small>"Your ship is leaving"</small>
    match verdict.judge(session.port, session.poll.money()) {
      :yours(money) => {
        <h2>"The center is yours"</h2>
        <div class="heap">
          for _ in 0..@cargo.count(money) { <Token good={money}/> }
        </div>
        <p>
          "The port pays in {money.many}, and you have {@cargo.count(money)}. That's more than anyone."
          if @has_rival { " The rival has {@rival_cargo.count(money)}." }
        </p>
      }
      :rivals(money) => {
        (rivals, yours) = (@rival_cargo.count(money), @cargo.count(money))
        <h2>"The rival holds the center"</h2>
        <div class="winner"><RivalPortrait/></div>
        <p>
          "The port pays in {money.many}. The rival has {rivals}, and you have {yours}."
          if rivals == yours { " A tie with you goes to the rival." }
        </p>
      }
      :held_by(species, money) => {
        most = session.port.alien(species).hold.count(money)
        (rivals, yours) = (@rival_cargo.count(money), @cargo.count(money))
        <h2>"{species.title} holds the center"</h2>
        <div class="winner"><Portrait species={species}/></div>
        <p>
          "The port pays in {money.many}. {species.title} has {most}, "
          if @has_rival { "the rival has {rivals}, " }
          "and you have {yours}."
          if @has_rival and max(rivals, yours) == most { " A tie goes to the alien." }
        </p>
      }
      :no_money => {
        <h2>"Still no money"</h2>
        <p>
          "The port couldn't agree. A good has to keep changing hands, or the aliens forget it."
        </p>
      }
    }
    <div class="rank">
      <small>"With a fortune of {@fortune}, you leave as a"</small>
      <strong>{verdict.rank_for(@fortune).title}</strong>
      if verdict.next_rank(@fortune) is some(next) {
        <small>"A {next.title} would have {next.fortune}."</small>
      }
    </div>
    if @has_rival {
      <p>"The rival leaves with a fortune of {session.poll.fortune(@rival_cargo)}."</p>
    }
    <button class="primary" on.click={on.restart()}>"Play again"</button>
  </div>
}
