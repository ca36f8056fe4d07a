// The end of the season.
import ./creatures { Portrait }
import ./session
import ./tokens { Token }
import ./verdict

pub view Ending(on.restart) {
  live cargo = session.port.cargo
  live fortune = session.poll.fortune(@cargo)

  <div id="ending" class="ending" tabindex="-1">
    <small>"Your ship is leaving"</small>
    match verdict.judge(session.port, session.poll.money()) {
      :yours(money) => {
        <h2>"The center is yours"</h2>
        <div class="heap">
          for _ in 0..@cargo.count(money) { <Token good={money}/> }
        </div>
        <p>
          "The port pays in {money.many}, and you have {@cargo.count(money)}. That's more than anyone."
        </p>
      }
      :held_by(species, money) => {
        <h2>"{species.title} holds the center"</h2>
        <div class="winner"><Portrait species={species}/></div>
        <p>
          "The port pays in {money.many}. {species.title} has "
          "{session.port.alien(species).hold.count(money)}, and you have {@cargo.count(money)}."
        </p>
      }
      :no_money => {
        <h2>"Still no money"</h2>
        <p>
          "The port couldn't agree. A good has to keep changing hands, or the aliens forget it."
        </p>
      }
    }
    <div class="rank">
      <small>"With a fortune of {@fortune}, you leave as a"</small>
      <strong>{verdict.rank_for(@fortune).title}</strong>
      if verdict.next_rank(@fortune) is some(next) {
        <small>"A {next.title} would have {next.fortune}."</small>
      }
    </div>
    <button class="primary" on.click={on.restart()}>"Play again"</button>
  </div>
}
