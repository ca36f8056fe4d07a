// The middle of the page: the station, with the news above and below it.
import icons { Icon }
import ./game { season_days }
import ./hindsight
import ./news
import ./playback
import ./port { Port }
import ./session
import ./station { Station }
import ./wealth { Poll }

pub view Stage() {
  <section id="stage" class="stage" aria-label="The port">
    if session.game.is_over() { <Hindsight/> } else { <Today/> }
  </section>
}

view Headline(port: Port) {
  live poll = Poll(port)

  <h2 class.has-money={@poll.money() is not none}>{news.headline(@poll)}</h2>
}

view Today() {
  live dawn = session.game.dawn()
  live latest = session.port.log[@dawn.swaps_so_far..].last()

  // Only deals are in the log, so the rival's other moves are told from its turn.
  live told = if session.is_market_open
      and session.market_swaps.is_empty()
      and session.rival_moves.last() is some(move)
      and move is not :deal(_) {
    news.rivals_move(move)
  } else {
    @latest.map(news.report) else news.morning_report(@dawn)
  }

  <Headline port={session.port}/>
  <Station port={session.port} rival={session.rival} latest={@latest}/>
  <div class="ticker">
    <p role="status">{@told}</p>
    if session.is_market_open {
      <button class="small" on.click={playback.skip()}>"Skip"</button>
    }
  </div>
}

view Hindsight() {
  <Headline port={hindsight.port}/>
  <Station port={hindsight.port} rival={hindsight.rival} latest={none}/>
  <div class="ticker">
    <button class="small" on.click={hindsight.run_through()}>
      <Icon name={icons.play}/>"Replay"
    </button>
    <input
      type="range"
      aria-label="Days since you docked"
      min="0"
      max={season_days}
      value={hindsight.days}
      on.input={hindsight.wind_to(value)}
    />
    <p class="when">
      if hindsight.days == 0 { "On arrival" } else { "After day {hindsight.days}" }
    </p>
  </div>
}
