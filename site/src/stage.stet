// The middle of the page: the station, with the news above and below it.
import icons { Icon }
import ./game { season_days }
import ./news
import ./port { Port }
import ./session
import ./station { Station }
import ./wealth { Poll }

pub view Stage() {
  <section id="stage" class="stage" aria-label="The port">
    if session.game.is_over() { <Hindsight/> } else { <Today/> }
  </section>
}

view Headline(port: Port) {
  live poll = Poll(port)

  <h2 class.has-money={@poll.money() is not none}>{news.headline(@poll)}</h2>
}

view Today() {
  live dawn = session.game.dawn()
  live latest = session.port.log[@dawn.swaps_so_far..].last()

  <Headline port={session.port}/>
  <Station port={session.port} latest={@latest}/>
  <div class="ticker">
    <p role="status">{@latest.map(news.report) else news.morning_report(@dawn)}</p>
    if session.is_market_open {
      <button class="small" on.click={session.skip_market()}>"Skip"</button>
    }
  </div>
}

// Once the season is over, the player can wind back through it.
view Hindsight() {
  var days = season_days
  live port = session.diary.first_days(@days).replay().port

  action run_through() {
    restart if running

    for day in 0..=season_days {
      @days = day
      await sleep(600ms)
    }
  }

  <Headline port={@port}/>
  <Station port={@port} latest={none}/>
  <div class="ticker">
    <button class="small" on.click={run_through()}><Icon name={icons.play}/>"Replay"</button>
    <input
      type="range"
      aria-label="Days since you docked"
      min="0"
      max={season_days}
      value={@days}
      on.input={
        run_through.stop()
        @days = value
      }
    />
    <p class="when">
      if @days == 0 { "On arrival" } else { "After day {@days}" }
    </p>
  </div>
}
