// The middle of the page: the station, with the news above and below it.
import ./news
import ./session
import ./station { Station }

pub view Stage() {
  live dawn = session.game.dawn()
  live latest = session.port.log[@dawn.swaps_so_far..].last()

  <section id="stage" class="stage" aria-label="The port">
    <h2 class.has-money={session.poll.money() is not none}>{news.headline(session.poll)}</h2>
    <Station port={session.port} latest={@latest}/>
    <div class="ticker">
      <p role="status">
        if @latest is some(exchange) {
          {news.report(exchange)}
        } else {
          {news.morning_report(@dawn)}
        }
      </p>
      if session.is_market_open {
        <button class="small" on.click={session.skip_market()}>"Skip"</button>
      }
    </div>
  </section>
}
