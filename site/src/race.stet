// How close each good is to being money.
import ./game { season_days }
import ./goods { Good }
import ./session
import ./tokens { Named }
import ./wealth { believers_for_money }

pub view Race() {
  live backed = session.player.backed
  live rivals_good = session.rival?.backed
  live runners = Good.all
    .filter(good => good == @backed or good == @rivals_good or session.poll.believers(good) > 0)
    .sorted_by(good => -session.poll.believers(good))

  <section class="panel" aria-label="The race to be money">
    <label>
      "You're backing"
      <select
        disabled={session.is_market_open or session.game.is_over()}
        value={@backed}
        on.change={session.play(:back(value))}
      >
        for good in Good.all { <option value={good.name}>{good.many}</option> }
      </select>
    </label>
    for good in @runners {
      believers = session.poll.believers(good)
      <div class="runner good-{good.name}">
        <Named good={good}/>
        <small>" trusted by {believers}"</small>
        if good == @rivals_good { <small class="rivals">" The rival backs these"</small> }
        <span class="pips">
          for pip in 1..=12 {
            <i class.won={pip <= believers} class.goal={pip == believers_for_money}></i>
          }
        </span>
      </div>
    }
    <small>"It's money once {believers_for_money} species trust it."</small>
    <ShareChart/>
  </section>
}

const day_width = 10

view ShareChart() {
  live webs = session.game.dawns.map(dawn => session.game.web_at(dawn))

  <svg viewBox="-34 -26 240 98" role="img" aria-label="Each good's share of swaps, day by day">
    <text x="-34" y="-15">"Share of the aliens' swaps"</text>
    <path class="grid" d="M0 0h{season_days * day_width}M0 50h{season_days * day_width}"/>
    <text x="-5" y="4" text-anchor="end">"100%"</text>
    <text x="-5" y="54" text-anchor="end">"0"</text>
    <text y="67">"Day 1"</text>
    <text x={season_days * day_width} y="67" text-anchor="end">"Departure"</text>
    for good in Good.all.sorted_by(it => it == session.player.backed) {
      heights = @webs.map(web => 50.0 - F64(web.share(good)) / 2.0)
      points = List.filled_by(heights.size, day => "{day * day_width} {heights[day].to_fixed(1)}")
      <path
        class="share good-{good.name}"
        class.backed={good == session.player.backed}
        d="M{points.join("L")}h0"
      />
    }
  </svg>
}
