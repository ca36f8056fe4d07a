// What the player holds, in arms and lockers, and what it's worth.
import icons { Icon }
import ./game { arms, goods_at_stake, locker_size, most_lockers }
import ./goods { Good }
import ./news
import ./session
import ./tokens { Counted, Disc, Token }

pub view Hoard() {
  live cargo = session.port.cargo_of(:player)
  live kinds =
    [session.player.backed] + @cargo.kinds().filter(good => good != session.player.backed)
  live items = @kinds.flat_map(good => List.filled(@cargo.count(good), good))
  live prized = @kinds.filter(good => good == session.player.backed or session.poll.worth(good) > 1)
  live oddments = @kinds.filter(good => not @prized.has(good))

  <section class="panel hoard" aria-label="Your hoard">
    <header>
      <h2 tabindex="0" data-tip="Each item is worth 1, and 1 more for each species that trusts it.">
        "Your fortune"
      </h2>
      <strong class="fortune">"{session.poll.fortune(@cargo)}"</strong>
    </header>
    <ul class="ledger">
      for good in @prized {
        <li>
          <Counted good={good} count={@cargo.count(good)}/>
          <small>" worth {session.poll.worth(good)} each"</small>
        </li>
      }
      if not @oddments.is_empty() {
        <li class="oddments">
          for good in @oddments { <Counted good={good} count={@cargo.count(good)}/>" " }
          <small>"worth 1 each"</small>
        </li>
      }
    </ul>
    <Arms items={@items}/>
    if not session.game.is_over() { <Lease/> }
    <SetAside/>
    for locker in 0..session.player.lockers {
      <div class="locker">
        for slot in 0..locker_size {
          if @items.get(arms + locker * locker_size + slot) is some(good) {
            <span role="img" aria-label={good.one} data-tip="{good.one}"><Token good={good}/></span>
          } else {
            <i></i>
          }
        }
      </div>
    }
  </section>
}

view Arms(items: [Good]) {
  <svg viewBox="-128 -52 256 156" role="img" aria-label="Your seven arms">
    for arm in 0..arms {
      angle = (180.0 - 30.0 * F64(arm)).to_radians()
      (x, y) = (108.0 * angle.cos(), 86.0 * angle.sin())
      <path
        class="arm"
        d="M{x * 0.15} 8 C{x * 0.3} {y * 0.5 + 38.0} {x * 0.8 + 12.0} {y * 0.8 - 26.0} {x} {y}"
      />
      <g class="hand" transform="translate({x} {y})">
        <circle r="13"/>
        if items.get(arm) is some(good) {
          <g class="held" key={good} data-tip="{good.one}"><Disc good={good} radius={16.0}/></g>
        }
      </g>
    }
    <path class="head" d="M-24 16q-22-62 24-64q46 2 24 64q-24 12-48 0z"/>
    for x in [-12, 12] {
      <circle cx={x} cy="-10" r="8" fill="white"/>
      <circle cx={x} cy="-8" r="4"/>
    }
    <path class="smile" d="M-7 6q9 7 16-2"/>
  </svg>
}

// The good that's set aside stays in the list while none of it is held, so that it can be read.
view SetAside() {
  live aside = session.player.aside
  live choices = Good.all.filter(good => session.port.cargo_of(:player).has(good) or good == @aside)

  <label>
    "Set aside from the rent"
    <select
      disabled={session.is_market_open or session.game.is_over()}
      value={@aside}
      on.change={session.play(:set_aside(value))}
    >
      <option value="">"nothing"</option>
      for good in @choices { <option value={good.name}>{good.many}</option> }
    </select>
  </label>
}

view Lease() {
  <p class="room">
    "{session.port.cargo_of(:player).total()} of {session.player.capacity()} places filled"
  </p>
  <div class="lease">
    if session.player.lockers < most_lockers {
      <button
        class="small"
        disabled={not session.allows(:rent_locker)}
        on.click={session.play(:rent_locker)}
      >
        <Icon name={icons.package_plus}/>"Rent a locker"
      </button>
    }
    if session.player.lockers > 0 {
      <button
        class="small"
        disabled={not session.allows(:return_locker)}
        on.click={session.play(:return_locker)}
      >
        "Return one"
      </button>
    }
  </div>
  if session.game.is_last_day() {
    <small>"A locker holds {locker_size}, and is free on the last day."</small>
  } else {
    <small>"A locker holds {locker_size}, for one item a night."</small>
    at_stake = goods_at_stake(session.port, session.player)
    if not at_stake.is_empty() {
      <small class="caution">"Tonight's rent will eat into your {news.named(at_stake)}."</small>
    }
  }
}
