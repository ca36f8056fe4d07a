// The start of a game, where the player chooses a port, a cargo and whether to have a rival.
import widgets/dialog
import ./creatures { Portrait }
import ./diary { PortNumber }
import ./game { season_days }
import ./goods { Good, Species }
import ./news
import ./picked
import ./presses
import ./session
import ./tokens { Token }

table Cargo | good: Good | pitch: Str {
  shells    | :shell     | "They worked on Earth."
  spores    | :spore     | "A growth asset."
  stones    | :stone     | "Sound money."
}

data GameUnderWay { port_number: PortNumber, day: Int }

pub view Welcome(on.close) {
  var port_number: PortNumber? = 1 + Random.below(9999)
  var has_rival = session.has_docked and session.diary.has_rival

  live to_erase: GameUnderWay? = if session.has_docked and not session.game.is_over() {
    GameUnderWay { port_number: session.diary.port_number, day: session.game.day() }
  } else {
    none
  }

  task look_at_save { session.catch_up() }

  fn dock(cargo: Good) {
    // If the save has changed unheard, the player has yet to be told what this would erase.
    named = @to_erase
    session.catch_up()
    if @to_erase is not none and @to_erase != named { return }

    session.dock(@port_number else return, cargo, @has_rival)
    picked.clear()
    on.close()
  }

  <dialog.AlertDialog class="welcome" aria-label="Choose your cargo" on.close={on.close()}>
    <div class="parade">
      for species in Species.all { <Portrait species={species}/> }
    </div>
    // If a cargo had the focus, a second Enter on "New game" would erase the current one.
    <h2 tabindex="-1" autofocus>"Seven Arms, No Money"</h2>
    if session.is_save_unreadable {
      <p class="alert warning" role="alert">
        "Your saved game couldn't be read. Docking starts a new one in its place."
      </p>
    }
    <p>
      "Twelve species barter at this port, and none has ever heard of money. But each will take "
      "something useless if it has seen others take it."
    </p>
    <p>
      <strong>
        "You have {season_days} days to hoard one thing, and make it what everyone pays with."
      </strong>
    </p>
    <fieldset class="company" aria-label="Who's playing">
      <label>
        <input type="radio" name="company" checked={not @has_rival} on.change={@has_rival = false}/>
        "Play alone"
      </label>
      <label>
        <input type="radio" name="company" checked={@has_rival} on.change={@has_rival = true}/>
        "Play against a rival"
      </label>
    </fieldset>
    if @to_erase is some(current) {
      <p class="alert warning" role="alert">
        "Docking erases your game in port {current.port_number}, on day {current.day}."
      </p>
    }
    <div class="cargoes">
      for cargo in Cargo.all {
        <button
          class="plain good-{cargo.good.name}"
          aria-label="Dock with {cargo.good.many}"
          disabled={@port_number is none}
          on.click={if not presses.is_repeat(event) { dock(cargo.good) }}
        >
          <span class="sample"><Token good={cargo.good}/></span>
          <strong>{news.capitalized(cargo.good.many)}</strong>
          <small>{cargo.pitch}</small>
        </button>
      }
    </div>
    <div class="fine-print">
      <label>"Port number" <input inputmode="numeric" value={edit @port_number}/></label>
      <small>
        if @port_number is none {
          "Choose a port from 1 to 9999."
        } else {
          "The same number always gives the same port."
        }
      </small>
    </div>
    if session.has_docked {
      <button on.click={on.close()}>"Keep my current game"</button>
    }
  </dialog.AlertDialog>
}
