import widgets/tooltips
import ./counter { Counter }
import ./day_bar { DayBar }
import ./dossier { Dossier }
import ./ending { Ending }
import ./game { Game }
import ./help { Help }
import ./hint { Hint }
import ./hoard { Hoard }
import ./keyboard { KeepPlace }
import ./market
import ./picked
import ./playback
import ./port { Port }
import ./presses
import ./race { Race }
import ./rival { Rival }
import ./roster { Roster }
import ./save_notice { SaveNotice }
import ./session
import ./stage { Stage }
import ./welcome { Welcome }

// Nothing on the page makes an item, or uses one up, except at the port's founding and at night.
claim never uses Port.supply except [market.found_port, market.pass_night]
claim never uses Port.consume except [market.pass_night]

// Nothing else gets to name a swap's witnesses, or to charge rent. playback.show only repeats the
// market's swaps on a copy of the port, to show them.
claim never uses Port.exchange except [Game.play, market.hold_market, playback.show]
claim never uses Port.pay_rent except [Game.play]

// The rival moves only as a day ends. playback.show repeats its turn on a copy of the game.
claim never uses Game.move_rival except [Game.play, playback.show]

// Only the bell ends a day, or starts its playback. playback.skip just stops that.
claim never uses session.ring_bell except [DayBar]
claim never uses playback.show except [session.ring_bell, playback.skip]

// Nothing that can't be undone is done by the second half of a double tap or click.
claim before session.ring_bell() { presses.is_repeat returned false }
claim before session.dock(_, _, _) { presses.is_repeat returned false }

var is_choosing_cargo = false
var is_reading_help = false

view Page() {
  <div class="page">
    <header>
      <h1>"Seven Arms, No Money"</h1>
      <nav>
        <span class="muted">"Port {session.diary.port_number}"</span>
        <button class="ghost" on.click={@is_reading_help = true}>"How to play"</button>
        <button class="ghost" on.click={@is_choosing_cargo = true}>"New game"</button>
      </nav>
      if not session.game.is_over() { <DayBar/> }
    </header>
    <main class.has-rival={session.rival is not none}>
      <Stage/>
      <section class="panel counter" aria-label="Your counter">
        // Giving the focus to the whole panel would scroll the bell off a short screen.
        <span id="counter-top" class="sr-only" tabindex="-1">"The top of the counter"</span>
        <Dossier/>
        if session.game.is_over() {
          <Ending on.restart={@is_choosing_cargo = true}/>
        } else {
          if picked.subject is none { <Hint/> }
          <Counter/>
        }
      </section>
      <div class="you">
        <Race/>
        <Hoard/>
        if session.rival is some(seat) { <Rival seat={seat}/> }
      </div>
      <section class="panel roster"><Roster/></section>
    </main>
    if @is_choosing_cargo or not session.has_docked {
      <Welcome on.close={@is_choosing_cargo = false}/>
    }
    if @is_reading_help { <Help on.close={@is_reading_help = false}/> }
    <KeepPlace/>
    <SaveNotice/>
    <tooltips.Tooltips/>
  </div>
}
