// The seventh arm's suggestion. It's offered on the first day, and after that only on request.
import icons { Icon }
import ./advice
import ./game { Move }
import ./news
import ./session

fn describe(move: Move) -> Text {
  match move {
    :deal(swap) => news.proposal(swap)
    :rent_locker => "Rent some storage"
    :return_locker => "Return a locker"
    :back(good) => "Back {good.many}"
    :set_aside(_) => panic("no hint is to set a good aside")
    :end_day => "Call it a day"
  }
}

var is_wanted: Bool? = none

pub view Hint() {
  if session.is_market_open { return }
  if @is_wanted else (session.game.day() == 1) {
    suggestion = advice.advise(session.game, :player)
    <aside class="hint" tabindex="-1">
      <small class="source">"Your seventh arm has an idea"</small>
      <strong>{describe(suggestion.move)}</strong>
      <small>{suggestion.reason.text}</small>
      <div class="row">
        // The words take the button's place, so a repeated press lands on nothing.
        if suggestion.move == :end_day {
          <span>"Press “End the day”."</span>
        } else {
          <button class="small" on.click={session.play(suggestion.move)}>"Do it"</button>
        }
        <button class="small ghost" on.click={@is_wanted = false}>"Hush"</button>
      </div>
    </aside>
  } else {
    <button class="ghost small ask" on.click={@is_wanted = true}>
      <Icon name={icons.lightbulb}/>"Ask your seventh arm"
    </button>
  }
}
