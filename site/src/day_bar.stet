// The date, the deals that are left, and the bell that ends the day.
import icons { Icon }
import ./game { deals_a_day, season_days }
import ./presses
import ./session

pub view DayBar() {
  <div class="day-bar">
    <div class="date">
      <strong>"Day {session.game.day()} of {season_days}"</strong>
      <small>
        for deal in 0..deals_a_day {
          <i class.spent={deal >= session.player.deals_left}></i>
        }
        "{session.player.deals_left.with_noun("deal", "deals")} left"
      </small>
    </div>
    <button disabled={not session.diary.can_undo()} on.click={session.undo()}>
      <Icon name={icons.undo_2}/>"Undo"
    </button>
    <button
      id="bell"
      class="primary"
      disabled={not session.allows(:end_day)}
      on.click={if not presses.is_repeat(event) { session.ring_bell() }}
    >
      <Icon name={icons.bell_ring}/>"End the day"
    </button>
  </div>
}
