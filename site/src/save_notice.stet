// Tells the player when the game on the screen lacks some of the moves in the save.
import widgets/toasts
import ./session

fn describe(count: Int) -> Text {
  "{count.with_noun("move was", "moves were")} left out of your saved game, as today's rules "
    + "don't allow {if count == 1 { "it" } else { "them" }}."
}

pub view SaveNotice() {
  // The task waits on its toast, so that the toast goes when the save is replaced.
  task report {
    restart on session.diary.port_number,
      session.diary.cargo,
      session.diary.has_rival,
      session.left_out

    if session.left_out.is_empty() { return }
    _ = await toasts.show_with_button(
      describe(session.left_out.size),
      "OK",
      kind: :warning,
      duration: 0s,
    )
  }

  <toasts.ToastList/>
}
