// Once the season is over, the player can wind the picture back through it.
import ./game { season_days }
import ./session

const time_for_a_day = 600ms

pub var days = season_days

live is_over = session.game.is_over()

// The game, the port and the rival that are in the picture.
live game = if @is_over { session.diary.first_days(@days).replay() } else { session.game }
pub live port = if @is_over { @game.port } else { session.port }
pub live rival = @game.rival()
pub live has_night_ahead = @game.day() < season_days

pub action run_through() {
  restart if running

  for day in 0..=season_days {
    @days = day
    await sleep(time_for_a_day)
  }
}

pub fn wind_to(day: Int) {
  run_through.stop()
  @days = day
}

task show_each_ending_first {
  restart on @is_over

  wind_to(season_days)
}
