// These let the tests in tests/ see inside a game.
import ./tests/helpers/sample_deals { players }

pub fn people_in(game: Game) -> List<Seat> {
  seats.filter(seat => game.attendance.controls[seat] == :connected)
}

pub fn bots_in(game: Game) -> List<Seat> {
  seats.filter(seat => game.attendance.controls[seat] == :bot)
}

pub fn awaited_in(game: Game) -> List<Seat> { game.awaited() }

pub fn people_awaited_in(game: Game) -> List<Seat> { game.awaited_people() }

pub fn has_timed_out(game: Game, seat: Seat) -> Bool { game.attendance.has_timed_out[seat] }

pub fn deal_of(game: Game) -> Deal { game.deal }

pub fn mail_for(game: Game, seat: Seat) -> Text { game.mail[seat] }

pub fn with_deal(game: Game, take deal: Deal) -> Game { Game { ..game, deal } }

pub fn game_from(dealt: history.Layout) -> Game {
  Game { names: players, attendance: Attendance(4), deal: Deal(dealt, :spades, 0) }
}

pub fn out_of_time_after(game: Game, wait: Duration) -> List<Seat> {
  game.out_of_time(Clock.monotonic() + wait)
}

pub fn deals_finished_in(game: Game) -> Size { game.deals_finished }

pub fn record_timeout(edit game: Game, seat: Seat) { game.attendance.record_timeout(seat) }

pub fn scores_in(game: Game) -> List<Int> { game.scores() }
