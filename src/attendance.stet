// Who controls each seat of a game, and the clocks that say how long a person is waited for.
import ./history { Seat, seat_count, seats }

const turn_time = 2m
const turn_time_after_timeout = 10s
const time_to_return = 60s

// Who makes a seat's decisions. In the first two cases, it's the seat's own person.
pub type Control = connected | dropped(since: MonotonicTime) | stand_in | bot

pub type Attendance {
  pub readonly controls: [Control; seat_count],
  // This is set from when a player runs out of time until they next type a line, or return.
  pub readonly has_timed_out: [Bool; seat_count] = [false; seat_count],
  pub readonly turn_started_at: MonotonicTime,
  // This is set while nobody is connected.
  pub readonly paused_at: MonotonicTime? = none,
}

// People have the first seats, and bots have the rest.
pub fn Attendance.new(person_count: Size) -> Attendance {
  var controls: [Control; seat_count] = [:connected; seat_count]
  for seat in person_count..seat_count { controls[seat] = :bot }
  Attendance { controls, turn_started_at: Clock.monotonic() }
}

// A person who has dropped is waited for like one who is connected.
pub fn Attendance.has_person(self, seat: Seat) -> Bool {
  @controls[seat] is :connected | :dropped(_)
}

fn Attendance.person_count(self) -> Size { seats.count(seat => @has_person(seat)) }

pub fn Attendance.lose_connection(edit self, seat: Seat) {
  @controls[seat] = :dropped(Clock.monotonic())
  @pause_if_deserted()
}

pub fn Attendance.hand_to_stand_in(edit self, seat: Seat) {
  @controls[seat] = :stand_in
  @pause_if_deserted()
}

// Gives a seat back to its person, who may not have been seen to go.
pub fn Attendance.rejoin(edit self, seat: Seat) {
  if @is_paused() { @resume() }

  // Until now, the last person at the table had no time limit.
  if not @has_person(seat) and @person_count() == 1 { @restart_turn() }
  @controls[seat] = :connected
  @clear_timeout(seat)
}

pub fn Attendance.restart_turn(edit self) { @turn_started_at = Clock.monotonic() }

// Whether this seat's person would be out of time, if the game were waiting for them. Someone who
// is alone with the server holds nobody up, so they have no time limit.
pub fn Attendance.is_past_turn_limit(self, seat: Seat, now: MonotonicTime) -> Bool {
  limit = if @has_timed_out[seat] { turn_time_after_timeout } else { turn_time }
  not @is_paused()
    and @has_person(seat)
    and now - @turn_started_at >= limit
    and @person_count() >= 2
}

pub fn Attendance.is_gone_too_long(self, seat: Seat, now: MonotonicTime) -> Bool {
  not @is_paused() and @controls[seat] is :dropped(since) and now - since >= time_to_return
}

pub fn Attendance.record_timeout(edit self, seat: Seat) { @has_timed_out[seat] = true }

pub fn Attendance.clear_timeout(edit self, seat: Seat) { @has_timed_out[seat] = false }

pub fn Attendance.is_paused(self) -> Bool { @paused_at is not none }

pub fn Attendance.time_paused(self, now: MonotonicTime) -> Duration { now - (@paused_at else now) }

fn Attendance.pause_if_deserted(edit self) {
  if not @controls.has(:connected) { @paused_at = Clock.monotonic() }
}

// Sets every clock to what it read when the pause began.
fn Attendance.resume(edit self) {
  pause = @time_paused(Clock.monotonic())
  @paused_at = none
  @turn_started_at += pause
  for edit control in @controls {
    if control is :dropped(since) { control = :dropped(since + pause) }
  }
}
