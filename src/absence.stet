// What a game does when a person runs out of time, drops, quits or comes back.
part of game

// Whether `enforce_clocks` has anything to do.
pub fn Game.has_expired_clock(self, now: MonotonicTime) -> Bool {
  not @gone_too_long(now).is_empty() or not @out_of_time(now).is_empty()
}

pub fn Game.enforce_clocks(edit self, now: MonotonicTime) {
  claim if (old @attendance).paused_at is not none { identical(self, old self) }

  for seat in @gone_too_long(now) { @hand_to_stand_in(seat) }
  late = @out_of_time(now)
  if late.is_empty() { return }
  for seat in late {
    @attendance.record_timeout(seat)
    @tell_all(commentary.out_of_time(@names[seat]))
    @act_for(seat, bot.honest_action(@deal, seat))
  }

  @advance()
}

fn Game.gone_too_long(self, now: MonotonicTime) -> List<Seat> {
  if not @is_running() { return [] }
  seats.filter(seat => @attendance.is_gone_too_long(seat, now))
}

fn Game.out_of_time(self, now: MonotonicTime) -> List<Seat> {
  if not @is_running() { return [] }
  seats.filter(seat => @attendance.is_past_turn_limit(seat, now) and @awaited().has(seat))
}

// This is for a line that doesn't reach `act`, or is refused there. It too shows that its player is
// present.
pub fn Game.note_line(edit self, seat: Seat) { @attendance.clear_timeout(seat) }

pub fn Game.lose_connection(edit self, seat: Seat) {
  claim @has_same_play_as(old self)
    and @attendance.turn_started_at == (old @attendance).turn_started_at
  claim if not @is_over() and (old self).has_nobody_but(seat) { @attendance.paused_at is not none }

  if not @is_over() { @attendance.lose_connection(seat) }
}

// This is for a person who has quit, or who dropped and hasn't come back in time.
pub fn Game.hand_to_stand_in(edit self, seat: Seat) {
  claim if (old self).has_nobody_but(seat) { @has_same_play_as(old self) }

  if @is_over() { return }
  @attendance.hand_to_stand_in(seat)
  @tell_all(commentary.stand_in_takes_over(@names[seat]))
  @advance()
}

pub fn Game.rejoin(edit self, seat: Seat) {
  spec before = old @attendance
  claim if before.paused_at is none { @has_same_play_as(old self) }
  claim if before.paused_at is none and @attendance.turn_started_at != before.turn_started_at {
    before.controls[seat] is :stand_in | :bot
      and before.controls.count(control => control is :connected | :dropped(_)) == 1
  }

  was_paused = @attendance.is_paused()
  @attendance.rejoin(seat)
  @tell(seat, @overview(seat))

  // If the last to go quit on their turn, their stand-in has yet to move.
  if was_paused { @advance() } else { @prompt(seat) }
}

pub fn Game.time_paused(self, now: MonotonicTime) -> Duration { @attendance.time_paused(now) }

spec fn Game.has_nobody_but(self, seat: Seat) -> Bool {
  every other in 0..seat_count { other == seat or @attendance.controls[other] != :connected }
}

spec fn Game.has_same_play_as(self, other: Game) -> Bool {
  @deal == other.deal
    and @not_ready == other.not_ready
    and @deals_finished == other.deals_finished
    and @earlier_scores == other.earlier_scores
}
