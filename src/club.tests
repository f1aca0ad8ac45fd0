import addr { Addr }
import random
import tasks
import ./deal { Deal }
import ./game { with_deal }

// Starts a game with bots, and returns its one player and their key.
fn Club.seat_alone(edit self, edit tx: Tx) -> (PlayerId, Text) {
  id = @join(edit tx, "ann", "main")
  @start_with_bots(edit tx, id)
  (id, key_of(self, id))
}

test "one paused game more than 1,000 discards the one that's been paused longest" {
  var club = empty_club(), tx = Tx.for_test()
  games = List.filled_by(1002, _ => club.seat_alone(edit tx))
  for (id, _) in games[..1000] { club.leave(edit tx, id, none, :drop) }

  // Game 0 goes to the back of the line, and game 1001 is never paused.
  club.leave(edit tx, club.rejoin(edit tx, games[0].1), none, :drop)
  club.leave(edit tx, games[1001].0, none, :quit)
  expect room_count(club) == 1001

  club.leave(edit tx, games[1000].0, none, :drop)
  expect room_count(club) == 1000
  expect club.rejoin(edit tx, games[1].1) fails :unknown_key
  for (_, key) in games[..1] + games[2..1001] { _ = club.rejoin(edit tx, key) }
}

fn address(number: Int) -> Origin { Addr.v4(u32(number)) }

test "of 1,001 games paused from different addresses, only the first is discarded" {
  var club = empty_club(), tx = Tx.for_test()
  games = List.filled_by(1001, _ => club.seat_alone(edit tx))
  for number, (id, _) in games { club.leave(edit tx, id, address(number), :drop) }

  expect club.rejoin(edit tx, games[0].1) fails :unknown_key
  for (_, key) in games[1..] { _ = club.rejoin(edit tx, key) }
}

// Two players start a game and leave it, each in any way that keeps it. Returns a key that works.
fn Club.pause_new_game(edit self, edit tx: Tx, last: Origin, edit rng: random.Rng) -> Text {
  ids = [@join(edit tx, "ann", "main"), @join(edit tx, "bob", "main")]
  @start_with_bots(edit tx, ids[0])
  keys = ids.map(id => key_of(self, id))
  keeper = rng.below(2)
  for seat, origin in [address(rng.below(5)), last] {
    @leave(
      edit tx,
      ids[seat],
      origin,
      if seat == keeper or rng.chance(0.5) { :drop } else { :quit },
    )
  }

  keys[keeper]
}

test "whoever pauses and returns, a game is discarded just as the rule says" {
  var club = empty_club(), tx = Tx.for_test(), rng = random.new(each(0..3))
  var paused = List<(Text, Int)>()  // Each game's key and address, starting with the oldest.
  for _ in 0..2000 {
    last = min(rng.below(5), rng.below(10))
    if rng.chance(0.2) and not paused.is_empty() {
      (key, _) = paused.remove(rng.below(paused.size))
      club.leave(edit tx, club.rejoin(edit tx, key), address(last), :drop)
      paused.push((key, last))
    } else {
      paused.push((club.pause_new_game(edit tx, address(last), edit rng), last))
    }

    if paused.size == 1001 {
      counts = List.filled_by(5, number => paused.count(game => game.1 == number))
      oldest = paused.find_where(game => counts[game.1] == counts.max()) else panic("no games")
      expect club.rejoin(edit tx, paused.remove(oldest).0) fails :unknown_key
    }

    expect room_count(club) == paused.size
  }
}

test "nothing is left of a game once everyone has quit, or after a pause of 30 minutes" {
  var club = empty_club(), tx = Tx.for_test()
  club.leave(edit tx, club.seat_alone(edit tx).0, none, :quit)
  expect is_empty(club)

  for _ in 0..3 {
    id = club.seat_alone(edit tx).0
    _ = tasks.sleep(1m)
    club.leave(edit tx, id, none, :drop)
  }

  club.discard_abandoned_games(Clock.monotonic() + 30m - 1s)
  expect room_count(club) == 1
  club.discard_abandoned_games(Clock.monotonic() + 30m)
  expect is_empty(club)
}

test "nothing is kept about someone who has left a waiting table" {
  var club = empty_club(), tx = Tx.for_test()
  _ = club.join(edit tx, "ann", "main")
  bob = club.join(edit tx, "bob", "main")
  _ = club.join(edit tx, "cy", "main")
  club.leave(edit tx, bob, none, each(:drop, :quit))
  expect club.waiting_rooms.at("main").announcements.heard_by.keys() == ["ann", "cy"]
}

// These let other tests see inside a club that has one table.
pub fn game_in(club: Club) -> Game? {
  club.game_rooms.get(try club.game_rooms.keys().first())?.game
}

pub fn empty_club() -> Club { Club {} }

pub fn replace_deal(edit club: Club, take deal: Deal) {
  edit room = club.game_rooms.at_to_edit(club.game_rooms.keys()[0])
  room.game = with_deal(room.game, deal)
}

pub fn tell_everyone(edit club: Club, edit tx: Tx, text: Str) {
  for id in club.players.keys() { club.outboxes.tell(edit tx, id, text) }
}

pub fn key_of(club: Club, id: PlayerId) -> Text {
  :playing(at) = club.players.at(id) else panic("the game hasn't started")
  club.keys.key_by_seat.at(at)
}

pub fn room_count(club: Club) -> Size { club.waiting_rooms.size() + club.game_rooms.size() }

pub fn is_empty(club: Club) -> Bool {
  club.players.is_empty()
    and club.outboxes.by_player.is_empty()
    and club.waiting_rooms.is_empty()
    and club.game_rooms.is_empty()
    and club.keys.seat_by_key.is_empty()
    and club.keys.key_by_seat.is_empty()
    and club.paused.rooms.is_empty()
    and club.paused.last_left_by.is_empty()
}
