import addr { Addr }
import random
import tasks
import ./deal { Deal }
import ./game { with_deal }

fn Club.key_of(self, id: PlayerId) -> Text {
  :playing(at) = @players.at(id) else panic("the game hasn't started")
  @keys.key_by_seat.at(at)
}

// Starts a game with bots, and returns its one player and their key.
fn Club.seat_alone(edit self, edit tx: Tx) -> (PlayerId, Text) {
  id = @join(edit tx, "ann", "main")
  @start_with_bots(edit tx, id)
  (id, @key_of(id))
}

fn Club.room_count(self) -> Size { @waiting_rooms.size() + @game_rooms.size() }

fn Club.is_empty(self) -> Bool {
  @players.is_empty()
    and @outboxes.by_player.is_empty()
    and @waiting_rooms.is_empty()
    and @game_rooms.is_empty()
    and @keys.seat_by_key.is_empty()
    and @keys.key_by_seat.is_empty()
    and @paused.rooms.is_empty()
    and @paused.last_left_by.is_empty()
}

test "one paused game more than 1,000 discards the one that's been paused longest" {
  var club = Club {}, tx = Tx.for_test()
  games = List.filled_by(1002, _ => club.seat_alone(edit tx))
  for (id, _) in games[..1000] { club.leave(edit tx, id, none, :drop) }

  // Game 0 goes to the back of the line, and game 1001 is never paused.
  club.leave(edit tx, club.rejoin(edit tx, games[0].1), none, :drop)
  club.leave(edit tx, games[1001].0, none, :quit)
  expect club.room_count() == 1001

  club.leave(edit tx, games[1000].0, none, :drop)
  expect club.room_count() == 1000
  expect club.rejoin(edit tx, games[1].1) fails :unknown_key
  for (_, key) in games[..1] + games[2..1001] { _ = club.rejoin(edit tx, key) }
}

fn address(number: Int) -> Origin { Addr.v4(u32(number)) }

test "of 1,001 games paused from different addresses, only the first is discarded" {
  var club = Club {}, tx = Tx.for_test()
  games = List.filled_by(1001, _ => club.seat_alone(edit tx))
  for number, (id, _) in games { club.leave(edit tx, id, address(number), :drop) }

  expect club.rejoin(edit tx, games[0].1) fails :unknown_key
  for (_, key) in games[1..] { _ = club.rejoin(edit tx, key) }
}

// Two players start a game and leave it, each in any way that keeps it. Returns a key that works.
fn Club.pause_new_game(edit self, edit tx: Tx, last: Origin, edit rng: random.Rng) -> Text {
  players = [@join(edit tx, "ann", "main"), @join(edit tx, "bob", "main")]
  @start_with_bots(edit tx, players[0])
  keys = players.map(id => @key_of(id))
  keeper = rng.below(2)
  for seat, origin in [address(rng.below(5)), last] {
    @leave(
      edit tx,
      players[seat],
      origin,
      if seat == keeper or rng.chance(0.5) { :drop } else { :quit },
    )
  }

  keys[keeper]
}

test "whoever pauses and returns, a game is discarded just as the rule says" {
  var club = Club {}, tx = Tx.for_test(), rng = random.new(each(0..3))
  var paused = List<(Text, Int)>()  // Each game's key and address, starting with the oldest.
  for _ in 0..2000 {
    last = min(rng.below(5), rng.below(10))
    if rng.chance(0.2) and not paused.is_empty() {
      (key, _) = paused.remove(rng.below(paused.size))
      club.leave(edit tx, club.rejoin(edit tx, key), address(last), :drop)
      paused.push((key, last))
    } else {
      paused.push((club.pause_new_game(edit tx, address(last), edit rng), last))
    }

    if paused.size == 1001 {
      counts = List.filled_by(5, number => paused.count(game => game.1 == number))
      oldest = paused.find_where(game => counts[game.1] == counts.max()) else panic("no games")
      expect club.rejoin(edit tx, paused.remove(oldest).0) fails :unknown_key
    }

    expect club.room_count() == paused.size
  }
}

test "nothing is left of a game once everyone has quit, or after a pause of 30 minutes" {
  var club = Club {}, tx = Tx.for_test()
  club.leave(edit tx, club.seat_alone(edit tx).0, none, :quit)
  expect club.is_empty()

  for _ in 0..3 {
    id = club.seat_alone(edit tx).0
    _ = tasks.sleep(1m)
    club.leave(edit tx, id, none, :drop)
  }

  club.discard_abandoned_games(Clock.monotonic() + 30m - 1s)
  expect club.room_count() == 1
  club.discard_abandoned_games(Clock.monotonic() + 30m)
  expect club.is_empty()
}

test "a key ends with its game, even while a connection is still being sent the result" {
  var club = Club {}, tx = Tx.for_test()
  ann = club.join(edit tx, "ann", "main")
  bob = club.join(edit tx, "bob", "main")
  club.start_with_bots(edit tx, ann)
  room_id = club.game_rooms.keys()[0]
  keys = [ann, bob].map(id => club.key_of(id))
  while not club.game_rooms.at(room_id).game.is_over() {
    club.enforce_clocks(edit tx, room_id, Clock.monotonic() + 2m)
  }

  for key in keys { expect club.rejoin(edit tx, key) fails :unknown_key }
  for id in [ann, bob] { club.leave(edit tx, id, none, :drop) }
  expect club.is_empty()
}

test "nothing is kept about someone who has left a waiting table" {
  var club = Club {}, tx = Tx.for_test()
  _ = club.join(edit tx, "ann", "main")
  bob = club.join(edit tx, "bob", "main")
  _ = club.join(edit tx, "cy", "main")
  club.leave(edit tx, bob, none, each(:drop, :quit))
  expect club.waiting_rooms.at("main").announcements.heard_by.keys() == ["ann", "cy"]
}

// These let other tests see inside a club that has one table.
pub fn game_in(club: Club) -> Game? {
  club.game_rooms.get(try club.game_rooms.keys().first())?.game
}

pub fn empty_club() -> Club { Club {} }

pub fn replace_deal(edit club: Club, take deal: Deal) {
  edit room = club.game_rooms.at_to_edit(club.game_rooms.keys()[0])
  room.game = with_deal(room.game, deal)
}

pub fn tell_everyone(edit club: Club, edit tx: Tx, text: Str) {
  for id in club.players.keys() { club.outboxes.tell(edit tx, id, text) }
}
