// A game that nobody is connected to: its clocks, how long it's kept, and which one is discarded
// when there are too many.
import addr { Addr }
import random
import shared_state { Tx }
import tasks
import server/scenarios { checkpoint, close, wait }
import /src/cards
import /src/club { Club, empty_club, is_empty, key_of, room_count }
import /src/ids { PlayerId }
import /src/main { with_server }
import /src/paused_games { Origin }
import ./helpers/scenes { call_in, expect_timeout, receive, rejoin, seat_ann_alone, seat_two, send }
import ./helpers/transcripts { dealt_hand, key_in, last_hand, no_such_key }

test "a pause stops the turn's clock, and the 60 seconds" with scenarios {
  with_server(() => {
    (ann, bob) = seat_two()
    close("bob")
    wait(40s)
    close("ann")
    wait(5m)
    expect rejoin("bob", key_in(bob)).ends_with("Waiting for ann.\n")
    wait(50s)
    close("bob")
    wait(5m)
    expect rejoin("bob", key_in(bob)).ends_with("Waiting for ann.\n")
    start = checkpoint().at
    wait(5s)
    expect last_hand(rejoin("ann", key_in(ann))) == last_hand(ann)
    expect receive("bob") == "ann is back.\n"
    expect_timeout("bob", "ann", start, 30s)
  })
}

test "the stand-in for the last to quit doesn't move until someone returns" with scenarios {
  with_server(() => {
    (_, bob) = seat_two()
    close("bob")
    wait(1s)
    _ = send("ann", "quit\n")
    wait(5m)
    (before, after) = rejoin("bob", key_in(bob)).cut_text("ann plays ")
    expect before.starts_with("bob is back.\n== Deal 1") and not before.contains("Trick 1")
    expect last_hand(after else "") == dealt_hand(bob).map(cards.name)
  })
}

test "a game is kept for a player whose stand-in has taken over" with scenarios {
  with_server(() => {
    (ann, _) = seat_two()
    close("ann")
    wait(61s)
    _ = send("bob", "quit\n")
    wait(5m)
    heard = rejoin("ann", key_in(ann))
    expect heard.contains("== Deal 1 of 4") and heard.contains("\nbob plays ")
    expect heard.lines().last()?.starts_with("> Your turn") == true
  })
}

test "a game that nobody is connected to is kept for 30 minutes in a row" with scenarios {
  with_server(() => {
    var heard = seat_ann_alone()
    key = key_in(heard)
    var cards_played = 0
    while cards_played < 2 or heard.contains("with pass CARD") {
      is_handing_back = heard.contains("with pass CARD")
      heard = send("ann", "{if is_handing_back { "pass" } else { "play" }} {last_hand(heard)[0]}\n")
      if not is_handing_back { cards_played += 1 }
    }

    overview = send("ann", "look\n")
    for _ in 0..2 {
      close("ann")
      wait(29m)
      expect rejoin("ann", key) == "ann is back.\n{overview}{heard.lines().last() else ""}\n"
      expect send("ann", "look\n") == overview
    }

    close("ann")
    wait(31m)
    expect rejoin("ann", key) == no_such_key
  })
}

// Starts a game with bots, and returns its one player and their key.
fn Club.seat_alone(edit self, edit tx: Tx) -> (PlayerId, Text) {
  id = @join(edit tx, "ann", "main")
  @start_with_bots(edit tx, id)
  (id, key_of(self, id))
}

test "nothing is left of a game once everyone has quit, or after a pause of 30 minutes" {
  var club = empty_club(), tx = Tx.for_test()
  club.leave(edit tx, club.seat_alone(edit tx).0, none, :quit)
  expect is_empty(club)

  for _ in 0..3 {
    id = club.seat_alone(edit tx).0
    _ = tasks.sleep(1m)
    club.leave(edit tx, id, none, :drop)
  }

  club.discard_abandoned_games(Clock.monotonic() + 30m - 1s)
  expect room_count(club) == 1
  club.discard_abandoned_games(Clock.monotonic() + 30m)
  expect is_empty(club)
}

test "of 1,001 games paused from one address, the one that's been paused longest is discarded" {
  var club = empty_club(), tx = Tx.for_test()
  games = List.filled_by(1002, _ => club.seat_alone(edit tx))
  for (id, _) in games[..1000] { club.leave(edit tx, id, none, :drop) }

  // Game 0 goes to the back of the line, and game 1001 is never paused.
  club.leave(edit tx, club.rejoin(edit tx, games[0].1), none, :drop)
  club.leave(edit tx, games[1001].0, none, :quit)
  expect room_count(club) == 1001

  club.leave(edit tx, games[1000].0, none, :drop)
  expect room_count(club) == 1000
  expect club.rejoin(edit tx, games[1].1) fails :unknown_key
  for (_, key) in games[..1] + games[2..1001] { _ = club.rejoin(edit tx, key) }
}

fn address(number: Int) -> Origin { Addr.v4(u32(number)) }

test "of 1,001 games paused from different addresses, only the first is discarded" {
  var club = empty_club(), tx = Tx.for_test()
  games = List.filled_by(1001, _ => club.seat_alone(edit tx))
  for number, (id, _) in games { club.leave(edit tx, id, address(number), :drop) }

  expect club.rejoin(edit tx, games[0].1) fails :unknown_key
  for (_, key) in games[1..] { _ = club.rejoin(edit tx, key) }
}

// Two players start a game and leave it, each in any way that keeps it. Returns a key that works.
fn Club.pause_new_game(edit self, edit tx: Tx, last: Origin, edit rng: random.Rng) -> Text {
  ids = [@join(edit tx, "ann", "main"), @join(edit tx, "bob", "main")]
  @start_with_bots(edit tx, ids[0])
  keys = ids.map(id => key_of(self, id))
  keeper = rng.below(2)
  for seat, origin in [address(rng.below(5)), last] {
    @leave(
      edit tx,
      ids[seat],
      origin,
      if seat == keeper or rng.chance(0.5) { :drop } else { :quit },
    )
  }

  keys[keeper]
}

test "whoever pauses and returns, a game is discarded just as the rule says" {
  var club = empty_club(), tx = Tx.for_test(), rng = random.new(each(0..3))
  var paused = List<(Text, Int)>()  // Each game's key and address, starting with the oldest.
  for _ in 0..2000 {
    last = min(rng.below(5), rng.below(10))
    if rng.chance(0.2) and not paused.is_empty() {
      (key, _) = paused.remove(rng.below(paused.size))
      club.leave(edit tx, club.rejoin(edit tx, key), address(last), :drop)
      paused.push((key, last))
    } else {
      paused.push((club.pause_new_game(edit tx, address(last), edit rng), last))
    }

    if paused.size == 1001 {
      counts = List.filled_by(5, number => paused.count(game => game.1 == number))
      oldest = paused.find_where(game => counts[game.1] == counts.max()) else panic("no games")
      expect club.rejoin(edit tx, paused.remove(oldest).0) fails :unknown_key
    }

    expect room_count(club) == paused.size
  }
}

// Starts games with bots from the named machine, and hangs up on each. Returns the keys.
fn pause_games_from(machine: Str, count: Size) -> List<Text> {
  scenarios.host(machine).run_function(() => {
    List.filled_by(count, _ => key_in(call_in("join x\nbots\n", "You hold")))
  })
}

fn is_kept(key: Str) -> Bool {
  not call_in("rejoin {key}\nquit\n", "Sorry").contains(no_such_key)
}

test "a stranger who pauses 1,001 games only pushes out their own" with scenarios {
  with_server(() => {
    ann = pause_games_from("home", 1)[0]
    keys = pause_games_from("stranger", 1001)
    wait(1s)
    expect is_kept(ann)
    expect keys[..3].map(is_kept) == [false, false, true]
  })
}

test "a paused game counts against the last to leave it, wherever they joined from" with scenarios {
  with_server(() => {
    (ann, bob) = (pause_games_from("stranger", 1)[0], pause_games_from("home", 1)[0])
    for (machine, key) in [("home", ann), ("stranger", bob)] {
      _ = scenarios.host(machine).run_function(() => call_in("rejoin {key}\n", "> Your turn"))
    }

    _ = pause_games_from("stranger", 999)
    wait(1s)
    expect is_kept(ann) and not is_kept(bob)
  })
}
