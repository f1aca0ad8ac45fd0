// How long a player has for a turn or a last call, and what restarts that clock.
import random
import tasks
import server/scenarios { checkpoint, wait, write_bytes_until }
import /src/cards
import /src/game { deals_finished_in, mail_for, out_of_time_after }
import /src/main { with_server }
import ./helpers/sample_deals { players }
import ./helpers/sample_games { after_fib, play_out_tricks, run, usual_game }
import ./helpers/scenes { receive, seat_four, send }
import ./helpers/transcripts { dealt_hand }

test "a player who ran out of time gets less of it, until they type something" {
  var game = usual_game()
  expect out_of_time_after(game, 119s).is_empty()
  game.enforce_clocks(Clock.monotonic() + 2m)
  expect mail_for(game, 1)
    .starts_with("ann is out of time, so the server makes an honest move.\nann plays AH.")

  _ = run(edit game, ["bob 9H", "cy JC", "di 7H"])
  expect out_of_time_after(game, 10s) == [0]
  game.note_line(0)
  expect out_of_time_after(game, 119s).is_empty()
}

test "an accusation that's heard starts the clock again, whoever makes it" {
  var game = after_fib()
  _ = tasks.sleep(1m)
  _ = run(edit game, ["{each("bob", "di")} accuse cy 1 played 1"])
  expect out_of_time_after(game, 119s).is_empty()
  expect out_of_time_after(game, 2m) == [1]
}

test "the last call can't be dragged out by looking, or by others getting ready" {
  var game = usual_game()
  play_out_tricks(edit game)
  _ = tasks.sleep(1m)
  _ = run(edit game, ["ann ready", "bob look"])
  expect out_of_time_after(game, 1m) == [1, 2, 3]
  game.enforce_clocks(Clock.monotonic() + 1m)
  expect deals_finished_in(game) == 1 and out_of_time_after(game, 9s).is_empty()
}

test "the last person at a table has no time limit" {
  var game = usual_game()
  for seat in 1..4 { game.hand_to_stand_in(seat) }
  expect out_of_time_after(game, 24h).is_empty()
}

test "a deal ends even if nobody types anything" with scenarios {
  with_server(() => {
    _ = seat_four()
    wait(100s)
    expect receive("bob") == ""
    wait(20s)
    expect receive("bob").starts_with("ann is out of time")
    for _ in 0..2 { wait(8m) }
    expect receive("bob").contains("Deal 1 is over.")
  })
}

test "looking, asking for help and being refused don't buy more time" with scenarios {
  with_server(() => {
    _ = seat_four()
    for _ in 0..3 {
      wait(35s)
      _ = send("ann", "look\nhelp\nready\npass 7S\naccuse bob 1 held 7S\n")
    }

    expect receive("bob") == ""
    wait(20s)
    expect receive("bob").starts_with("ann is out of time")
  })
}

// A line that a player might type, and that doesn't move the game on if they don't hold `card`.
fn any_idle_line(card: Str, edit rng: random.Rng) -> Text {
  name = players[rng.below(4)]
  lines: List<Text> = [
    card,
    "pass {card}",
    "pass {card} {name}",
    "accuse {name} {rng.between(0, 9)} held {card}",
    "join {name}",
    "ready",
    "look",
    "help",
    "bots",
    "play 6S",
    "wait for me",
    "",
  ]
  rng.choice(lines) else panic("no lines")
}

// Listens on ann's connection until the server moves for someone, and returns their seat.
fn next_to_run_out_of_time() -> Int {
  reply = write_bytes_until("ann", "", 3m, reply => reply.contains(" is out of time"))
  name = reply.body.cut_text(" is out of time").0.words().last() else ""
  players.find(name) else panic("nobody ran out of time")
}

test "a player has two minutes, unless they've typed nothing since they last ran out of time" (
  seed: u32,
) with scenarios {
  with_server(() => {
    var rng = random.new(seed), is_silent = [false; 4]
    hands = seat_four().map(dealt_hand)
    _ = next_to_run_out_of_time()
    is_silent[0] = true
    for _ in 0..12 {
      turn_start = checkpoint().at
      for seat, name in players {
        if rng.chance(0.75) { continue }
        card = rng.choice(hands[(seat + 1) % 4]) else panic("an empty hand")
        _ = send(name, "{any_idle_line(cards.name(card), edit rng)}\n")
        is_silent[seat] = false
      }

      late = next_to_run_out_of_time()
      seconds = (checkpoint().at - turn_start + 500) / 1000
      limit = if is_silent[late] { 10 } else { 120 }
      expect limit <= seconds <= limit + 1  // The server looks at the clock once a second.
      is_silent[late] = true
    }
  })
}
