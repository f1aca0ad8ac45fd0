// These tests run the real main on a simulated network and clock.
import server/scenarios { checkpoint, close, wait }
import ./cards { Card, suit_of }
import ./help
import ./tests/helpers/sample_deals { players }
import ./tests/helpers/scenes {
  call_in, expect_timeout, play, receive, rejoin, seat_ann_alone, seat_four, seat_two, send,
}
import ./tests/helpers/transcripts {
  cards_in, dealt_hand, greeting, key_in, key_notice, last_hand, no_such_key, prompted_seat,
  words_in,
}

pub fn with_server(scenario: fn()) {
  scenarios.run(main, settings: ["--listen", "0.0.0.0:8090"], scenario)
}

// For a test that provides `Shared` itself, so that it can reach into the club.
pub fn with_server_on_shared_club(scenario: fn()) {
  scenarios.run(
    () => {
      serve() catch _ { return 1 }
      0
    },
    settings: ["--listen", "127.0.0.1:8090"],
    scenario,
  )
}

test "each connection is sent just its own hand, though the seats changed before the game"
    with scenarios {
  with_server(() => {
    _ = send("ed", "join ed\n")
    _ = send("ann", "join ann\n")
    _ = send("flo", "join flo attic\n")
    close("ed")
    replies = [""] + players[1..].map(name => send(name, "join {name}\n"))
    heard = List.filled_by(4, seat => replies[seat] + send(players[seat], "look\n"))
    hands = heard.map(text => Set.of(cards_in(text)))
    expect hands.all(hand => hand.size == 8)
    expect hands.flat_map(hand => hand.keys()).sorted() == cards.deck
    expect heard[0].contains("> Your turn to lead") and receive("flo") == ""
  })
}

// Starts a game in which someone trumps the first trick while they hold the suit that was led.
// Returns their seat, and a card that would prove it.
fn steal_first_trick() -> (Int, Card) {
  hands = seat_four().map(dealt_hand)
  for thief in 1..4 {
    trump = hands[thief].first_where(card => suit_of(card) == :spades) else continue
    for lead in hands[0].filter(card => suit_of(card) != :spades) {
      telltale = hands[thief].first_where(card => suit_of(card) == suit_of(lead)) else continue
      for seat, hand in hands {
        card = if seat == 0 { lead } else if seat == thief { trump } else { hand[7] }
        _ = send(players[seat], "{cards.name(card)}\n")
      }

      return (thief, telltale)
    }
  }

  // A rare shuffle gives nobody the chance, so they start again.
  for name in players { close(name) }
  steal_first_trick()
}

// After a stolen trick, everyone plays the first card that they hold, so there are plenty of fibs.
fn play_first_cards() {
  (thief, telltale) = steal_first_trick()
  var seat = thief, card = cards.name(telltale)
  loop {
    heard = play(seat, card)
    if heard[seat].contains("> Last call") { return }
    seat = prompted_seat(heard)
    card = last_hand(heard[seat])[0]
  }
}

test "when everyone accuses every play at once, each fib is punished once" with scenarios {
  with_server(() => {
    play_first_cards()
    accusations = players
      .flat_map(
        name => List.filled_by(8, index => "accuse {name} {index + 1} played 1 2 3 4 5 6 7 8\n")
      )
      .join("")
    replies = simulate(only: [], () => tasks.map(players, name => send(name, accusations)))
    for name in players[1..] { _ = send(name, "ready\n") }
    heard = replies[0] + send("ann", "look\nready\n")

    expect heard.contains("GUILTY")
      and heard.contains("Trick 1 is rewound")
      and heard.contains("Deal 1 is over")
      and not heard.contains("got away")
    for trick in 1..=8 {
      expect heard.count("Trick {trick} is rewound") <= 1
      for name in players {
        expect heard.count("proved that {name} fibbed in trick {trick}.") <= 1
      }
    }

    scores = heard.lines().last_where(line => line.starts_with("Deal 1 is over")) else ""
    expect words_in(scores).filter_map(word => word.to_int())[1..].sum() == 48
  })
}

test "when three accuse one stolen trick at once, one of them is heard" with scenarios {
  with_server(() => {
    (thief, telltale) = steal_first_trick()
    _ = send(players[thief], "{cards.name(telltale)}\n")
    accusers = players.filter(name => name != players[thief])
    accusation = "accuse {players[thief]} 1 played {cards.name(telltale)}\n"
    replies = simulate(only: [], () => tasks.map(accusers, name => send(name, accusation)))
    expect replies.count(reply => reply.contains("Sorry, that fib has been proved already.")) == 2

    heard = receive(players[thief])
    for once in ["GUILTY", "is rewound", " pays "] { expect heard.count(once) == 1 }
  })
}

test "a game that nobody is connected to is kept for 30 minutes in a row" with scenarios {
  with_server(() => {
    var heard = seat_ann_alone()
    key = key_in(heard)
    var cards_played = 0
    while cards_played < 2 or heard.contains("with pass CARD") {
      is_handing_back = heard.contains("with pass CARD")
      heard = send("ann", "{if is_handing_back { "pass" } else { "play" }} {last_hand(heard)[0]}\n")
      if not is_handing_back { cards_played += 1 }
    }

    overview = send("ann", "look\n")
    for _ in 0..2 {
      close("ann")
      wait(29m)
      expect rejoin("ann", key) == "ann is back.\n{overview}{heard.lines().last() else ""}\n"
      expect send("ann", "look\n") == overview
    }

    close("ann")
    wait(31m)
    expect rejoin("ann", key) == no_such_key
  })
}

test "a pause stops the turn's clock, and the 60 seconds" with scenarios {
  with_server(() => {
    (ann, bob) = seat_two()
    close("bob")
    wait(40s)
    close("ann")
    wait(5m)
    expect rejoin("bob", key_in(bob)).ends_with("Waiting for ann.\n")
    wait(50s)
    close("bob")
    wait(5m)
    expect rejoin("bob", key_in(bob)).ends_with("Waiting for ann.\n")
    start = checkpoint().at
    wait(5s)
    expect last_hand(rejoin("ann", key_in(ann))) == last_hand(ann)
    expect receive("bob") == "ann is back.\n"
    expect_timeout("bob", "ann", start, 30s)
  })
}

test "the stand-in for the last to quit doesn't move until someone returns" with scenarios {
  with_server(() => {
    (_, bob) = seat_two()
    close("bob")
    wait(1s)
    _ = send("ann", "quit\n")
    wait(5m)
    (before, after) = rejoin("bob", key_in(bob)).cut_text("ann plays ")
    expect before.starts_with("bob is back.\n== Deal 1") and not before.contains("Trick 1")
    expect last_hand(after else "") == dealt_hand(bob).map(cards.name)
  })
}

test "a game is kept for a player whose stand-in has taken over" with scenarios {
  with_server(() => {
    (ann, _) = seat_two()
    close("ann")
    wait(61s)
    _ = send("bob", "quit\n")
    wait(5m)
    heard = rejoin("ann", key_in(ann))
    expect heard.contains("== Deal 1 of 4") and heard.contains("\nbob plays ")
    expect heard.lines().last()?.starts_with("> Your turn") == true
  })
}

test "someone who keeps joining and hanging up can't flood a waiting player" with scenarios {
  with_server(() => {
    _ = send("ann", "join ann\n")
    arrival = "x sits down at table main (2 of 4: ann, x).\n"
    start = checkpoint().at
    for _ in 0..1000 {
      expect call_in("join x\n", "start now.\n")
        == "{greeting}{arrival}Wait for the others, or type bots to start now.\n"
    }

    expect checkpoint().at - start < 60_000
    expect receive("ann") == "{arrival}x leaves.\n".repeat(30)
    wait(61s)
    _ = send("bob", "join bob\n")
    expect receive("ann") == "bob sits down at table main (2 of 4: ann, bob).\n"
  })
}

test "a flood hides a real arrival and departure, but not the bots, the deal or a stand-in"
    with scenarios {
  with_server(() => {
    _ = send("ann", "join ann\n")
    for _ in 0..30 {
      _ = send("x", "join x\nquit\n")
      close("x")
    }

    _ = send("bob", "join bob\nbots\nquit\n")

    visit = "x sits down at table main (2 of 4: ann, x).\nx leaves.\n"
    bots = "fox, a bot, sits down.\nowl, a bot, sits down.\n"
    heard = receive("ann")
    expect heard.starts_with("{visit.repeat(30)}{bots}{key_notice}")
    expect dealt_hand(heard).size == 8
    expect heard.lines().filter(line => line.contains("bob")).join("\n")
      == "An honest stand-in takes over for bob."
  })
}

test "someone who keeps dropping and returning can't flood the other players" with scenarios {
  with_server(() => {
    heard = seat_four()
    overview = send("bob", "look\n")
    start = checkpoint().at
    close("bob")
    for _ in 0..1000 {
      expect call_in("rejoin {key_in(heard[1])}\n", "Waiting for ann.\n")
        == "{greeting}bob is back.\n{overview}Waiting for ann.\n"
    }

    expect checkpoint().at - start < 50_000
    wait(62s)

    // Each has already been told of those who sat down after them.
    for seat in [0, 2, 3] {
      name = players[seat]
      (news, prompt) = receive(name).cut_text("An honest stand-in takes over for bob.\n")
      expect prompt?.trim_end() == heard[seat].lines().last()
      lines = news.lines()
      expect lines.size == 60 - (3 - seat)
      expect lines.all(line => line is "bob lost the connection." | "bob is back.")
      expect send(name, "help\n") == help.text()
    }
  })
}

// Starts games with bots from the named machine, and hangs up on each. Returns the keys.
fn pause_games_from(machine: Str, count: Size) -> List<Text> {
  scenarios.host(machine).run_function(() => {
    List.filled_by(count, _ => key_in(call_in("join x\nbots\n", "You hold")))
  })
}

fn is_kept(key: Str) -> Bool {
  not call_in("rejoin {key}\nquit\n", "Sorry").contains(no_such_key)
}

test "a stranger who pauses 1,001 games only pushes out their own" with scenarios {
  with_server(() => {
    ann = pause_games_from("home", 1)[0]
    keys = pause_games_from("stranger", 1001)
    wait(1s)
    expect is_kept(ann)
    expect keys[..3].map(is_kept) == [false, false, true]
  })
}

test "a paused game counts against the last to leave it, wherever they joined from" with scenarios {
  with_server(() => {
    (ann, bob) = (pause_games_from("stranger", 1)[0], pause_games_from("home", 1)[0])
    for (machine, key) in [("home", ann), ("stranger", bob)] {
      _ = scenarios.host(machine).run_function(() => call_in("rejoin {key}\n", "> Your turn"))
    }

    _ = pause_games_from("stranger", 999)
    wait(1s)
    expect is_kept(ann) and not is_kept(bob)
  })
}
