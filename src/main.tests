// These tests run the real main on a simulated network and clock.
import server/scenarios { checkpoint, close, wait, write_bytes }
import ./cards { Card, suit_of }
import ./help
import ./tests/helpers/sample_deals { players }
import ./tests/helpers/scenes {
  call_in, expect_timeout, play, receive, rejoin, seat_ann_alone, seat_four, seat_two, send,
}
import ./tests/helpers/transcripts {
  cards_in, dealt_hand, first_to_sit, greeting, key_in, key_notice, last_hand, no_such_key,
  prompted_seat, seat_taken, words_in,
}

pub fn with_server(scenario: fn()) {
  scenarios.run(main, settings: ["--listen", "0.0.0.0:8090"], scenario)
}

// For a test that provides `Shared` itself, so that it can reach into the club.
pub fn with_server_on_shared_club(scenario: fn()) {
  scenarios.run(
    () => {
      serve() catch _ { return 1 }
      0
    },
    settings: ["--listen", "127.0.0.1:8090"],
    scenario,
  )
}

test "the game goes on when a player's connection drops on their turn" with scenarios {
  with_server(() => {
    _ = seat_four()
    close("ann")
    expect receive("bob") == "ann lost the connection.\n"
    wait(58s)
    expect receive("bob") == ""
    wait(2s)
    heard = receive("bob")
    expect heard.starts_with("An honest stand-in takes over for ann.\nann plays ")
    expect last_hand(heard).size == 8
  })
}

test "each connection is sent just its own hand, though the seats changed before the game"
    with scenarios {
  with_server(() => {
    _ = send("ed", "join ed\n")
    _ = send("ann", "join ann\n")
    _ = send("flo", "join flo attic\n")
    close("ed")
    replies = [""] + players[1..].map(name => send(name, "join {name}\n"))
    heard = List.filled_by(4, seat => replies[seat] + send(players[seat], "look\n"))
    hands = heard.map(text => Set.of(cards_in(text)))
    expect hands.all(hand => hand.size == 8)
    expect hands.flat_map(hand => hand.keys()).sorted() == cards.deck
    expect heard[0].contains("> Your turn to lead") and receive("flo") == ""
  })
}

test "a connection and a key end with their game" with scenarios {
  with_server(() => {
    heard = seat_four()
    first_heard = heard[0]
    for name in players[1..] { close(name) }
    wait(61s)
    var reply = write_bytes("ann", "{last_hand(first_heard)[0]}\n", 1s)

    // In each deal, ann plays eight cards and says that she's ready.
    for _ in 1..4 * 9 {
      expect not reply.is_closed()
      reply = write_bytes("ann", "{last_hand(reply.body).first() else "ready"}\n", 1s)
    }

    expect reply.contains("The game goes to ") and reply.is_closed()
    for seat, text in heard { expect rejoin("late {seat}", key_in(text)) == no_such_key }
  })
}

// Starts a game in which someone trumps the first trick while they hold the suit that was led.
// Returns their seat, and a card that would prove it.
fn steal_first_trick() -> (Int, Card) {
  hands = seat_four().map(dealt_hand)
  for thief in 1..4 {
    trump = hands[thief].first_where(card => suit_of(card) == :spades) else continue
    for lead in hands[0].filter(card => suit_of(card) != :spades) {
      telltale = hands[thief].first_where(card => suit_of(card) == suit_of(lead)) else continue
      for seat, hand in hands {
        card = if seat == 0 { lead } else if seat == thief { trump } else { hand[7] }
        _ = send(players[seat], "{cards.name(card)}\n")
      }

      return (thief, telltale)
    }
  }

  // A rare shuffle gives nobody the chance, so they start again.
  for name in players { close(name) }
  steal_first_trick()
}

// After a stolen trick, everyone plays the first card that they hold, so there are plenty of fibs.
fn play_first_cards() {
  (thief, telltale) = steal_first_trick()
  var seat = thief, card = cards.name(telltale)
  loop {
    heard = play(seat, card)
    if heard[seat].contains("> Last call") { return }
    seat = prompted_seat(heard)
    card = last_hand(heard[seat])[0]
  }
}

test "when everyone accuses every play at once, each fib is punished once" with scenarios {
  with_server(() => {
    play_first_cards()
    accusations = players
      .flat_map(
        name => List.filled_by(8, index => "accuse {name} {index + 1} played 1 2 3 4 5 6 7 8\n")
      )
      .join("")
    replies = simulate(only: [], () => tasks.map(players, name => send(name, accusations)))
    for name in players[1..] { _ = send(name, "ready\n") }
    heard = replies[0] + send("ann", "look\nready\n")

    expect heard.contains("GUILTY")
      and heard.contains("Trick 1 is rewound")
      and heard.contains("Deal 1 is over")
      and not heard.contains("got away")
    for trick in 1..=8 {
      expect heard.count("Trick {trick} is rewound") <= 1
      for name in players {
        expect heard.count("proved that {name} fibbed in trick {trick}.") <= 1
      }
    }

    scores = heard.lines().last_where(line => line.starts_with("Deal 1 is over")) else ""
    expect words_in(scores).filter_map(word => word.to_int())[1..].sum() == 48
  })
}

test "when three accuse one stolen trick at once, one of them is heard" with scenarios {
  with_server(() => {
    (thief, telltale) = steal_first_trick()
    _ = send(players[thief], "{cards.name(telltale)}\n")
    accusers = players.filter(name => name != players[thief])
    accusation = "accuse {players[thief]} 1 played {cards.name(telltale)}\n"
    replies = simulate(only: [], () => tasks.map(accusers, name => send(name, accusation)))
    expect replies.count(reply => reply.contains("Sorry, that fib has been proved already.")) == 2

    heard = receive(players[thief])
    for once in ["GUILTY", "is rewound", " pays "] { expect heard.count(once) == 1 }
  })
}

test "each person is told one key of 12 letters, which nobody else is sent" with scenarios {
  with_server(() => {
    heard = seat_four()
    for seat, text in heard {
      key = key_in(text)
      expect key.size == 12 and key.bytes.all(c => c.is_letter()) and text.count(key_notice) == 1
      for other in 0..4 { expect heard[other].contains(key) == (other == seat) }
    }
  })
}

test "a second connection takes the seat from one that's still open" with scenarios {
  with_server(() => {
    (ann, _) = seat_two()
    overview = send("ann", "look\n")
    expect rejoin("laptop", key_in(ann)) == "ann is back.\n{overview}{ann.lines().last() else ""}\n"
    reply = write_bytes("ann", "", 1s)
    expect reply.bytes().utf8_lossy() == seat_taken and reply.is_closed()
    close("ann")
    expect receive("bob") == "ann is back.\n"

    wait(70s)
    expect receive("bob") == ""
    card = last_hand(ann)[0]
    expect send("laptop", "{card}\n") == "ann plays {card}.\nWaiting for bob.\n"
  })
}

test "what an old connection has sent doesn't count once its seat is taken" with scenarios {
  with_server(() => {
    (ann, _) = seat_two()

    // Ann doesn't read, so the server is stuck on these replies when her seat is taken.
    helps = "help\n".repeat((140 << 10) / help.text().size)
    late_line = each(last_hand(ann)[0], "quit")
    _ = write_bytes("ann", "{helps}{late_line}\n", 0s)
    wait(1s)
    _ = rejoin("laptop", key_in(ann))
    expect receive("ann").ends_with(seat_taken)
    expect receive("bob") == "ann is back.\n"
    expect last_hand(rejoin("phone", key_in(ann))) == last_hand(ann)
  })
}

test "a refused rejoin leaves the connection open, and a key ends with quit" with scenarios {
  with_server(() => {
    (ann, bob) = seat_two()
    for key in [key_in(ann), key_in(bob), "abc"] {
      expect send("bob", "rejoin {key}\n") == "Sorry, you're at a table already.\n"
    }

    expect send("ann", "quit\n") == ""
    expect receive("bob")
      .starts_with("ann leaves.\nAn honest stand-in takes over for ann.\nann plays ")

    expect rejoin("laptop", key_in(ann)) == no_such_key
    expect send("laptop", "rejoin abc\n") == no_such_key
    expect send("laptop", "rejoin\n") == "Sorry, type rejoin KEY.\n"
    expect send("laptop", "rejoin {key_in(bob)} now\n") == "Sorry, type rejoin KEY.\n"
    expect send("laptop", "join ann\n") == first_to_sit
    expect send("laptop", "rejoin {key_in(bob)}\n") == "Sorry, you're at a table already.\n"
    expect receive("bob") == ""
  })
}

test "a player who is back within a minute has the rest of their turn" with scenarios {
  with_server(() => {
    (ann, _) = seat_two()
    start = checkpoint().at
    close("ann")
    expect receive("bob") == "ann lost the connection.\n"
    wait(20s)
    heard = rejoin("ann", key_in(ann).upper_ascii())
    expect heard.starts_with("ann is back.\n== Deal 1 of 4")
      and heard.contains("> Your turn to lead")
    expect last_hand(heard) == last_hand(ann) and last_hand(heard).size == 8
    expect receive("bob") == "ann is back.\n"
    expect_timeout("bob", "ann", start, 2m)
  })
}

test "a turn's time runs out while its player is gone" with scenarios {
  with_server(() => {
    _ = seat_two()
    start = checkpoint().at
    wait(90s)
    close("ann")
    expect receive("bob") == "ann lost the connection.\n"
    expect_timeout("bob", "ann", start, 2m)
    wait(31s)
    expect receive("bob").starts_with("An honest stand-in takes over for ann.\n> Your turn")
  })
}

test "a player takes their seat back from the stand-in, and that starts the clock" with scenarios {
  with_server(() => {
    (ann, _) = seat_two()
    close("ann")
    wait(61s)
    told = receive("bob")
    expect told.starts_with(
      "ann lost the connection.\nAn honest stand-in takes over for ann.\nann plays "
    )
    led = cards.name(cards_in(told)[0])
    wait(5m)
    expect receive("bob") == ""

    heard = rejoin("ann", key_in(ann))
    start = checkpoint().at
    expect heard.ends_with("\nWaiting for bob.\n")
    held = heard.cut_text("Earlier you held {led}\nYou hold ").1 else ""
    expect cards_in(held) == dealt_hand(ann).filter(card => cards.name(card) != led)
    expect receive("bob") == "ann is back.\n"
    expect_timeout("ann", "bob", start, 2m)
  })
}

test "a pass stands when either of its players drops and returns" with scenarios {
  with_server(() => {
    heard = seat_four()
    hand = last_hand(heard[0])
    _ = send("ann", "pass {hand[0]} bob\n")
    close("bob")
    wait(30s)
    shown = rejoin("bob", key_in(heard[1]))
    expect shown.contains("ann passed {hand[0]} to bob.\n") and last_hand(shown).size == 9
    expect shown.contains("> Your turn to hand ann a card")
    expect send("bob", "pass {last_hand(shown)[0]}\n").ends_with("to ann.\nWaiting for ann.\n")

    close("ann")
    wait(30s)
    _ = rejoin("ann", key_in(heard[0]))
    expect send("ann", "pass {hand[1]} cy\n") == "Sorry, you've used your pass for this deal.\n"
  })
}

test "a failed accusation stands when its accuser drops and returns" with scenarios {
  with_server(() => {
    heard = seat_four()
    hands = heard.map(dealt_hand)
    lead = hands[0].first_where(card => hands[1].any(other => suit_of(other) != suit_of(card)))
    for seat, hand in hands {
      card = if seat == 0 {
        lead
      } else {
        hand.first_where(card => suit_of(card) != lead.map(suit_of))
      }

      _ = play(seat, cards.name(card else hand[0]))
    }

    accusation = "accuse bob 1 held {cards.name(hands[2][0])}\n"
    expect send("cy", accusation).contains("cy pays bob a fine of 2.")
    overview = send("cy", "look\n")
    close("cy")
    _ = rejoin("cy", key_in(heard[2]))
    expect send("cy", accusation) == "Sorry, you've accused that play once already.\n"
    expect send("cy", "look\n") == overview
    expect receive("di").count(" pays ") == 1
  })
}

test "a key leads back to its own game, though another has the same names" with scenarios {
  with_server(() => {
    games = ["first", "second"].map(game => {
      _ = send("{game} ann", "join ann attic\n")
      _ = send("{game} bob", "join bob attic\n")
      (game, send("{game} ann", "bots\n"))
    })

    expect key_in(games[0].1) != key_in(games[1].1)
    for (game, _) in games { close("{game} ann") }
    for (game, ann) in games {
      expect receive("{game} bob").ends_with("ann lost the connection.\n")
      expect last_hand(rejoin("{game} ann", key_in(ann))) == last_hand(ann)
      expect receive("{game} bob") == "ann is back.\n"
    }
  })
}

test "a line that's too long is a drop too" with scenarios {
  with_server(() => {
    (ann, _) = seat_two()
    expect send("ann", "x".repeat(1025) + "\n") == "That line was too long.\n"
    expect receive("bob") == "ann lost the connection.\n"
    expect last_hand(rejoin("laptop", key_in(ann))) == last_hand(ann)
  })
}

test "a game that nobody is connected to is kept for 30 minutes in a row" with scenarios {
  with_server(() => {
    var heard = seat_ann_alone()
    key = key_in(heard)
    var cards_played = 0
    while cards_played < 2 or heard.contains("with pass CARD") {
      is_handing_back = heard.contains("with pass CARD")
      heard = send("ann", "{if is_handing_back { "pass" } else { "play" }} {last_hand(heard)[0]}\n")
      if not is_handing_back { cards_played += 1 }
    }

    overview = send("ann", "look\n")
    for _ in 0..2 {
      close("ann")
      wait(29m)
      expect rejoin("ann", key) == "ann is back.\n{overview}{heard.lines().last() else ""}\n"
      expect send("ann", "look\n") == overview
    }

    close("ann")
    wait(31m)
    expect rejoin("ann", key) == no_such_key
  })
}

test "a pause stops the turn's clock, and the 60 seconds" with scenarios {
  with_server(() => {
    (ann, bob) = seat_two()
    close("bob")
    wait(40s)
    close("ann")
    wait(5m)
    expect rejoin("bob", key_in(bob)).ends_with("Waiting for ann.\n")
    wait(50s)
    close("bob")
    wait(5m)
    expect rejoin("bob", key_in(bob)).ends_with("Waiting for ann.\n")
    start = checkpoint().at
    wait(5s)
    expect last_hand(rejoin("ann", key_in(ann))) == last_hand(ann)
    expect receive("bob") == "ann is back.\n"
    expect_timeout("bob", "ann", start, 30s)
  })
}

test "the stand-in for the last to quit doesn't move until someone returns" with scenarios {
  with_server(() => {
    (_, bob) = seat_two()
    close("bob")
    wait(1s)
    _ = send("ann", "quit\n")
    wait(5m)
    (before, after) = rejoin("bob", key_in(bob)).cut_text("ann plays ")
    expect before.starts_with("bob is back.\n== Deal 1") and not before.contains("Trick 1")
    expect last_hand(after else "") == dealt_hand(bob).map(cards.name)
  })
}

test "a game is kept for a player whose stand-in has taken over" with scenarios {
  with_server(() => {
    (ann, _) = seat_two()
    close("ann")
    wait(61s)
    _ = send("bob", "quit\n")
    wait(5m)
    heard = rejoin("ann", key_in(ann))
    expect heard.contains("== Deal 1 of 4") and heard.contains("\nbob plays ")
    expect heard.lines().last()?.starts_with("> Your turn") == true
  })
}

test "when several give one key at once, one of them has the seat" with scenarios {
  with_server(() => {
    (ann, _) = seat_two()
    devices: List<Text> = ["laptop", "phone", "tablet"]
    replies = simulate(only: [], () => {
      tasks.all(
        () => tasks.map(devices, device => rejoin(device, key_in(ann))),
        () => close("ann"),
      ).0
    })

    [winner] = [0, 1, 2].filter(at => not replies[at].ends_with(seat_taken))
      else panic("the seat doesn't have one connection")
    expect last_hand(replies[winner]) == last_hand(ann)
    expect receive("bob").trim_prefix("ann lost the connection.\n") == "ann is back.\n".repeat(3)
    card = last_hand(ann)[0]
    expect send(devices[winner], "{card}\n") == "ann plays {card}.\nWaiting for bob.\n"
  })
}

test "someone who keeps joining and hanging up can't flood a waiting player" with scenarios {
  with_server(() => {
    _ = send("ann", "join ann\n")
    arrival = "x sits down at table main (2 of 4: ann, x).\n"
    start = checkpoint().at
    for _ in 0..1000 {
      expect call_in("join x\n", "start now.\n")
        == "{greeting}{arrival}Wait for the others, or type bots to start now.\n"
    }

    expect checkpoint().at - start < 60_000
    expect receive("ann") == "{arrival}x leaves.\n".repeat(30)
    wait(61s)
    _ = send("bob", "join bob\n")
    expect receive("ann") == "bob sits down at table main (2 of 4: ann, bob).\n"
  })
}

test "a flood hides a real arrival and departure, but not the bots, the deal or a stand-in"
    with scenarios {
  with_server(() => {
    _ = send("ann", "join ann\n")
    for _ in 0..30 {
      _ = send("x", "join x\nquit\n")
      close("x")
    }

    _ = send("bob", "join bob\nbots\nquit\n")

    visit = "x sits down at table main (2 of 4: ann, x).\nx leaves.\n"
    bots = "fox, a bot, sits down.\nowl, a bot, sits down.\n"
    heard = receive("ann")
    expect heard.starts_with("{visit.repeat(30)}{bots}{key_notice}")
    expect dealt_hand(heard).size == 8
    expect heard.lines().filter(line => line.contains("bob")).join("\n")
      == "An honest stand-in takes over for bob."
  })
}

test "someone who keeps dropping and returning can't flood the other players" with scenarios {
  with_server(() => {
    heard = seat_four()
    overview = send("bob", "look\n")
    start = checkpoint().at
    close("bob")
    for _ in 0..1000 {
      expect call_in("rejoin {key_in(heard[1])}\n", "Waiting for ann.\n")
        == "{greeting}bob is back.\n{overview}Waiting for ann.\n"
    }

    expect checkpoint().at - start < 50_000
    wait(62s)

    // Each has already been told of those who sat down after them.
    for seat in [0, 2, 3] {
      name = players[seat]
      (news, prompt) = receive(name).cut_text("An honest stand-in takes over for bob.\n")
      expect prompt?.trim_end() == heard[seat].lines().last()
      lines = news.lines()
      expect lines.size == 60 - (3 - seat)
      expect lines.all(line => line is "bob lost the connection." | "bob is back.")
      expect send(name, "help\n") == help.text()
    }
  })
}

// Starts games with bots from the named machine, and hangs up on each. Returns the keys.
fn pause_games_from(machine: Str, count: Size) -> List<Text> {
  scenarios.host(machine).run_function(() => {
    List.filled_by(count, _ => key_in(call_in("join x\nbots\n", "You hold")))
  })
}

fn is_kept(key: Str) -> Bool {
  not call_in("rejoin {key}\nquit\n", "Sorry").contains(no_such_key)
}

test "a stranger who pauses 1,001 games only pushes out their own" with scenarios {
  with_server(() => {
    ann = pause_games_from("home", 1)[0]
    keys = pause_games_from("stranger", 1001)
    wait(1s)
    expect is_kept(ann)
    expect keys[..3].map(is_kept) == [false, false, true]
  })
}

test "a paused game counts against the last to leave it, wherever they joined from" with scenarios {
  with_server(() => {
    (ann, bob) = (pause_games_from("stranger", 1)[0], pause_games_from("home", 1)[0])
    for (machine, key) in [("home", ann), ("stranger", bob)] {
      _ = scenarios.host(machine).run_function(() => call_in("rejoin {key}\n", "> Your turn"))
    }

    _ = pause_games_from("stranger", 999)
    wait(1s)
    expect is_kept(ann) and not is_kept(bob)
  })
}
