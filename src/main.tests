// These tests run the real main on a simulated network and clock.
import server/scenarios { close }
import ./cards { Card, suit_of }
import ./tests/helpers/sample_deals { players }
import ./tests/helpers/scenes { play, receive, seat_four, send }
import ./tests/helpers/transcripts { cards_in, dealt_hand, last_hand, prompted_seat, words_in }

pub fn with_server(scenario: fn()) {
  scenarios.run(main, settings: ["--listen", "0.0.0.0:8090"], scenario)
}

// For a test that provides `Shared` itself, so that it can reach into the club.
pub fn with_server_on_shared_club(scenario: fn()) {
  scenarios.run(
    () => {
      serve() catch _ { return 1 }
      0
    },
    settings: ["--listen", "127.0.0.1:8090"],
    scenario,
  )
}

test "each connection is sent just its own hand, though the seats changed before the game"
    with scenarios {
  with_server(() => {
    _ = send("ed", "join ed\n")
    _ = send("ann", "join ann\n")
    _ = send("flo", "join flo attic\n")
    close("ed")
    replies = [""] + players[1..].map(name => send(name, "join {name}\n"))
    heard = List.filled_by(4, seat => replies[seat] + send(players[seat], "look\n"))
    hands = heard.map(text => Set.of(cards_in(text)))
    expect hands.all(hand => hand.size == 8)
    expect hands.flat_map(hand => hand.keys()).sorted() == cards.deck
    expect heard[0].contains("> Your turn to lead") and receive("flo") == ""
  })
}

// Starts a game in which someone trumps the first trick while they hold the suit that was led.
// Returns their seat, and a card that would prove it.
fn steal_first_trick() -> (Int, Card) {
  hands = seat_four().map(dealt_hand)
  for thief in 1..4 {
    trump = hands[thief].first_where(card => suit_of(card) == :spades) else continue
    for lead in hands[0].filter(card => suit_of(card) != :spades) {
      telltale = hands[thief].first_where(card => suit_of(card) == suit_of(lead)) else continue
      for seat, hand in hands {
        card = if seat == 0 { lead } else if seat == thief { trump } else { hand[7] }
        _ = send(players[seat], "{cards.name(card)}\n")
      }

      return (thief, telltale)
    }
  }

  // A rare shuffle gives nobody the chance, so they start again.
  for name in players { close(name) }
  steal_first_trick()
}

// After a stolen trick, everyone plays the first card that they hold, so there are plenty of fibs.
fn play_first_cards() {
  (thief, telltale) = steal_first_trick()
  var seat = thief, card = cards.name(telltale)
  loop {
    heard = play(seat, card)
    if heard[seat].contains("> Last call") { return }
    seat = prompted_seat(heard)
    card = last_hand(heard[seat])[0]
  }
}

test "when everyone accuses every play at once, each fib is punished once" with scenarios {
  with_server(() => {
    play_first_cards()
    accusations = players
      .flat_map(
        name => List.filled_by(8, index => "accuse {name} {index + 1} played 1 2 3 4 5 6 7 8\n")
      )
      .join("")
    replies = simulate(only: [], () => tasks.map(players, name => send(name, accusations)))
    for name in players[1..] { _ = send(name, "ready\n") }
    heard = replies[0] + send("ann", "look\nready\n")

    expect heard.contains("GUILTY")
      and heard.contains("Trick 1 is rewound")
      and heard.contains("Deal 1 is over")
      and not heard.contains("got away")
    for trick in 1..=8 {
      expect heard.count("Trick {trick} is rewound") <= 1
      for name in players {
        expect heard.count("proved that {name} fibbed in trick {trick}.") <= 1
      }
    }

    scores = heard.lines().last_where(line => line.starts_with("Deal 1 is over")) else ""
    expect words_in(scores).filter_map(word => word.to_int())[1..].sum() == 48
  })
}

test "when three accuse one stolen trick at once, one of them is heard" with scenarios {
  with_server(() => {
    (thief, telltale) = steal_first_trick()
    _ = send(players[thief], "{cards.name(telltale)}\n")
    accusers = players.filter(name => name != players[thief])
    accusation = "accuse {players[thief]} 1 played {cards.name(telltale)}\n"
    replies = simulate(only: [], () => tasks.map(accusers, name => send(name, accusation)))
    expect replies.count(reply => reply.contains("Sorry, that fib has been proved already.")) == 2

    heard = receive(players[thief])
    for once in ["GUILTY", "is rewound", " pays "] { expect heard.count(once) == 1 }
  })
}
