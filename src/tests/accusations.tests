// What the table is told of a conviction, and accusations that are made at the same time.
// deal.tests has the fines and rewinds, and explanation.tests reads drawn verdicts back.
import tasks
import server/scenarios { close }
import /src/cards { Card, suit_of }
import /src/main { with_server }
import ./helpers/sample_deals { cards_named, players }
import ./helpers/sample_games {
  after_fib, game_without_diamonds_for_bob, play_in_turn, play_out_tricks, run, usual_game,
}
import ./helpers/scenes { play, receive, seat_four, send }
import ./helpers/transcripts { dealt_hand, last_hand, prompted_seat, words_in }

test "everyone hears a verdict, and look recalls it" {
  var game = after_fib()
  mail = run(edit game, ["bob 9H", "di accuse bob 1 played 9H"])
  expect mail[0] == mail[1] and mail[0] == mail[3]
  expect mail[0] == """

    !! di accuses bob of playing 9S in trick 1 while holding hearts.
    GUILTY. No honest history fits the evidence, of which this much is enough:
      In trick 2, bob played 9H.
      With no pass to hide behind, bob must have held 9H in trick 1.
    Trick 1 is rewound, and ann gets its 6 points.
    bob pays di a fine of 3. Scores: ann 6, bob -3, cy 0, di 3.

    Waiting for cy.

    """

  expect run(edit game, ["ann accuse cy 1 held KH"])[0].contains("ann pays cy a fine of 2.")
  overview = run(edit game, ["cy look"])[2]
  expect overview.contains("di 7H (6 to ann, rewound from bob)\n")
  expect overview.contains("di proved that bob fibbed in trick 1.\n")
  expect overview.contains("ann failed to prove that cy fibbed in trick 1.\n")
}

test "a conviction names just the evidence that it needs" {
  var game = after_fib()
  _ = run(edit game, ["bob pass 8C ann", "ann pass 7C", "bob 9H", "cy QC", "di 8H", "ann KH"])
  cited = each("played 9H held 7C", "played 1 2 held QH 7C 7S")
  expect run(edit game, ["ann accuse bob 1 {cited}"])[2].contains("""
    enough:
      In trick 2, bob played 9H.
      ann was dealt 7C, and passed it to bob in trick 2.
      Whatever else went face down, bob must have held 9H in trick 1.
    Trick 1 is rewound
    """)
}

test "a conviction lists no play that wasn't cited" {
  var game = game_without_diamonds_for_bob()
  play_in_turn(edit game, cards_named("AC 9S 10C JC  7C"))
  expect run(edit game, ["ann accuse bob 1 played 7C"])[0].contains("""
    GUILTY. No honest history fits the evidence, of which this much is enough:
      In trick 2, bob played 7C.
      With no pass to hide behind, bob must have held 7C in trick 1.
    Trick 1 is rewound, and ann gets its 6 points.
    bob pays ann a fine of 3. Scores: ann 9, bob -3, cy 0, di 0.
    """)
}

test "a pass explains only one of two cards, and a fib that lost its trick rewinds nothing" {
  var game = game_without_diamonds_for_bob()
  play_in_turn(edit game, cards_named("AH 7C 10H QH"))
  _ = run(edit game, ["ann pass 7D bob", "bob pass 8C"])
  play_in_turn(edit game, cards_named("7H 8H JH KH  KD 8D 9H 9D"))
  expect run(edit game, ["cy accuse bob 1 played 8H 9H"]).all(heard => heard.contains("""
    GUILTY. No honest history fits the evidence, of which this much is enough:
      In trick 2, bob played 8H.
      In trick 3, bob played 9H.
      Whatever else went face down, bob must have held 8H or 9H in trick 1.
    bob pays cy a fine of 3. Scores: ann 7, bob -3, cy 3, di 9.
    """))
}

test "a conviction by counting gives the count" {
  var game = usual_game()
  _ = run(edit game, ["ann 7S", "bob 9S", "cy JS", "di AS", "di AD", "ann 7D", "bob 9D", "cy JD"])
  _ = run(edit game, ["di AC", "ann 7C", "bob 8C", "cy JC", "di KC", "ann 8D", "bob 9C", "cy QC"])
  _ = run(edit game, ["di 7H", "ann 8S", "bob 10S", "cy QS", "cy KS", "di 8H", "ann QH", "bob 10C"])
  _ = run(edit game, ["cy QD", "di 10H", "ann KH", "bob 10D", "cy KD", "di JH", "ann AH", "bob 9H"])
  expect run(edit game, ["cy accuse bob 5 played 1 2 3 4 6 10S QS 8S QD 10D KD"])[0].contains("""
      In trick 8, cy played KD.
      That leaves 4 cards of bob's hand to account for, and the rest of the deck has 3 outside hearts.
    bob pays cy
    """)
}

test "after the last trick, accusations are heard until everyone is ready" {
  var game = after_fib()
  expect run(edit game, ["ann ready"]) fails :still_playing
  play_out_tricks(edit game)
  mail = run(edit game, ["ann ready", "bob ready"])
  expect mail[0] == "Waiting for cy and di.\n"
  expect mail[2] == "> Last call for accusations. Type look, accuse or ready.\n"

  expect run(edit game, ["bob ready"]) fails :already_ready
  expect run(edit game, ["cy ready", "di accuse bob 1 played 9H"])[0].contains("GUILTY")
  expect run(edit game, ["di ready"])[0].contains("== Deal 2 of 4")
  expect run(edit game, ["ann accuse cy 1 played 1"]) fails :trick_not_finished
}

// Starts a game in which someone trumps the first trick while they hold the suit that was led.
// Returns their seat, and a card that would prove it.
fn steal_first_trick() -> (Int, Card) {
  hands = seat_four().map(dealt_hand)
  for thief in 1..4 {
    trump = hands[thief].first_where(card => suit_of(card) == :spades) else continue
    for lead in hands[0].filter(card => suit_of(card) != :spades) {
      telltale = hands[thief].first_where(card => suit_of(card) == suit_of(lead)) else continue
      for seat, hand in hands {
        card = if seat == 0 { lead } else if seat == thief { trump } else { hand[7] }
        _ = send(players[seat], "{cards.name(card)}\n")
      }

      return (thief, telltale)
    }
  }

  // A rare shuffle gives nobody the chance, so they start again.
  for name in players { close(name) }
  steal_first_trick()
}

test "when three accuse one stolen trick at once, one of them is heard" with scenarios {
  with_server(() => {
    (thief, telltale) = steal_first_trick()
    _ = send(players[thief], "{cards.name(telltale)}\n")
    accusers = players.filter(name => name != players[thief])
    accusation = "accuse {players[thief]} 1 played {cards.name(telltale)}\n"
    replies = simulate(only: [], () => tasks.map(accusers, name => send(name, accusation)))
    expect replies.count(reply => reply.contains("Sorry, that fib has been proved already.")) == 2

    heard = receive(players[thief])
    for once in ["GUILTY", "is rewound", " pays "] { expect heard.count(once) == 1 }
  })
}

// After a stolen trick, everyone plays the first card that they hold, so there are plenty of fibs.
fn play_first_cards() {
  (thief, telltale) = steal_first_trick()
  var seat = thief, card = cards.name(telltale)
  loop {
    heard = play(seat, card)
    if heard[seat].contains("> Last call") { return }
    seat = prompted_seat(heard)
    card = last_hand(heard[seat])[0]
  }
}

test "when everyone accuses every play at once, each fib is punished once" with scenarios {
  with_server(() => {
    play_first_cards()
    accusations = players
      .flat_map(
        name => List.filled_by(8, index => "accuse {name} {index + 1} played 1 2 3 4 5 6 7 8\n")
      )
      .join("")
    replies = simulate(only: [], () => tasks.map(players, name => send(name, accusations)))
    for name in players[1..] { _ = send(name, "ready\n") }
    heard = replies[0] + send("ann", "look\nready\n")

    expect heard.contains("GUILTY")
      and heard.contains("Trick 1 is rewound")
      and heard.contains("Deal 1 is over")
      and not heard.contains("got away")
    for trick in 1..=8 {
      expect heard.count("Trick {trick} is rewound") <= 1
      for name in players {
        expect heard.count("proved that {name} fibbed in trick {trick}.") <= 1
      }
    }

    scores = heard.lines().last_where(line => line.starts_with("Deal 1 is over")) else ""
    expect words_in(scores).filter_map(word => word.to_int())[1..].sum() == 48
  })
}
