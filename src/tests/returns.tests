// Losing a connection, the stand-in who takes over, and coming back.
import tasks
import server/scenarios { checkpoint, close, wait }
import /src/cards { suit_of }
import /src/game { mail_for, out_of_time_after, record_timeout }
import /src/main { with_server }
import ./helpers/sample_games { play_out_tricks, run, usual_game }
import ./helpers/scenes { expect_timeout, play, receive, rejoin, seat_four, seat_two, send }
import ./helpers/transcripts { cards_in, dealt_hand, key_in, last_hand }

test "the game goes on when a player's connection drops on their turn" with scenarios {
  with_server(() => {
    _ = seat_four()
    close("ann")
    expect receive("bob") == "ann lost the connection.\n"
    wait(58s)
    expect receive("bob") == ""
    wait(2s)
    heard = receive("bob")
    expect heard.starts_with("An honest stand-in takes over for ann.\nann plays ")
    expect last_hand(heard).size == 8
  })
}

test "a line that's too long is a drop too" with scenarios {
  with_server(() => {
    (ann, _) = seat_two()
    expect send("ann", "x".repeat(1025) + "\n") == "That line was too long.\n"
    expect receive("bob") == "ann lost the connection.\n"
    expect last_hand(rejoin("laptop", key_in(ann))) == last_hand(ann)
  })
}

test "a turn's time runs out while its player is gone" with scenarios {
  with_server(() => {
    _ = seat_two()
    start = checkpoint().at
    wait(90s)
    close("ann")
    expect receive("bob") == "ann lost the connection.\n"
    expect_timeout("bob", "ann", start, 2m)
    wait(31s)
    expect receive("bob").starts_with("An honest stand-in takes over for ann.\n> Your turn")
  })
}

test "a stand-in answers a pass that was waiting for the leaver, and doesn't hold up the last call" {
  var game = usual_game()
  _ = run(edit game, ["ann pass AH cy"])
  game.hand_to_stand_in(2)
  expect mail_for(game, 0)
    .contains("takes over for cy.\ncy passes JD face down to ann.\n> Your turn")

  play_out_tricks(edit game)
  expect run(edit game, ["ann ready", "bob ready"])[0] == "Waiting for di.\n"
  expect run(edit game, ["di ready"])[0].contains("== Deal 2 of 4")
}

test "a player who is back within a minute has the rest of their turn" with scenarios {
  with_server(() => {
    (ann, _) = seat_two()
    start = checkpoint().at
    close("ann")
    expect receive("bob") == "ann lost the connection.\n"
    wait(20s)
    heard = rejoin("ann", key_in(ann).upper_ascii())
    expect heard.starts_with("ann is back.\n== Deal 1 of 4")
      and heard.contains("> Your turn to lead")
    expect last_hand(heard) == last_hand(ann) and last_hand(heard).size == 8
    expect receive("bob") == "ann is back.\n"
    expect_timeout("bob", "ann", start, 2m)
  })
}

test "a player takes their seat back from the stand-in, and that starts the clock" with scenarios {
  with_server(() => {
    (ann, _) = seat_two()
    close("ann")
    wait(61s)
    told = receive("bob")
    expect told.starts_with(
      "ann lost the connection.\nAn honest stand-in takes over for ann.\nann plays "
    )
    led = cards.name(cards_in(told)[0])
    wait(5m)
    expect receive("bob") == ""

    heard = rejoin("ann", key_in(ann))
    start = checkpoint().at
    expect heard.ends_with("\nWaiting for bob.\n")
    held = heard.cut_text("Earlier you held {led}\nYou hold ").1 else ""
    expect cards_in(held) == dealt_hand(ann).filter(card => cards.name(card) != led)
    expect receive("bob") == "ann is back.\n"
    expect_timeout("ann", "bob", start, 2m)
  })
}

test "a return starts the clock only if one person was left, and ends the short limit" {
  var game = usual_game()
  record_timeout(edit game, 0)
  leavers = each(1, 2, 3)
  for seat in 1..=leavers { game.hand_to_stand_in(seat) }
  _ = tasks.sleep(1m)
  game.rejoin(0)
  game.rejoin(1)
  time_left = if leavers == 3 { 2m } else { 1m }
  expect out_of_time_after(game, time_left - 1s).is_empty()
  expect out_of_time_after(game, time_left) == [0]
}

test "a player who returns for the last call is asked, unless they were ready" {
  var game = usual_game()
  play_out_tricks(edit game)
  _ = run(edit game, ["ann ready"])
  for seat in 0..2 {
    game.hand_to_stand_in(seat)
    game.rejoin(seat)
  }

  expect mail_for(game, 1).ends_with("> Last call for accusations. Type look, accuse or ready.\n")
  game.rejoin(0)
  expect mail_for(game, 0).ends_with("You hold nothing\nWaiting for bob and cy and di.\n")
  expect run(edit game, ["ann ready"]) fails :already_ready
}

test "a pass stands when either of its players drops and returns" with scenarios {
  with_server(() => {
    heard = seat_four()
    hand = last_hand(heard[0])
    _ = send("ann", "pass {hand[0]} bob\n")
    close("bob")
    wait(30s)
    shown = rejoin("bob", key_in(heard[1]))
    expect shown.contains("ann passed {hand[0]} to bob.\n") and last_hand(shown).size == 9
    expect shown.contains("> Your turn to hand ann a card")
    expect send("bob", "pass {last_hand(shown)[0]}\n").ends_with("to ann.\nWaiting for ann.\n")

    close("ann")
    wait(30s)
    _ = rejoin("ann", key_in(heard[0]))
    expect send("ann", "pass {hand[1]} cy\n") == "Sorry, you've used your pass for this deal.\n"
  })
}

test "a failed accusation stands when its accuser drops and returns" with scenarios {
  with_server(() => {
    heard = seat_four()
    hands = heard.map(dealt_hand)
    lead = hands[0].first_where(card => hands[1].any(other => suit_of(other) != suit_of(card)))
    for seat, hand in hands {
      card = if seat == 0 {
        lead
      } else {
        hand.first_where(card => suit_of(card) != lead.map(suit_of))
      }

      _ = play(seat, cards.name(card else hand[0]))
    }

    accusation = "accuse bob 1 held {cards.name(hands[2][0])}\n"
    expect send("cy", accusation).contains("cy pays bob a fine of 2.")
    overview = send("cy", "look\n")
    close("cy")
    _ = rejoin("cy", key_in(heard[2]))
    expect send("cy", accusation) == "Sorry, you've accused that play once already.\n"
    expect send("cy", "look\n") == overview
    expect receive("di").count(" pays ") == 1
  })
}
