// Sitting down at a table, and starting its game.
import tasks
import server/scenarios { close, write_bytes }
import /src/main { with_server }
import ./helpers/sample_deals { players }
import ./helpers/scenes { receive, seat_four, send }
import ./helpers/transcripts { first_to_sit, greeting, last_hand }

test "players see who comes to their table and who leaves" with scenarios {
  with_server(() => {
    expect receive("ann") == greeting
    expect send("ann", "join ann\r\n") == first_to_sit
    _ = send("bob", "join bob\n")
    _ = send("cy", "join cy attic\n")
    expect receive("ann") == "bob sits down at table main (2 of 4: ann, bob).\n"

    close("bob")
    expect receive("ann") == "bob leaves.\n"
    expect receive("cy") == ""
    expect write_bytes("ann", "quit\n", 1s).is_closed()
    expect send("di", "join ann\n") == "{greeting}{first_to_sit}"
  })
}

test "names are letters in any case, and a table isn't told of a visitor who is refused"
    with scenarios {
  with_server(() => {
    expect send("ann", "join Ann ATTIC\n")
      .starts_with("{greeting}ann sits down at table attic (1 of 4: ann).\n")
    expect send("bob", "join bob attic2\n") == "{greeting}Sorry, a name is 1 to 12 letters.\n"
    expect send("bob", "join ANN attic\n") == "Sorry, someone at that table has that name.\n"
    reply = write_bytes("bob", "quit\n", 1s)
    expect reply.is_closed() and reply.bytes().is_empty()
    expect receive("ann") == ""
  })
}

test "there's nothing to play before the game starts" with scenarios {
  with_server(() => {
    expect send("ann", "7H\n") == "{greeting}Sorry, type join NAME first.\n"
    _ = send("ann", "join ann\n")
    expect send("ann", "7H\n") == "Sorry, the game hasn't started.\n"
  })
}

test "the fourth player starts the game, and a card that's sent twice is played once"
    with scenarios {
  with_server(() => {
    card = last_hand(seat_four()[0])[0]
    expect send("bob", "{card}\n") == "Sorry, it isn't your turn.\n"
    expect send("ann", "{card}\n{card}\n")
      == "ann plays {card}.\nWaiting for bob.\nSorry, it isn't your turn.\n"
    expect receive("di") == "ann plays {card}.\nWaiting for bob.\n"
  })
}

test "when five join at once, four share a table and one starts the next" with scenarios {
  with_server(() => {
    five = players + ["ed"]
    replies = simulate(only: [], () => tasks.map(five, name => send(name, "join {name}\n")))
    expect replies.count(reply => reply.contains("(4 of 4")) == 4
    expect replies.count(reply => reply.contains("(1 of 4")) == 2
  })
}

test "bots fill a table, once" with scenarios {
  with_server(() => {
    _ = send("ann", "join ann\n")
    _ = send("bob", "join bob\n")
    expect send("bob", "bots\n").starts_with("fox, a bot, sits down.\nowl, a bot, sits down.\n")
    expect last_hand(receive("ann")).size == 8
    expect send("ann", "bots\n") == "Sorry, the game has started already.\n"
    expect send("cy", "join cy\n").contains("(1 of 4: cy)")
  })
}
