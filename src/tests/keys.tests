// Who is told a key, how long it works, and what becomes of the seat's old connection.
import shared_state { Tx }
import tasks
import server/scenarios { close, wait, write_bytes }
import /src/club { empty_club, game_in, is_empty, key_of }
import /src/help
import /src/main { with_server }
import ./helpers/sample_deals { players }
import ./helpers/scenes { receive, rejoin, seat_four, seat_two, send }
import ./helpers/transcripts {
  first_to_sit, key_in, key_notice, last_hand, no_such_key, seat_taken,
}

test "each person is told one key of 12 letters, which nobody else is sent" with scenarios {
  with_server(() => {
    heard = seat_four()
    for seat, text in heard {
      key = key_in(text)
      expect key.size == 12 and key.bytes.all(c => c.is_letter()) and text.count(key_notice) == 1
      for other in 0..4 { expect heard[other].contains(key) == (other == seat) }
    }
  })
}

test "a key leads back to its own game, though another has the same names" with scenarios {
  with_server(() => {
    games = ["first", "second"].map(game => {
      _ = send("{game} ann", "join ann attic\n")
      _ = send("{game} bob", "join bob attic\n")
      (game, send("{game} ann", "bots\n"))
    })

    expect key_in(games[0].1) != key_in(games[1].1)
    for (game, _) in games { close("{game} ann") }
    for (game, ann) in games {
      expect receive("{game} bob").ends_with("ann lost the connection.\n")
      expect last_hand(rejoin("{game} ann", key_in(ann))) == last_hand(ann)
      expect receive("{game} bob") == "ann is back.\n"
    }
  })
}

test "a refused rejoin leaves the connection open, and a key ends with quit" with scenarios {
  with_server(() => {
    (ann, bob) = seat_two()
    for key in [key_in(ann), key_in(bob), "abc"] {
      expect send("bob", "rejoin {key}\n") == "Sorry, you're at a table already.\n"
    }

    expect send("ann", "quit\n") == ""
    expect receive("bob")
      .starts_with("ann leaves.\nAn honest stand-in takes over for ann.\nann plays ")

    expect rejoin("laptop", key_in(ann)) == no_such_key
    expect send("laptop", "rejoin abc\n") == no_such_key
    expect send("laptop", "rejoin\n") == "Sorry, type rejoin KEY.\n"
    expect send("laptop", "rejoin {key_in(bob)} now\n") == "Sorry, type rejoin KEY.\n"
    expect send("laptop", "join ann\n") == first_to_sit
    expect send("laptop", "rejoin {key_in(bob)}\n") == "Sorry, you're at a table already.\n"
    expect receive("bob") == ""
  })
}

test "a connection and a key end with their game" with scenarios {
  with_server(() => {
    heard = seat_four()
    first_heard = heard[0]
    for name in players[1..] { close(name) }
    wait(61s)
    var reply = write_bytes("ann", "{last_hand(first_heard)[0]}\n", 1s)

    // In each deal, ann plays eight cards and says that she's ready.
    for _ in 1..4 * 9 {
      expect not reply.is_closed()
      reply = write_bytes("ann", "{last_hand(reply.body).first() else "ready"}\n", 1s)
    }

    expect reply.contains("The game goes to ") and reply.is_closed()
    for seat, text in heard { expect rejoin("late {seat}", key_in(text)) == no_such_key }
  })
}

test "a key ends with its game, even while a connection is still being sent the result" {
  var club = empty_club(), tx = Tx.for_test()
  ann = club.join(edit tx, "ann", "main")
  bob = club.join(edit tx, "bob", "main")
  club.start_with_bots(edit tx, ann)
  keys = [ann, bob].map(id => key_of(club, id))
  while game_in(club)?.is_over() == false {
    later = Clock.monotonic() + 2m
    for room in club.rooms_with_expired_clocks(later) { club.enforce_clocks(edit tx, room, later) }
  }

  for key in keys { expect club.rejoin(edit tx, key) fails :unknown_key }
  for id in [ann, bob] { club.leave(edit tx, id, none, :drop) }
  expect is_empty(club)
}

test "a second connection takes the seat from one that's still open" with scenarios {
  with_server(() => {
    (ann, _) = seat_two()
    overview = send("ann", "look\n")
    expect rejoin("laptop", key_in(ann)) == "ann is back.\n{overview}{ann.lines().last() else ""}\n"
    reply = write_bytes("ann", "", 1s)
    expect reply.bytes().utf8_lossy() == seat_taken and reply.is_closed()
    close("ann")
    expect receive("bob") == "ann is back.\n"

    wait(70s)
    expect receive("bob") == ""
    card = last_hand(ann)[0]
    expect send("laptop", "{card}\n") == "ann plays {card}.\nWaiting for bob.\n"
  })
}

test "what an old connection has sent doesn't count once its seat is taken" with scenarios {
  with_server(() => {
    (ann, _) = seat_two()

    // Ann doesn't read, so the server is stuck on these replies when her seat is taken.
    helps = "help\n".repeat((140 << 10) / help.text().size)
    late_line = each(last_hand(ann)[0], "quit")
    _ = write_bytes("ann", "{helps}{late_line}\n", 0s)
    wait(1s)
    _ = rejoin("laptop", key_in(ann))
    expect receive("ann").ends_with(seat_taken)
    expect receive("bob") == "ann is back.\n"
    expect last_hand(rejoin("phone", key_in(ann))) == last_hand(ann)
  })
}

test "when several give one key at once, one of them has the seat" with scenarios {
  with_server(() => {
    (ann, _) = seat_two()
    devices: List<Text> = ["laptop", "phone", "tablet"]
    replies = simulate(only: [], () => {
      tasks.all(
        () => tasks.map(devices, device => rejoin(device, key_in(ann))),
        () => close("ann"),
      ).0
    })

    [winner] = [0, 1, 2].filter(at => not replies[at].ends_with(seat_taken))
      else panic("the seat doesn't have one connection")
    expect last_hand(replies[winner]) == last_hand(ann)
    expect receive("bob").trim_prefix("ann lost the connection.\n") == "ann is back.\n".repeat(3)
    card = last_hand(ann)[0]
    expect send(devices[winner], "{card}\n") == "ann plays {card}.\nWaiting for bob.\n"
  })
}
