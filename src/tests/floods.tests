// The limit on how many comings and goings a player is told of. attendance_model.tests draws more.
import shared_state { Tx }
import server/scenarios { checkpoint, close, wait }
import /src/club { empty_club, listeners_counted_at }
import /src/help
import /src/main { with_server }
import ./helpers/sample_deals { players }
import ./helpers/scenes { call_in, receive, seat_four, send }
import ./helpers/transcripts { dealt_hand, greeting, key_in, key_notice }

test "someone who keeps joining and hanging up can't flood a waiting player" with scenarios {
  with_server(() => {
    _ = send("ann", "join ann\n")
    arrival = "x sits down at table main (2 of 4: ann, x).\n"
    start = checkpoint().at
    for _ in 0..1000 {
      expect call_in("join x\n", "start now.\n")
        == "{greeting}{arrival}Wait for the others, or type bots to start now.\n"
    }

    expect checkpoint().at - start < 60_000
    expect receive("ann") == "{arrival}x leaves.\n".repeat(30)
    wait(61s)
    _ = send("bob", "join bob\n")
    expect receive("ann") == "bob sits down at table main (2 of 4: ann, bob).\n"
  })
}

test "a flood hides a real arrival and departure, but not the bots, the deal or a stand-in"
    with scenarios {
  with_server(() => {
    _ = send("ann", "join ann\n")
    for _ in 0..30 {
      _ = send("x", "join x\nquit\n")
      close("x")
    }

    _ = send("bob", "join bob\nbots\nquit\n")

    visit = "x sits down at table main (2 of 4: ann, x).\nx leaves.\n"
    bots = "fox, a bot, sits down.\nowl, a bot, sits down.\n"
    heard = receive("ann")
    expect heard.starts_with("{visit.repeat(30)}{bots}{key_notice}")
    expect dealt_hand(heard).size == 8
    expect heard.lines().filter(line => line.contains("bob")).join("\n")
      == "An honest stand-in takes over for bob."
  })
}

test "someone who keeps dropping and returning can't flood the other players" with scenarios {
  with_server(() => {
    heard = seat_four()
    overview = send("bob", "look\n")
    start = checkpoint().at
    close("bob")
    for _ in 0..1000 {
      expect call_in("rejoin {key_in(heard[1])}\n", "Waiting for ann.\n")
        == "{greeting}bob is back.\n{overview}Waiting for ann.\n"
    }

    expect checkpoint().at - start < 50_000
    wait(62s)

    // Each has already been told of those who sat down after them.
    for seat in [0, 2, 3] {
      name = players[seat]
      (news, prompt) = receive(name).cut_text("An honest stand-in takes over for bob.\n")
      expect prompt?.trim_end() == heard[seat].lines().last()
      lines = news.lines()
      expect lines.size == 60 - (3 - seat)
      expect lines.all(line => line is "bob lost the connection." | "bob is back.")
      expect send(name, "help\n") == help.text()
    }
  })
}

test "nothing is kept about someone who has left a waiting table" {
  var club = empty_club(), tx = Tx.for_test()
  _ = club.join(edit tx, "ann", "main")
  bob = club.join(edit tx, "bob", "main")
  _ = club.join(edit tx, "cy", "main")
  club.leave(edit tx, bob, none, each(:drop, :quit))
  expect listeners_counted_at(club, "main") == ["ann", "cy"]
}
