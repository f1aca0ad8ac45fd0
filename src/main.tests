// These tests run the real main on a simulated network and clock.
import server/scenarios { close }
import ./cards
import ./tests/helpers/sample_deals { players }
import ./tests/helpers/scenes { receive, send }
import ./tests/helpers/transcripts { cards_in }

pub fn with_server(scenario: fn()) {
  scenarios.run(main, settings: ["--listen", "0.0.0.0:8090"], scenario)
}

// For a test that provides `Shared` itself, so that it can reach into the club.
pub fn with_server_on_shared_club(scenario: fn()) {
  scenarios.run(
    () => {
      serve() catch _ { return 1 }
      0
    },
    settings: ["--listen", "127.0.0.1:8090"],
    scenario,
  )
}

test "each connection is sent just its own hand, though the seats changed before the game"
    with scenarios {
  with_server(() => {
    _ = send("ed", "join ed\n")
    _ = send("ann", "join ann\n")
    _ = send("flo", "join flo attic\n")
    close("ed")
    replies = [""] + players[1..].map(name => send(name, "join {name}\n"))
    heard = List.filled_by(4, seat => replies[seat] + send(players[seat], "look\n"))
    hands = heard.map(text => Set.of(cards_in(text)))
    expect hands.all(hand => hand.size == 8)
    expect hands.flat_map(hand => hand.keys()).sorted() == cards.deck
    expect heard[0].contains("> Your turn to lead") and receive("flo") == ""
  })
}
