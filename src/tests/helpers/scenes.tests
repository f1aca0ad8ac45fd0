// Steps for scenes, which run the real server on a simulated network and clock.
import net
import server/scenarios { checkpoint, write_bytes, write_bytes_until }
import ./sample_deals { players }
import ./transcripts { greeting }

// Sends text on the named connection, which stays open, and returns what arrives within a second.
pub fn send(connection: Str, text: Str) -> Text {
  write_bytes(connection, text, 1s).bytes().utf8_lossy()
}

pub fn receive(connection: Str) -> Text { send(connection, "") }

// Connects, sends the text, reads as far as `last_words` and hangs up. That's far quicker than
// `send`, which waits to be sure that nothing more is coming.
pub fn call_in(text: Str, last_words: Str) -> Text {
  connection = net.connect(net.any_host(scenarios.main_host().address()), scenarios.port)
  connection.add(text)
  var heard = List<u8>()
  while not heard.contains(last_words) and connection.next() is some(more) { heard.append(more) }
  heard.utf8_lossy()
}

// Starts a game, and returns what each player has been sent.
pub fn seat_four() -> List<Text> {
  replies = players.map(name => send(name, "join {name}\n"))
  List.filled_by(4, seat => replies[seat] + receive(players[seat]))
}

// Ann and bob start a game with bots, and ann is to lead. Returns what each has been sent.
pub fn seat_two() -> (Text, Text) {
  _ = send("ann", "join ann\n")
  _ = send("bob", "join bob\n")
  (send("ann", "bots\n"), receive("bob"))
}

// Ann starts a game alone with bots. Returns what she has been sent.
pub fn seat_ann_alone() -> Text { send("ann", "join ann\nbots\n") }

// Plays a card, and returns what each seat hears.
pub fn play(seat: Int, card: Str) -> List<Text> {
  reply = send(players[seat], "{card}\n")
  List.filled_by(4, other => if other == seat { copy reply } else { receive(players[other]) })
}

// Gives a key on a new connection, and returns what follows the greeting.
pub fn rejoin(connection: Str, key: Str) -> Text {
  send(connection, "rejoin {key}\n").strip_prefix(greeting) else panic("no greeting")
}

// Listens until the server moves for a player, and expects that this long after `start`. The server
// looks at the clock once a second.
pub fn expect_timeout(listener: Str, name: Str, start: Int, after: Duration) {
  reply = write_bytes_until(listener, "", 3m, reply => reply.contains(" is out of time"))
  expect reply.body.starts_with("{name} is out of time")
  expect after - 500ms <= Duration.from_ms(checkpoint().at - start) <= after + 1.5s
}
