// Starting and stopping the server, help and mistakes, and what ends a connection.
import shared_state
import server/scenarios { checkpoint, send_sigterm, wait, write_bytes }
import /src/club { Shared, tell_everyone }
import /src/help
import /src/main { with_server, with_server_on_shared_club }
import ./helpers/scenes { receive, send }
import ./helpers/transcripts { first_to_sit, greeting }

test "the exit code is 2 for a bad option, and 1 for a port that's in use" with scenarios {
  with_server(() => {
    for arguments in ["", "--bogus", "--listen 0.0.0.0:8091 --bogus"] {
      expect scenarios.run_command(arguments).exit_code == 2
    }

    expect scenarios.run_command("--listen 0.0.0.0:8090").exit_code == 1
  })
}

test "a shutdown doesn't wait for an idle player" with scenarios {
  with_server(() => {
    _ = send("ann", "join ann\n")
    since = checkpoint()
    send_sigterm()
    expect since.exit_codes() == [0]
    expect checkpoint().at - since.at < 1000
  })
}

test "a shutdown is announced to players and visitors alike" with scenarios {
  with_server(() => {
    _ = send("ann", "join ann\n")
    _ = receive("visitor")
    send_sigterm()
    for name in ["ann", "visitor"] { expect receive(name) == "The server is shutting down.\n" }
  })
}

test "a mistake is explained, and the connection stays open" with scenarios {
  with_server(() => {
    expect send("ann", "\nhello\n")
      == "{greeting}Sorry, that isn't a command, but help lists them.\n"
    _ = send("ann", "join ann\n")
    expect send("ann", "join bob\n") == "Sorry, you're at a table already.\n"
    expect send("bob", "join ann\n") == "{greeting}Sorry, someone at that table has that name.\n"
  })
}

test "help is there before and after joining" with scenarios {
  with_server(() => {
    expect send("ann", "help\n") == "{greeting}{help.text()}"
    _ = send("ann", "join ann\n")
    expect send("ann", "help\n") == help.text()
  })
}

test "the greeting and help mention rejoin" {
  expect greeting.contains("rejoin KEY") and help.text().contains("rejoin KEY")
}

test "a line that's too long, or a long silence, ends the connection" with scenarios {
  with_server(() => {
    expect send("ann", "x".repeat(1025) + "\n") == "{greeting}That line was too long.\n"
    _ = send("bob", "join bob\n")
    wait(31m)
    expect receive("bob") == "You were silent for too long.\n"
  })
}

test "a line may have 1024 bytes, and a silence may last almost 30 minutes" with scenarios {
  with_server(() => {
    expect send("ann", "join ann".pad_end(1024) + "\n") == "{greeting}{first_to_sit}"
    wait(29m)
    expect send("ann", "help\n") == help.text()
  })
}

// Seats ann, and tells her about this many bytes while she reads nothing. Others can't make the
// server say that much so fast, so this goes straight to the club.
fn crowd_ann(size: Size) -> Text {
  _ = send("ann", "join ann conservatory\n")
  lines = List.filled_by(size / 100, number => "{number}\n".pad_start(100))
  for line in lines {
    shared_state.change(Shared, (state, tx) => tell_everyone(edit state, edit tx, line))
    wait(1ms)
  }

  lines.join("")
}

// The simulated network holds 64 KB that ann hasn't read, and then the server holds 64 KB more.
test "a player who is less than 64 KB behind misses nothing" with scenarios, Shared = club.new() {
  with_server_on_shared_club(() => {
    told = crowd_ann(126 << 10)
    expect receive("ann") == told
    expect send("ann", "help\n") == help.text()
  })
}

test "a player who falls further behind is cut off, and holds nobody up"
    with scenarios, Shared = club.new() {
  with_server_on_shared_club(() => {
    told = crowd_ann(130 << 10)
    reply = write_bytes("ann", "", 1s)
    heard = reply.bytes().utf8_lossy()
    expect reply.is_closed()
    expect heard.strip_suffix("You fell too far behind.\n") is some(start)
      and told.starts_with(start)
    expect send("bob", "join bob conservatory\n").contains("(1 of 4: bob)")
  })
}

test "a player who never reads again loses their seat after a minute"
    with scenarios, Shared = club.new() {
  with_server_on_shared_club(() => {
    _ = crowd_ann(70 << 10)
    wait(50s)
    expect send("bob", "join bob conservatory\n").contains("(2 of 4: ann, bob)")
    wait(15s)
    expect receive("bob") == "ann leaves.\n"
  })
}
