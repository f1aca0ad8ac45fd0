// Runs the built server on real sockets. Many tables play whole games at once, in which everyone
// passes, fibs, and makes the longest accusations that a line can hold. Then more games are
// paused than the server keeps, and their players return. Last, a stranger floods a waiting table.
import exec
import net
import settings
import streams
import tasks

const table_count = 10
const max_paused_games = 1000
const max_line_size = 1024
const names: List<Text> = ["ann", "bob", "cy", "di"]

fn main() {
  program = Env.get("PROGRAM") else panic("PROGRAM isn't set")
  port = settings.port("PORT") else panic("PORT isn't set")
  command = exec.any_program(program, ["--listen", "127.0.0.1:{port}"])
  :started(server) = exec.start(command, exec.Start { output: :pipe, error: :inherit })
    else panic("the server didn't start")
  if Exec.stream(server, :output)?.next() is none { panic("the server didn't start") }

  players = List.filled_by(table_count * names.size, number => number)
  transcripts = tasks.map(
    players,
    number => play_game(port, number / names.size, number % names.size),
    max_tasks: players.size,
  )
  for transcript in transcripts { check_ending(transcript) }
  for verdict in ["GUILTY", "NOT PROVED", "is rewound"] {
    if not transcripts.any(transcript => transcript.contains(verdict)) {
      panic("a kind of verdict is missing")
    }
  }

  check_paused_games(port)
  check_flood(port)
  if exec.stop(server, :term, 10s) is not :exited(0) { panic("the server didn't stop cleanly") }
}

// Returns all that the server sent.
fn play_game(port: net.Port, table_number: Int, seat: Int) -> Text {
  connection = net.connect("127.0.0.1", port)
  connection.add("join {names[seat]} {Char(u8('a' + table_number))}\n")
  neighbor = names[(seat + 1) % names.size]
  var lines = streams.LineReader.new_fail_fast(max_line_bytes: max_line_size)
  var transcript = "", dealt = "", has_passed = false, is_ready = false
  while connection.next_line(edit lines) {
    line = lines.line().utf8_lossy()
    transcript.add("{line}\n")
    if line.strip_prefix("You're dealt ") is some(hand) {
      dealt = hand.replace("| ", "")
      has_passed = false
      is_ready = false
    } else if line.starts_with("> Last call") and not is_ready {
      for trick in 1..=8 { connection.add(longest_accusation(neighbor, trick, dealt)) }
      connection.add("ready\n")
      is_ready = true
    } else if line.starts_with("> Your turn") {
      card = line.words().last() else panic("no card")
      if line.contains("with pass CARD") {
        connection.add("pass {card}\n")
      } else {
        connection.add(if has_passed { "{card}\n" } else { "pass {card} {neighbor}\n" })
        has_passed = true
      }
    }
  }

  transcript
}

fn longest_accusation(name: Str, trick: Int, dealt: Str) -> Text {
  line = "accuse {name} {trick} held {dealt} played{" 1 2 3 4 5 6 7 8".repeat(64)}"
  "{line.first_bytes(max_line_size - 1)}\n"
}

fn check_ending(transcript: Str) {
  if not transcript.contains("The game goes to ") { panic("a game didn't finish") }
  last_deal = transcript.lines().first_where(line => line.starts_with("Deal 4 is over")) else ""
  scores = (last_deal.cut(':').1 else "").words()
    .filter_map(word => word.trim_chars(ascii_set(",.")).to_int())
  if scores.sum() != 4 * 48 { panic("the scores don't add up") }
}

fn check_paused_games(port: net.Port) {
  keys = List.filled_by(max_paused_games + 1, _ => {
    notice = visit(port, "join ann\nbots\n").first_where(line => line.contains("type: rejoin"))
    copy (notice?.words().last() else panic("no key"))
  })

  if not visit(port, "rejoin {keys[0]}\n").has("Sorry, no seat has that key.") {
    panic("too many games were kept")
  }

  for key in keys[1..] {
    if not visit(port, "rejoin {key}\n").has("ann is back.") { panic("a paused game was lost") }
  }
}

fn check_flood(port: net.Port) {
  ann = net.connect("127.0.0.1", port)
  ann.add("join ann porch\n")
  var lines = streams.LineReader.new_fail_fast(max_line_bytes: max_line_size)
  while ann.next_line(edit lines) and not lines.line().starts_with("Wait for the others") {}

  for _ in 0..2000 {
    if not visit(port, "join x porch\n").has("x sits down at table porch (2 of 4: ann, x).") {
      panic("a visitor wasn't seated with ann")
    }
  }

  ann.add("quit\n")
  var told = 0
  while ann.next_line(edit lines) { told += 1 }
  if told != 60 { panic("ann wasn't told of just 60 comings and goings") }
}

// Sends the commands, and then a line that's too long, which is a drop. Returns the server's lines
// once it has closed the connection.
fn visit(port: net.Port, commands: Str) -> List<Text> {
  connection = net.connect("127.0.0.1", port)
  connection.add("{commands}{"x".repeat(max_line_size + 1)}\n")
  var lines = streams.LineReader.new_fail_fast(max_line_bytes: max_line_size)
  var heard = List<Text>()
  while connection.next_line(edit lines) { heard.push(lines.line().utf8_lossy()) }
  heard
}
