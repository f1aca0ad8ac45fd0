// Handles one connection: it reads each line, and sends what's in the player's outbox. Below,
// `player` is none for a visitor, who has no seat yet.
import net
import shared_state
import tasks
import server/listener
import ./club { Departure, Shared }
import ./command { Command }
import ./help
import ./ids { PlayerId }
import ./outboxes
import ./paused_games { Origin }
import ./refusal { Refusal }

const max_line_size = 1024
const greeting = "Welcome to Follow Suit or Fib. Type join NAME to sit down, rejoin KEY to take your seat back, or help.\n"

pub const options: listener.Options = listener.Options {
  idle_timeout: 30m,
  shutdown_timeout: 4s,
  files_per_connection: 0,
  memory_per_connection: 128 << 10,
  limits: tasks.Limits { cpu: :per_slice(10s), memory: 32 << 20 },
}

// However the connection ends, even in a panic, this is dropped and the player leaves the table.
unique type Seated { id: PlayerId, origin: Origin } cleanup leave(id, origin, :drop)

fn leave(id: PlayerId, origin: Origin, departure: Departure) {
  shared_state.change(Shared, (state, tx) => state.leave(edit tx, id, origin, departure))
}

// What a connection has to do about a line that's been handled.
type Outcome = carry_on | send(Text) | sit_down(PlayerId) | quit

pub fn handle_connection(edit connection: listener.Connection) {
  origin = connection.address()  // It can't be asked for once the connection has closed.
  connection.send(greeting)
  var seated: Seated? = none
  while next_line(edit connection, seated?.id) is some(line) {
    match handle_line(seated?.id, line) {
      :carry_on => {}
      :send(text) => connection.send(text)
      :sit_down(id) => seated = Seated { id, origin }
      :quit => {
        if seated is some(player) { leave(player.id, player.origin, :quit) }
        return
      }
    }
  }
}

// Sends a player whatever reaches their outbox meanwhile, and returns none after the last of it.
fn next_line(edit connection: listener.Connection, player: PlayerId?) -> Text? {
  id = player else {
    connection.mark_idle()
    return connection.read_line(max_line_size).utf8_lossy()
  }

  loop {
    outbox = shared_state.change(Shared, (state, _) => state.take_outbox(id))
    connection.send(outbox.text)
    if outbox.is_last { return none }

    connection.mark_idle()
    bytes = connection.read_line_or(
      max_line_size,
      outboxes.signal(id),
      () => shared_state.read(Shared, state => state.has_output(id)),
    ) else continue

    return bytes.utf8_lossy()
  }
}

fn handle_line(player: PlayerId?, line: Str) -> Outcome {
  // A reply counts the line as typed, so it mustn't come before the game has heard the line.
  claim before club.Club.act { club.Club.reply never called }

  if line.is_blank() { return reply(player, "") }
  obey(player, command.parse(line)) catch Refusal(refusal) {
    reply(player, "Sorry, {refusal.reason}.\n")
  }
}

fn obey(player: PlayerId?, typed: Command) -> Outcome {
  match (player, typed) {
    (_, :help) => reply(player, help.text())
    (_, :quit) => :quit
    (none, :join(name, table_name)) =>
      :sit_down(shared_state.change(Shared, (state, tx) => state.join(edit tx, name, table_name)))
    (none, :rejoin(key)) =>
      :sit_down(shared_state.change(Shared, (state, tx) => state.rejoin(edit tx, key)))
    (none, :add_bots | :act(_)) => fail Refusal.not_seated
    (some(_), :join(_, _) | :rejoin(_)) => fail Refusal.already_seated
    (some(id), :add_bots) => {
      shared_state.change(Shared, (state, tx) => state.start_with_bots(edit tx, id))
      :carry_on
    }
    (some(id), :act(action)) => {
      shared_state.change(Shared, (state, tx) => state.act(edit tx, id, action))
      :carry_on
    }
  }
}

// A player's reply goes through their outbox, so that it follows what happened before their line.
fn reply(player: PlayerId?, take text: Text) -> Outcome {
  id = player else return :send(text)
  shared_state.change(Shared, (state, tx) => state.reply(edit tx, id, text))
  :carry_on
}

// The listener calls this whenever a connection ends, unless handle_connection returned normally.
pub fn send_goodbye(socket: net.Conn, reason: listener.EndReason) {
  goodbye = match reason {
    :full => "The server is full.\n"
    :draining => "The server is shutting down.\n"
    :idle => "You were silent for too long.\n"
    :too_long => "That line was too long.\n"
    :stopped(_) | :closed | :aborted => return
  }

  _ = Net.write(socket, goodbye)
}
