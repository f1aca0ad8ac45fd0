// Handles one connection: it reads each line, and sends what's in the player's outbox.
import net
import shared_state
import tasks
import server/listener
import ./club { Departure, Shared }
import ./command
import ./help
import ./ids { PlayerId }
import ./outboxes
import ./paused_games { Origin }
import ./refusal { Refusal }

const max_line_size = 1024
const greeting = "Welcome to Follow Suit or Fib. Type join NAME to sit down, rejoin KEY to take your seat back, or help.\n"

pub const options: listener.Options = listener.Options {
  idle_timeout: 30m,
  shutdown_timeout: 4s,
  files_per_connection: 0,
  memory_per_connection: 128 << 10,
  limits: tasks.Limits { cpu: :per_slice(10s), memory: 32 << 20 },
}

type Choice = stay | quit

// However the connection ends, even in a panic, this is dropped and the player leaves the table.
unique type Seated { id: PlayerId, origin: Origin } cleanup leave(id, origin, :drop)

fn leave(id: PlayerId, origin: Origin, departure: Departure) {
  shared_state.change(Shared, (state, tx) => state.leave(edit tx, id, origin, departure))
}

pub fn handle_connection(edit connection: listener.Connection) {
  origin = connection.address()  // It can't be asked for once the connection has closed.
  connection.send(greeting)
  player = wait_for_join(edit connection, origin) else return
  serve_player(edit connection, player.id, origin)
}

// Returns none if the visitor quits instead.
fn wait_for_join(edit connection: listener.Connection, origin: Origin) -> Seated? {
  loop {
    connection.mark_idle()
    line = connection.read_line(max_line_size).utf8_lossy()
    if line.is_blank() { continue }
    {
      match command.parse(line) {
        :join(name, table_name) => {
          id = shared_state.change(Shared, (state, tx) => state.join(edit tx, name, table_name))
          return Seated { id, origin }
        }
        :rejoin(key) => {
          id = shared_state.change(Shared, (state, tx) => state.rejoin(edit tx, key))
          return Seated { id, origin }
        }
        :add_bots | :act(_) => fail Refusal.not_seated
        :help => connection.send(help.text())
        :quit => return none
      }
    } catch Refusal(refused) {
      connection.send(refusal_line(refused))
    }
  }
}

fn serve_player(edit connection: listener.Connection, id: PlayerId, origin: Origin) {
  loop {
    outbox = shared_state.change(Shared, (state, _) => state.take_outbox(id))
    connection.send(outbox.text)
    if outbox.is_last { return }

    connection.mark_idle()
    bytes = connection.read_line_or(
      max_line_size,
      outboxes.signal(id),
      () => shared_state.read(Shared, state => state.has_output(id)),
    ) else continue

    if handle_line(id, bytes.utf8_lossy()) == :quit { return leave(id, origin, :quit) }
  }
}

fn handle_line(id: PlayerId, line: Str) -> Choice {
  // A reply counts the line as typed, so it mustn't come before the game has heard the line.
  claim before club.Club.act { club.Club.reply never called }

  if not line.is_blank() { return obey(id, line) }
  reply(id, "")
  :stay
}

fn obey(id: PlayerId, line: Str) -> Choice {
  {
    match command.parse(line) {
      :join(_, _) | :rejoin(_) => fail Refusal.already_seated
      :add_bots => shared_state.change(Shared, (state, tx) => state.start_with_bots(edit tx, id))
      :act(action) => shared_state.change(Shared, (state, tx) => state.act(edit tx, id, action))
      :help => reply(id, help.text())
      :quit => return :quit
    }
  } catch Refusal(refused) {
    reply(id, refusal_line(refused))
  }

  :stay
}

// A reply goes through the outbox, so that it follows whatever happened before the command.
fn reply(id: PlayerId, text: Str) {
  shared_state.change(Shared, (state, tx) => state.reply(edit tx, id, text))
}

fn refusal_line(refused: Refusal) -> Text { "Sorry, {refused.reason}.\n" }

// The listener calls this whenever a connection ends, unless handle_connection returned normally.
pub fn send_goodbye(socket: net.Conn, reason: listener.EndReason) {
  goodbye = match reason {
    :full => "The server is full.\n"
    :draining => "The server is shutting down.\n"
    :idle => "You were silent for too long.\n"
    :too_long => "That line was too long.\n"
    :stopped(_) | :closed | :aborted => return
  }

  _ = Net.write(socket, goodbye)
}
