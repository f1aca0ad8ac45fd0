// The state that all connections share: the tables, and the text that's waiting for each player.
// A change runs on a draft, so one that's refused, or panics, leaves everything as it was.
import shared_state { SharedState, Table, Tx, Visitor }
import tasks
import ./command { Action, Name }
import ./game { Game }
import ./history { Seat, seat_count }
import ./refusal { Refusal }

const max_outbox_size = 64 << 10  // A player who falls further behind than this is disconnected.
const output_added = tasks.Notify.new()

pub shared port Shared = SharedState<Club>

pub type PlayerId = Int
pub type RoomId = Int

// What a player has yet to be sent. If `is_last` is set, the connection ends after that.
pub data Outbox { text: Text = "", is_last: Bool = false }

fn Outbox.add(edit self, text: Str) {
  if @is_last { return }
  @is_last = @text.size + text.size > max_outbox_size
  @text.add(if @is_last { "You fell too far behind.\n" } else { text })
}

// `seat` is none until the game starts.
data Player { name: Name, room: RoomId, seat: Seat? = none, outbox: Outbox = Outbox {} }

// What players call a table.
data Room { name: Name, players: List<PlayerId> = [], game: Game? = none }

pub type Club {
  players: Table<PlayerId, Player> = Table(),
  rooms: Table<RoomId, Room> = Table(),
  // A room gives up its name when its game starts, so that the next four can use it.
  open_rooms: Table<Text, RoomId> = Table(),
  last_id: Int = 0,
}

fn Club.visit_tables(edit self, edit visitor: Visitor) {
  @players.visit(edit visitor)
  @rooms.visit(edit visitor)
  @open_rooms.visit(edit visitor)
}

pub fn new() -> SharedState<Club> { shared_state.new(Club {}, Club.visit_tables) }

pub fn Club.join(edit self, edit tx: Tx, name: Name, table_name: Name) -> PlayerId {
  room_id = @find_or_open_room(table_name)
  if @names_in(room_id).has(name) { fail Refusal.name_taken }

  id = @new_id()
  @players.put(id, Player { name, room: room_id })
  @rooms.at_to_edit(room_id).players.push(id)
  names = @names_in(room_id)
  seated = "{names.size} of {seat_count}: {names.join(", ")}"
  @tell_room(edit tx, room_id, "{name} sits down at table {table_name} ({seated}).\n")
  if names.size == seat_count {
    @start_game(edit tx, room_id)
  } else {
    @tell(edit tx, id, "Wait for the others, or type bots to start now.\n")
  }

  id
}

pub fn Club.leave(edit self, edit tx: Tx, id: PlayerId) {
  Player { name, room: room_id, seat, .. } = copy @players.at(id)
  @players.remove(id)
  @rooms.at_to_edit(room_id).players.retain(other => other != id)
  @tell_room(edit tx, room_id, "{name} leaves.\n")
  if @rooms.at(room_id).players.is_empty() {
    @close_to_newcomers(room_id)
    @rooms.remove(room_id)
  } else if seat is some(empty_seat) {
    edit game = @rooms.at_to_edit(room_id).game else panic("only a game gives out seats")
    game.replace_leaver(empty_seat)
    @deliver_mail(edit tx, room_id)
  }
}

pub fn Club.start_with_bots(edit self, edit tx: Tx, id: PlayerId) {
  room_id = @players.at(id).room
  if @rooms.at(room_id).game is not none { fail Refusal.already_started }
  @start_game(edit tx, room_id)
}

pub fn Club.act(edit self, edit tx: Tx, id: PlayerId, action: Action) {
  Player { room: room_id, seat, .. } = @players.at(id)
  edit game = @rooms.at_to_edit(room_id).game else fail Refusal.not_started
  game.act(seat else panic("everyone in a game has a seat"), action)
  @deliver_mail(edit tx, room_id)
}

pub fn Club.mark_present(edit self, id: PlayerId) {
  Player { room: room_id, seat, .. } = @players.at(id)
  edit game = @rooms.at_to_edit(room_id).game else return
  game.mark_present(seat else panic("everyone in a game has a seat"))
}

pub fn Club.overdue_rooms(self, now: MonotonicTime) -> List<RoomId> {
  @rooms.keys_where((_, room) => room.game is some(game) and not game.overdue(now).is_empty())
}

pub fn Club.move_for_overdue(edit self, edit tx: Tx, room_id: RoomId, now: MonotonicTime) {
  edit room = @rooms.get_to_edit(room_id) else return
  edit game = room.game else return
  game.move_for_overdue(now)
  @deliver_mail(edit tx, room_id)
}

fn Club.start_game(edit self, edit tx: Tx, room_id: RoomId) {
  @close_to_newcomers(room_id)
  for seat, id in @rooms.at(room_id).players { @players.at_to_edit(id).seat = seat }
  game = Game(@names_in(room_id))
  @rooms.at_to_edit(room_id).game = game
  @deliver_mail(edit tx, room_id)
}

// Moves what a room's game has said to its players' outboxes. Their connections end with the game.
fn Club.deliver_mail(edit self, edit tx: Tx, room_id: RoomId) {
  edit room = @rooms.at_to_edit(room_id)
  edit game = room.game else return
  for id in room.players {
    edit player = @players.at_to_edit(id)
    seat = player.seat else panic("everyone in a game has a seat")
    player.outbox.add(game.take_mail(seat))
    if game.is_over() { player.outbox.is_last = true }
    tx.wake_all(output_signal(id))
  }
}

fn Club.new_id(edit self) -> Int {
  @last_id += 1
  @last_id
}

fn Club.find_or_open_room(edit self, name: Name) -> RoomId {
  if @open_rooms.get(name) is some(id) { return id }
  id = @new_id()
  @rooms.put(id, Room { name })
  @open_rooms.put(name, id)
  id
}

fn Club.close_to_newcomers(edit self, room_id: RoomId) {
  name = copy @rooms.at(room_id).name
  if @open_rooms.get(name) == room_id { @open_rooms.remove(name) }
}

fn Club.names_in(self, room_id: RoomId) -> List<Text> {
  @rooms.at(room_id).players.map(id => @players.at(id).name)
}

// Is woken when something is added to this player's outbox.
pub fn output_signal(id: PlayerId) -> tasks.Notify { output_added.derive(id) }

pub fn Club.has_output(self, id: PlayerId) -> Bool { @players.at(id).outbox != Outbox {} }

pub fn Club.take_outbox(edit self, id: PlayerId) -> Outbox {
  replace(edit @players.at_to_edit(id).outbox, Outbox {})
}

pub fn Club.tell(edit self, edit tx: Tx, id: PlayerId, text: Str) {
  @players.at_to_edit(id).outbox.add(text)
  tx.wake_all(output_signal(id))
}

fn Club.tell_room(edit self, edit tx: Tx, room_id: RoomId, text: Str) {
  for id in copy @rooms.at(room_id).players { @tell(edit tx, id, text) }
}
