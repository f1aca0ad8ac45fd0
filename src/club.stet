// The state that all connections share. It seats players, and moves them between tables and games.
// A change runs on a draft, so one that's refused, or panics, leaves everything as it was.
import shared_state { SharedState, Table, Tx, Visitor }
import ./announcements { Announcements }
import ./command { Action, Name }
import ./game { Game }
import ./history { seat_count, seats }
import ./ids { Person, PlayerId, RoomId, RoomSeat }
import ./outboxes { Outbox, Outboxes }
import ./paused_games { Origin, PausedGames, max_pause }
import ./refusal { Refusal }
import ./seat_keys { SeatKeys }

pub shared port Shared = SharedState<Club>

// A connection that ends in any way but `quit` is a drop.
pub type Departure = quit | drop

type Player = waiting(table_name: Name) | playing(RoomSeat)

// A table whose game hasn't started. Its people are in the order that they sat down.
data WaitingRoom { people: List<Person> = [], announcements: Announcements = Announcements() }

data GameRoom { game: Game, connections: [PlayerId?; seat_count], announcements: Announcements }

fn GameRoom.people(self) -> List<Person> {
  seats.filter_map(seat => Person { id: try @connections[seat], name: @game.name_of(seat) })
}

pub type Club {
  // A connection whose seat is taken is removed at once, so that it can't act or be told anything.
  players: Table<PlayerId, Player> = Table(),
  waiting_rooms: Table<Name, WaitingRoom> = Table(),
  game_rooms: Table<RoomId, GameRoom> = Table(),
  outboxes: Outboxes = Outboxes(),
  keys: SeatKeys = SeatKeys(),
  paused: PausedGames = PausedGames(),
  last_id: Int = 0,
}

fn Club.visit_tables(edit self, edit visitor: Visitor) {
  @players.visit(edit visitor)
  @waiting_rooms.visit(edit visitor)
  @game_rooms.visit(edit visitor)
  @outboxes.visit(edit visitor)
  @keys.visit(edit visitor)
  @paused.visit(edit visitor)
}

pub fn new() -> SharedState<Club> { shared_state.new(Club {}, Club.visit_tables) }

pub fn Club.join(edit self, edit tx: Tx, name: Name, table_name: Name) -> PlayerId {
  if @waiting_rooms.get(table_name) is some(room) and room.people.any(other => other.name == name) {
    fail Refusal.name_taken
  }

  id = @add_player(:waiting(table_name))
  edit room = @waiting_rooms.get_or_insert(table_name, WaitingRoom {})
  room.people.push(Person { id, name })
  names = room.people.map(person => person.name)
  event = "sits down at table {table_name} ({names.size} of {seat_count}: {names.join(", ")})"
  room.announcements.announce(edit @outboxes, edit tx, room.people, name, event)
  if names.size == seat_count {
    @start_game(edit tx, table_name)
  } else {
    @outboxes.tell(edit tx, id, "Wait for the others, or type bots to start now.\n")
  }

  id
}

pub fn Club.start_with_bots(edit self, edit tx: Tx, id: PlayerId) {
  claim if not (old @players).has(id) { identical(self, old self) }

  match copy (@players.get(id) else return) {
    :waiting(table_name) => @start_game(edit tx, table_name)
    :playing(_) => fail Refusal.already_started
  }
}

// This frees the table's name for the next four.
fn Club.start_game(edit self, edit tx: Tx, table_name: Name) {
  WaitingRoom { people, announcements } = copy @waiting_rooms.at(table_name)
  @waiting_rooms.remove(table_name)

  room_id = @new_id()
  var connections: [PlayerId?; seat_count] = [none; seat_count], keys = List<Text>()
  for seat, person in people {
    at = RoomSeat { room: room_id, seat }
    @players.put(person.id, :playing(at))
    connections[seat] = person.id
    keys.push(@keys.issue(at))
  }

  game = Game(people.map(person => person.name), keys)
  @game_rooms.put(room_id, GameRoom { game, connections, announcements })
  @deliver_mail(edit tx, room_id)
}

pub fn Club.act(edit self, edit tx: Tx, id: PlayerId, action: Action) {
  claim if not (old @players).has(id) { identical(self, old self) }

  :playing(at) = copy (@players.get(id) else return) else fail Refusal.not_started
  @game_rooms.at_to_edit(at.room).game.act(at.seat, action)
  @deliver_mail(edit tx, at.room)
}

// Answers a line that wasn't carried out. The text follows whatever the player was told before.
pub fn Club.reply(edit self, edit tx: Tx, id: PlayerId, text: Str) {
  claim if not (old @players).has(id) { identical(self, old self) }

  player = @players.get(id) else return
  if player is :playing(at) { @game_rooms.at_to_edit(at.room).game.note_line(at.seat) }
  @outboxes.tell(edit tx, id, text)
}

pub fn Club.has_output(self, id: PlayerId) -> Bool { @outboxes.has_output(id) }

pub fn Club.take_outbox(edit self, id: PlayerId) -> Outbox { @outboxes.collect(id) }

pub fn Club.rejoin(edit self, edit tx: Tx, key: Str) -> PlayerId {
  claim succeeds == (old @keys).seat_by_key.has(key)
  claim if fails { identical(self, old self) }

  at = copy (@keys.seat_by_key.get(key) else fail Refusal.unknown_key)
  if @game_rooms.at(at.room).connections[at.seat] is some(old_id) {
    @remove_player(edit tx, old_id)
  }

  @paused.remove(at.room)
  id = @add_player(:playing(at))
  edit room = @game_rooms.at_to_edit(at.room)
  room.connections[at.seat] = id
  room.game.rejoin(at.seat)
  name = room.game.name_of(at.seat)
  room.announcements.announce(edit @outboxes, edit tx, room.people(), name, "is back")
  @deliver_mail(edit tx, at.room)
  id
}

pub fn Club.leave(edit self, edit tx: Tx, id: PlayerId, origin: Origin, departure: Departure) {
  claim if not (old @players).has(id) { identical(self, old self) }

  match copy (@players.get(id) else return) {
    :waiting(table_name) => @leave_waiting_room(edit tx, table_name, id)
    :playing(at) => @leave_game(edit tx, at, origin, departure)
  }

  @remove_player(edit tx, id)
}

// There's no key yet, so even a drop is for good.
fn Club.leave_waiting_room(edit self, edit tx: Tx, table_name: Name, id: PlayerId) {
  edit room = @waiting_rooms.at_to_edit(table_name)
  position = room.people.find_where(person => person.id == id) else panic("it lists its players")
  name = room.people.remove(position).name
  room.announcements.announce(edit @outboxes, edit tx, room.people, name, "leaves")
  room.announcements.forget(name)
  if room.people.is_empty() { @waiting_rooms.remove(table_name) }
}

fn Club.leave_game(edit self, edit tx: Tx, at: RoomSeat, origin: Origin, departure: Departure) {
  edit room = @game_rooms.at_to_edit(at.room)
  room.connections[at.seat] = none
  name = room.game.name_of(at.seat)
  others = room.people()
  match departure {
    :quit => {
      room.announcements.announce(edit @outboxes, edit tx, others, name, "leaves")
      room.announcements.forget(name)
      @keys.revoke(at)
      room.game.hand_to_stand_in(at.seat)
    }
    :drop => {
      room.announcements.announce(edit @outboxes, edit tx, others, name, "lost the connection")
      room.game.lose_connection(at.seat)
    }
  }

  @deliver_mail(edit tx, at.room)
  if others.is_empty() { @pause_or_discard(at.room, origin) }
}

// A game that nobody is connected to is kept only if someone has a key to it.
fn Club.pause_or_discard(edit self, room_id: RoomId, origin: Origin) {
  if not @keys.has_key_to(room_id) { return @discard_game(room_id) }
  @paused.add(room_id, origin)
  if @paused.surplus() is some(surplus) { @discard_game(surplus) }
}

pub fn Club.discard_abandoned_games(edit self, now: MonotonicTime) {
  while @paused.rooms.first() is some(oldest) {
    if @game_rooms.at(oldest).game.time_paused(now) < max_pause { return }
    @discard_game(oldest)
  }
}

fn Club.discard_game(edit self, room_id: RoomId) {
  @keys.revoke_all(room_id)
  @paused.remove(room_id)
  @game_rooms.remove(room_id)
}

pub fn Club.rooms_with_expired_clocks(self, now: MonotonicTime) -> List<RoomId> {
  @game_rooms.keys_where((_, room) => room.game.has_expired_clock(now))
}

pub fn Club.enforce_clocks(edit self, edit tx: Tx, room_id: RoomId, now: MonotonicTime) {
  edit room = @game_rooms.get_to_edit(room_id) else return
  room.game.enforce_clocks(now)
  @deliver_mail(edit tx, room_id)
}

// Moves what a game has said to its players' outboxes. Their connections and their keys end with
// the game.
fn Club.deliver_mail(edit self, edit tx: Tx, room_id: RoomId) {
  edit room = @game_rooms.at_to_edit(room_id)
  for seat in seats {
    id = room.connections[seat] else continue
    @outboxes.tell(edit tx, id, room.game.take_mail(seat))
    if room.game.is_over() { @outboxes.close(edit tx, id) }
  }

  if room.game.is_over() { @keys.revoke_all(room_id) }
}

fn Club.add_player(edit self, take player: Player) -> PlayerId {
  id = @new_id()
  @players.put(id, player)
  @outboxes.open(id)
  id
}

fn Club.remove_player(edit self, edit tx: Tx, id: PlayerId) {
  @players.remove(id)
  @outboxes.remove(edit tx, id)
}

fn Club.new_id(edit self) -> Int {
  @last_id += 1
  @last_id
}
