// The state that all connections share: the tables, and the text that's waiting for each player.
// A change runs on a draft, so one that's refused, or panics, leaves everything as it was.
import shared_state { SharedState, Table, Tx, Visitor }
import ./announcements { Announcements }
import ./command { Action, Name }
import ./game { Game }
import ./history { Seat, seat_count }
import ./ids { Person, PlayerId, RoomId, RoomSeat }
import ./outboxes { Outbox, Outboxes }
import ./paused_games { Origin, PausedGames, max_pause }
import ./refusal { Refusal }
import ./seat_keys { SeatKeys }

pub shared port Shared = SharedState<Club>

// A connection that ends in any way but `quit` is a drop.
pub type Departure = quit | drop

// `seat` is none until the game starts.
data Player { name: Name, room: RoomId, seat: Seat? = none }

// What players call a table. `players` are connected to it.
data Room {
  name: Name,
  players: List<PlayerId> = [],
  game: Game? = none,
  announcements: Announcements = Announcements(),
}

pub type Club {
  // A connection whose seat is taken is removed at once, so that it can't act or be told anything.
  players: Table<PlayerId, Player> = Table(),
  outboxes: Outboxes = Outboxes(),
  rooms: Table<RoomId, Room> = Table(),
  // A room gives up its name when its game starts, so that the next four can use it.
  open_rooms: Table<Text, RoomId> = Table(),
  keys: SeatKeys = SeatKeys(),
  paused: PausedGames = PausedGames(),
  last_id: Int = 0,
}

fn Club.visit_tables(edit self, edit visitor: Visitor) {
  @players.visit(edit visitor)
  @outboxes.visit(edit visitor)
  @rooms.visit(edit visitor)
  @open_rooms.visit(edit visitor)
  @keys.visit(edit visitor)
  @paused.visit(edit visitor)
}

pub fn new() -> SharedState<Club> { shared_state.new(Club {}, Club.visit_tables) }

pub fn Club.join(edit self, edit tx: Tx, name: Name, table_name: Name) -> PlayerId {
  room_id = @find_or_open_room(table_name)
  if @names_in(room_id).has(name) { fail Refusal.name_taken }

  id = @add_player(Player { name, room: room_id })
  names = @names_in(room_id)
  seated = "{names.size} of {seat_count}: {names.join(", ")}"
  @announce(edit tx, room_id, name, "sits down at table {table_name} ({seated})")
  if names.size == seat_count {
    @start_game(edit tx, room_id)
  } else {
    @tell(edit tx, id, "Wait for the others, or type bots to start now.\n")
  }

  id
}

pub fn Club.rejoin(edit self, edit tx: Tx, key: Str) -> PlayerId {
  claim succeeds == (old @keys).seat_by_key.has(key)
  claim if fails { identical(self, old self) }

  RoomSeat { room: room_id, seat } = @keys.seat_by_key.get(key) else fail Refusal.unknown_key
  if @rooms.at(room_id).players.first_where(id => @players.at(id).seat == seat) is some(old_id) {
    @remove_player(edit tx, old_id)
  }

  @paused.remove(room_id)
  edit game = @rooms.at_to_edit(room_id).game else panic("only a game gives out keys")
  game.rejoin(seat)
  name = game.name_of(seat)
  id = @add_player(Player { name, room: room_id, seat })
  @announce(edit tx, room_id, name, "is back")
  @deliver_mail(edit tx, room_id)
  id
}

pub fn Club.leave(edit self, edit tx: Tx, id: PlayerId, origin: Origin, departure: Departure) {
  claim if not (old @players).has(id) { identical(self, old self) }

  Player { name, room: room_id, seat, .. } = copy (@players.get(id) else return)
  @remove_player(edit tx, id)
  is_for_good = departure == :quit or seat is none
  @announce(edit tx, room_id, name, if is_for_good { "leaves" } else { "lost the connection" })
  if is_for_good { @rooms.at_to_edit(room_id).announcements.forget(name) }
  if seat is some(empty_seat) {
    if departure == :quit { @keys.revoke(RoomSeat { room: room_id, seat: empty_seat }) }
    edit game = @rooms.at_to_edit(room_id).game else panic("only a game gives out seats")
    match departure {
      :quit => game.replace_leaver(empty_seat)
      :drop => game.lose_connection(empty_seat)
    }

    @deliver_mail(edit tx, room_id)
  }

  if @rooms.at(room_id).players.is_empty() { @pause_or_discard(room_id, origin) }
}

// An empty room is kept only if someone has a key to it.
fn Club.pause_or_discard(edit self, room_id: RoomId, origin: Origin) {
  if not @keys.has_key_to(room_id) { return @discard_room(room_id) }
  @paused.add(room_id, origin)
  if @paused.surplus() is some(surplus) { @discard_room(surplus) }
}

pub fn Club.discard_abandoned_games(edit self, now: MonotonicTime) {
  while @paused.rooms.first() is some(oldest) {
    game = @rooms.at(oldest).game else panic("only a game is paused")
    if game.time_paused(now) < max_pause { return }
    @discard_room(oldest)
  }
}

pub fn Club.start_with_bots(edit self, edit tx: Tx, id: PlayerId) {
  claim if not (old @players).has(id) { identical(self, old self) }

  room_id = @players.get(id)?.room else return
  if @rooms.at(room_id).game is not none { fail Refusal.already_started }
  @start_game(edit tx, room_id)
}

pub fn Club.act(edit self, edit tx: Tx, id: PlayerId, action: Action) {
  claim if not (old @players).has(id) { identical(self, old self) }

  Player { room: room_id, seat, .. } = @players.get(id) else return
  edit game = @rooms.at_to_edit(room_id).game else fail Refusal.not_started
  game.act(seat else panic("everyone in a game has a seat"), action)
  @deliver_mail(edit tx, room_id)
}

pub fn Club.mark_present(edit self, id: PlayerId) {
  claim if not (old @players).has(id) { identical(self, old self) }

  Player { room: room_id, seat, .. } = @players.get(id) else return
  edit game = @rooms.at_to_edit(room_id).game else return
  game.mark_present(seat else panic("everyone in a game has a seat"))
}

pub fn Club.repeat_prompt(edit self, edit tx: Tx, id: PlayerId) {
  claim if not (old @players).has(id) { identical(self, old self) }

  Player { room: room_id, seat, .. } = @players.get(id) else return
  edit game = @rooms.at_to_edit(room_id).game else return
  game.prompt(seat else panic("everyone in a game has a seat"))
  @deliver_mail(edit tx, room_id)
}

pub fn Club.overdue_rooms(self, now: MonotonicTime) -> List<RoomId> {
  @rooms.keys_where((_, room) => room.game is some(game) and game.has_overdue(now))
}

pub fn Club.move_for_overdue(edit self, edit tx: Tx, room_id: RoomId, now: MonotonicTime) {
  edit room = @rooms.get_to_edit(room_id) else return
  edit game = room.game else return
  game.move_for_overdue(now)
  @deliver_mail(edit tx, room_id)
}

fn Club.start_game(edit self, edit tx: Tx, room_id: RoomId) {
  @close_to_newcomers(room_id)
  var keys = List<Text>()
  for seat, id in copy @rooms.at(room_id).players {
    @players.at_to_edit(id).seat = seat
    keys.push(@keys.issue(RoomSeat { room: room_id, seat }))
  }

  game = Game(@names_in(room_id), keys)
  @rooms.at_to_edit(room_id).game = game
  @deliver_mail(edit tx, room_id)
}

// Moves what a room's game has said to its players' outboxes. Their connections and their keys end
// with the game.
fn Club.deliver_mail(edit self, edit tx: Tx, room_id: RoomId) {
  edit room = @rooms.at_to_edit(room_id)
  edit game = room.game else return
  for id in room.players {
    seat = @players.at(id).seat else panic("everyone in a game has a seat")
    @outboxes.tell(edit tx, id, game.take_mail(seat))
    if game.is_over() { @outboxes.close(edit tx, id) }
  }

  if game.is_over() { @keys.revoke_all(room_id) }
}

fn Club.add_player(edit self, take player: Player) -> PlayerId {
  id = @new_id()
  @rooms.at_to_edit(player.room).players.push(id)
  @players.put(id, player)
  @outboxes.open(id)
  id
}

fn Club.remove_player(edit self, edit tx: Tx, id: PlayerId) {
  @rooms.at_to_edit(@players.at(id).room).players.retain(other => other != id)
  @players.remove(id)
  @outboxes.remove(edit tx, id)
}

fn Club.new_id(edit self) -> Int {
  @last_id += 1
  @last_id
}

fn Club.find_or_open_room(edit self, name: Name) -> RoomId {
  if @open_rooms.get(name) is some(id) { return id }
  id = @new_id()
  @rooms.put(id, Room { name })
  @open_rooms.put(name, id)
  id
}

fn Club.discard_room(edit self, room_id: RoomId) {
  @close_to_newcomers(room_id)
  @keys.revoke_all(room_id)
  @paused.remove(room_id)
  @rooms.remove(room_id)
}

fn Club.close_to_newcomers(edit self, room_id: RoomId) {
  name = copy @rooms.at(room_id).name
  if @open_rooms.get(name) == room_id { @open_rooms.remove(name) }
}

fn Club.names_in(self, room_id: RoomId) -> List<Name> {
  @rooms.at(room_id).players.map(id => @players.at(id).name)
}

pub fn Club.has_output(self, id: PlayerId) -> Bool { @outboxes.has_output(id) }

pub fn Club.take_outbox(edit self, id: PlayerId) -> Outbox { @outboxes.collect(id) }

pub fn Club.tell(edit self, edit tx: Tx, id: PlayerId, text: Str) {
  claim if not (old @players).has(id) { identical(self, old self) }

  if @players.has(id) { @outboxes.tell(edit tx, id, text) }
}

fn Club.announce(edit self, edit tx: Tx, room_id: RoomId, name: Name, event: Str) {
  edit room = @rooms.at_to_edit(room_id)
  audience = room.players.map(id => Person { id, name: @players.at(id).name })
  room.announcements.announce(edit @outboxes, edit tx, audience, name, event)
}
