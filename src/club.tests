// These let the tests in tests/ see inside a club.
import ./deal { Deal }
import ./game { with_deal }

// This and `replace_deal` are for a club that has one game.
pub fn game_in(club: Club) -> Game? {
  club.game_rooms.get(try club.game_rooms.keys().first())?.game
}

pub fn empty_club() -> Club { Club {} }

pub fn replace_deal(edit club: Club, take deal: Deal) {
  edit room = club.game_rooms.at_to_edit(club.game_rooms.keys()[0])
  room.game = with_deal(room.game, deal)
}

pub fn tell_everyone(edit club: Club, edit tx: Tx, text: Str) {
  for id in club.players.keys() { club.outboxes.tell(edit tx, id, text) }
}

pub fn key_of(club: Club, id: PlayerId) -> Text {
  :playing(at) = club.players.at(id) else panic("the game hasn't started")
  club.keys.key_by_seat.at(at)
}

pub fn room_count(club: Club) -> Size { club.waiting_rooms.size() + club.game_rooms.size() }

pub fn is_empty(club: Club) -> Bool {
  club.players.is_empty()
    and club.outboxes.by_player.is_empty()
    and club.waiting_rooms.is_empty()
    and club.game_rooms.is_empty()
    and club.keys.seat_by_key.is_empty()
    and club.keys.key_by_seat.is_empty()
    and club.paused.rooms.is_empty()
    and club.paused.last_left_by.is_empty()
}

pub fn listeners_counted_at(club: Club, table_name: Name) -> List<Name> {
  club.waiting_rooms.at(table_name).announcements.heard_by.keys()
}
