// The keys with which people take their seats back.
import clock { random_id }
import shared_state { Table, Visitor }
import ./history { seats }
import ./ids { RoomId, RoomSeat }

const key_size = 12

// The keys that still work. Each table is the other one backwards.
pub type SeatKeys {
  pub readonly seat_by_key: Table<Text, RoomSeat> = Table(),
  pub readonly key_by_seat: Table<RoomSeat, Text> = Table(),
}

pub fn SeatKeys.new() -> SeatKeys { SeatKeys {} }

pub fn SeatKeys.visit(edit self, edit visitor: Visitor) {
  @seat_by_key.visit(edit visitor)
  @key_by_seat.visit(edit visitor)
}

pub fn SeatKeys.issue(edit self, at: RoomSeat) -> Text {
  var key = random_key()
  while @seat_by_key.has(key) { key = random_key() }
  @seat_by_key.put(key, at)
  @key_by_seat.put(at, key)
  key
}

fn random_key() -> Text {
  var key = ""
  for _ in 0..key_size { key.push(u8('a' + random_id(26))) }
  key
}

pub fn SeatKeys.has_key_to(self, room: RoomId) -> Bool {
  seats.any(seat => @key_by_seat.has(RoomSeat { room, seat }))
}

pub fn SeatKeys.revoke(edit self, at: RoomSeat) {
  @seat_by_key.remove(@key_by_seat.get(at) else return)
  @key_by_seat.remove(at)
}

pub fn SeatKeys.revoke_all(edit self, room: RoomId) {
  for seat in seats { @revoke(RoomSeat { room, seat }) }
}
