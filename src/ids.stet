// How the parts of the club refer to its players and rooms.
import ./history { Seat }

// This stands for one connection, so a person who rejoins gets a new one.
pub type PlayerId = Int

pub type RoomId = Int

pub data RoomSeat { room: RoomId, seat: Seat }
