// How the parts of the club refer to its players and rooms.
import ./command { Name }
import ./history { Seat }

// This stands for one connection, so a person who rejoins gets a new one.
pub type PlayerId = Int

// Someone who is connected to a room.
pub data Person { id: PlayerId, name: Name }

// A room gets an id when its game starts. Until then it goes by its name.
pub type RoomId = Int

pub data RoomSeat { room: RoomId, seat: Seat }
