// How the parts of the club refer to its players and rooms.

// This stands for one connection, so a person who rejoins gets a new one.
pub type PlayerId = Int

pub type RoomId = Int
