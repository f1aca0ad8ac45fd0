// The games that nobody is connected to, and which of them has to go when there are too many.
import addr { Addr }
import shared_state { KeyQueue, Table, Visitor }
import ./ids { RoomId }

pub const max_pause = 30m
const max_paused_games = 1000

// Where a connection comes from. Those that have no network address all count as one.
pub type Origin = Addr?

pub type PausedGames {
  // This starts with the game that's been paused longest.
  pub readonly rooms: KeyQueue<RoomId> = KeyQueue(),
  // A game counts against the last connection to leave it.
  pub readonly last_left_by: Table<RoomId, Origin> = Table(),
}

pub fn PausedGames.new() -> PausedGames { PausedGames {} }

pub fn PausedGames.visit(edit self, edit visitor: Visitor) {
  @rooms.visit(edit visitor)
  @last_left_by.visit(edit visitor)
}

pub fn PausedGames.add(edit self, room: RoomId, last_left_by: Origin) {
  @rooms.push_back(room)
  @last_left_by.put(room, last_left_by)
}

pub fn PausedGames.remove(edit self, room: RoomId) {
  @rooms.remove(room)
  @last_left_by.remove(room)
}

// The game that has to be discarded, if there are too many.
pub fn PausedGames.surplus(self) -> RoomId? {
  if @rooms.size() <= max_paused_games { return none }
  rooms = @rooms.keys()
  rooms[game_to_discard(rooms.map(room => @last_left_by.at(room)))]
}

// Takes the origin of each paused game, starting with the oldest, and returns one's position.
fn game_to_discard(origins: [Origin]) -> Size {
  require not origins.is_empty()
  claim result < origins.size

  // Nobody loses a game while another address has more.
  claim every other in origins {
    share_of(other, origins) <= share_of(origins[result], origins)
  }

  // It's the oldest game of all the addresses that have most.
  claim every older in origins[..result] {
    share_of(older, origins) < share_of(origins[result], origins)
  }

  var shares = Map<Origin, Int>()
  for at, origin in origins {
    invariant every other: Origin { (shares.get(other) else 0) == share_of(other, origins[..at]) }

    shares.increment(origin)
  }

  origins.find_max_by(origin => shares[origin]) else panic("there's a paused game")
}

spec fn share_of(origin: Origin, origins: [Origin]) -> Int {
  origins.count(other => other == origin)
}
