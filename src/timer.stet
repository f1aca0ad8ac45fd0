// Keeps every table moving when one of its players doesn't, and clears those that nobody returns
// to.
import shared_state
import tasks
import ./club { Shared }

pub fn run() {
  while tasks.sleep(1s) == :woke {
    now = Clock.monotonic()
    for room_id in shared_state.read(Shared, state => state.rooms_with_expired_clocks(now)) {
      // A bug at one table mustn't stop the server.
      tasks.isolated(f: () => {
        shared_state.change(Shared, (state, tx) => state.enforce_clocks(edit tx, room_id, now))
      }) catch _ {
        Log.line("couldn't move for a player at table {room_id}")
      }
    }

    tasks.isolated(f: () => {
      shared_state.change(Shared, (state, _) => state.discard_abandoned_games(now))
    }) catch _ {
      Log.line("couldn't discard the abandoned games")
    }
  }
}
