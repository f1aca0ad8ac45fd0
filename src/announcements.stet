// Tells a room that someone has come or gone. Anyone can do that as often as they like, so the
// others only hear of it up to a limit.
import rate_limit { Window, WindowLimit }
import shared_state { Tx }
import ./command { Name }
import ./ids { Person }
import ./outboxes { Outboxes }

const limit = WindowLimit { n: 60, per: 60s }

// What each person in a room has heard lately. It goes by name, so that it outlasts a connection.
pub type Announcements { pub readonly heard_by: Map<Name, Window> = Map() }

pub fn Announcements.new() -> Announcements { Announcements {} }

pub fn Announcements.announce(
  edit self,
  edit outboxes: Outboxes,
  edit tx: Tx,
  audience: [Person],
  name: Name,
  event: Str,
) {
  for listener in audience {
    if listener.name == name or @admit(listener.name) {
      outboxes.tell(edit tx, listener.id, "{name} {event}.\n")
    }
  }
}

fn Announcements.admit(edit self, listener: Name) -> Bool {
  @heard_by.get_or_insert(listener, Window()).try_take(limit, Clock.monotonic()) == :allowed
}

// Call this when someone has left for good.
pub fn Announcements.forget(edit self, name: Name) { @heard_by.swap_remove(name) }
