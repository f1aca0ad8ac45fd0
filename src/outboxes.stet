// The text that's waiting to be sent to each player, so that nobody has to wait for a slow reader.
import shared_state { Table, Tx, Visitor }
import tasks
import ./ids { PlayerId }

const max_outbox_size = 64 << 10  // A player who falls further behind than this is disconnected.
const output_added = tasks.Notify.new()

// What a player has yet to be sent. If `is_last` is set, the connection ends after that.
pub data Outbox { text: Text = "", is_last: Bool = false }

pub type Outboxes { pub readonly by_player: Table<PlayerId, Outbox> = Table() }

pub fn Outboxes.new() -> Outboxes { Outboxes {} }

pub fn Outboxes.visit(edit self, edit visitor: Visitor) { @by_player.visit(edit visitor) }

// Is woken when this player's outbox has something new to say.
pub fn signal(id: PlayerId) -> tasks.Notify { output_added.derive(id) }

pub fn Outboxes.open(edit self, id: PlayerId) { @by_player.put(id, Outbox {}) }

// Any text that was waiting is lost.
pub fn Outboxes.remove(edit self, edit tx: Tx, id: PlayerId) {
  @by_player.remove(id)
  tx.wake_all(signal(id))
}

pub fn Outboxes.tell(edit self, edit tx: Tx, id: PlayerId, text: Str) {
  edit outbox = @by_player.at_to_edit(id)
  if not outbox.is_last {
    outbox.is_last = outbox.text.size + text.size > max_outbox_size
    outbox.text.add(if outbox.is_last { "You fell too far behind.\n" } else { text })
  }

  tx.wake_all(signal(id))
}

// Ends the connection once it has been sent what's waiting.
pub fn Outboxes.close(edit self, edit tx: Tx, id: PlayerId) {
  @by_player.at_to_edit(id).is_last = true
  tx.wake_all(signal(id))
}

pub fn Outboxes.has_output(self, id: PlayerId) -> Bool {
  outbox = @by_player.get(id) else return true
  outbox != Outbox {}
}

// A connection only outlives its outbox if its seat was taken.
pub fn Outboxes.collect(edit self, id: PlayerId) -> Outbox {
  edit outbox = @by_player.get_to_edit(id)
    else return Outbox { text: "Your seat was taken by another connection.\n", is_last: true }
  replace(edit outbox, Outbox {})
}
