// What tests expect the server to say, and how they read what it has said.
import /src/cards { Card }

pub const greeting = "Welcome to Follow Suit or Fib. Type join NAME to sit down, rejoin KEY to take your seat back, or help.\n"

pub const first_to_sit = """
  ann sits down at table main (1 of 4: ann).
  Wait for the others, or type bots to start now.

  """

pub const key_notice = "If you lose your connection, come back and type: rejoin "
pub const no_such_key = "Sorry, no seat has that key.\n"
pub const seat_taken = "Your seat was taken by another connection.\n"
pub const too_late = "Sorry, your time ran out and the server moved for you.\n"

pub fn words_in(text: Str) -> List<Str> {
  text.words().map(word => word.trim_chars(ascii_set(",.:!*")))
}

pub fn cards_in(text: Str) -> List<Card> { words_in(text).filter_map(word => cards.parse(word)) }

pub fn key_in(text: Str) -> Text {
  text.lines().filter_map(line => line.strip_prefix(key_notice)).first() else panic("no key")
}

pub fn dealt_hand(text: Str) -> List<Card> {
  cards_in(text.lines().first_where(line => line.starts_with("You're dealt")) else "")
}

// The cards in the last hand that a player was prompted with.
pub fn last_hand(text: Str) -> List<Text> {
  line = text.lines().last_where(line => line.starts_with(">")) else ""
  (line.cut_text("You hold ").1 else "").words().filter(word => word != "|").map(word => copy word)
}

pub fn prompted_seat(heard: [Text]) -> Int {
  heard.find_where(text => text.lines().last()?.starts_with(">") == true)
    else panic("nobody's turn")
}
