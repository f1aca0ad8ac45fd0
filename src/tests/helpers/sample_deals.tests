// Players, cards and deals that tests write out.
import /src/cards { Card, deck_size }
import /src/command { Name }
import /src/history { Layout }

pub const players: List<Name> = ["ann", "bob", "cy", "di"]

pub fn card(name: Str) -> Card { cards.parse(name) else panic("not a card") }

pub fn cards_named(names: Str) -> List<Card> { names.words().map(card) }

pub fn layout_of(hands: [Str]) -> Layout {
  var layout: Layout = [:played; deck_size]
  for seat, hand in hands {
    for held in cards_named(hand) { layout[held] = :hand(seat) }
  }

  layout
}

// Seat 1 has one heart, and seat 2 has none.
pub fn usual_layout() -> Layout {
  layout_of([
    "7S 8S QH KH AH 7D 8D 7C",
    "9S 10S 9H 9D 10D 8C 9C 10C",
    "JS QS KS JD QD KD JC QC",
    "AS 7H 8H 10H JH AD KC AC",
  ])
}

// The deal that the tickets' cases use.
pub fn layout_without_diamonds_for_bob() -> Layout {
  layout_of([
    "7S 8S 7H AH 7D 8D AD AC",
    "9S 10S JS 8H 9H 7C 8C 9C",
    "QS KS 10H JH 9D 10D JD 10C",
    "AS QH KH QD KD JC QC KC",
  ])
}
