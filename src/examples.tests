// Helpers for writing out cards and deals in tests, and for drawing them at random.
import random
import ./accusation { Citation }
import ./cards { Card, deck_size }
import ./command { Action, Name }
import ./deal { Deal }
import ./history { Layout, Seat }

pub fn card(name: Str) -> Card { cards.parse(name) else panic("not a card") }

pub fn cards_named(names: Str) -> List<Card> { names.words().map(card) }

pub fn layout_of(hands: [Str]) -> Layout {
  var layout: Layout = [:played; deck_size]
  for seat, hand in hands {
    for held in cards_named(hand) { layout[held] = :hand(seat) }
  }

  layout
}

// Seat 1 has one heart, and seat 2 has none.
pub fn usual_layout() -> Layout {
  layout_of([
    "7S 8S QH KH AH 7D 8D 7C",
    "9S 10S 9H 9D 10D 8C 9C 10C",
    "JS QS KS JD QD KD JC QC",
    "AS 7H 8H 10H JH AD KC AC",
  ])
}

// The deal that the tickets' cases use.
pub fn layout_without_diamonds_for_bob() -> Layout {
  layout_of([
    "7S 8S 7H AH 7D 8D AD AC",
    "9S 10S JS 8H 9H 7C 8C 9C",
    "QS KS 10H JH 9D 10D JD 10C",
    "AS QH KH QD KD JC QC KC",
  ])
}

pub const players: List<Name> = ["ann", "bob", "cy", "di"]

// A legal play or pass for the seat whose turn it is, with no regard for suits.
pub fn any_move(deal: Deal, seat: Seat, edit rng: random.Rng) -> Action {
  chosen = rng.choice(deal.hand(seat)) else panic("an empty hand")
  if deal.open_pass() is not none { return :pass(chosen, none) }
  if deal.has_used_pass(seat) or rng.chance(0.85) { return :play(chosen) }
  :pass(chosen, players[(seat + rng.between(1, 3)) % 4])
}

// Some of what the seat could cite, in any order. That may be very little, or all of it.
pub fn any_citations(deal: Deal, seat: Seat, edit rng: random.Rng) -> List<Citation> {
  plays = deal.tricks.flat_map(trick => trick.plays) + deal.open_trick
  var known = plays.map(play => Citation.play(play.card))
    + deal.ever_held(seat).map(card => Citation.held(card))
    + List.filled_by(deal.tricks.size, index => Citation.whole_trick(index))
  rng.shuffle(edit known)
  known.truncate(rng.between(1, known.size))
  known
}

pub fn any_layout(edit rng: random.Rng) -> Layout {
  var layout = usual_layout()
  rng.shuffle(edit layout)
  layout
}
