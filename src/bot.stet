// Chooses moves for a seat that has no person in it. It looks at no hand but that seat's.
import ./cards { Card, rank_of, suit_of }
import ./command { Action }
import ./deal { Deal }
import ./history { Seat }
import ./trick

// A stand-in acts under someone else's name, so it never fibs, accuses or starts a pass.
pub fn honest_action(deal: Deal, seat: Seat) -> Action {
  if deal.turn() is none { return :ready }
  hand = deal.hand(seat)
  if deal.open_pass() is not none { return :pass(cheapest(deal, hand), none) }

  lead = deal.open_trick.first() else return :play(best_lead(deal, hand))
  of_suit = hand.filter(card => suit_of(card) == suit_of(lead.card))
  allowed = if of_suit.is_empty() { hand } else { of_suit }
  winners = allowed.filter(card => takes_the_lead(deal, card))
  :play(cheapest(deal, if winners.is_empty() { allowed } else { winners }))
}

fn takes_the_lead(deal: Deal, card: Card) -> Bool {
  trick.beats(card, trick.best_play(deal.open_trick, deal.trumps).card, deal.trumps)
}

fn cheapest(deal: Deal, choices: [Card]) -> Card {
  choices.min_by(card => (suit_of(card) == deal.trumps, Int(rank_of(card))))
    else panic("a player has a card on their turn")
}

fn best_lead(deal: Deal, hand: [Card]) -> Card {
  hand.max_by(card => (suit_of(card) != deal.trumps, Int(rank_of(card))))
    else panic("a player has a card on their turn")
}
