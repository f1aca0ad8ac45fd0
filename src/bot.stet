// Chooses moves for a seat that has no person in it. It looks at no hand but that seat's.
import ./accusation { Accusation, Citation }
import ./cards { Card, rank_of, suit_of }
import ./command { Action, Name }
import ./deal { Deal }
import ./history { Seat, seat_count }
import ./refusal { Refusal }
import ./search
import ./trick

// A bot that noticed every slip would leave no room to fib, and nothing for people to catch.
const percent_noticing_on_turn = 15
const percent_noticing_at_last_call = 50
const percent_fibbing = 60
const percent_passing_as_a_decoy = 4

fn chance(percent: Int) -> Bool { Random.below(100) < percent }

pub fn action(deal: Deal, seat: Seat, names: [Name]) -> Action {
  // It only asks the deal for what this seat may know.
  claim before Deal.hand(_, holder) { holder == seat }
  claim before Deal.ever_held(_, holder) { holder == seat }
  claim before Deal.case_for(_, accusation) { accusation.accuser == seat }
  claim Deal.passed_card never called
  claim Deal.unproved_fibbers never called

  // Nor does it try moves on a copy of the deal, whose refusals would show what others hold.
  claim Deal.play never called
  claim Deal.pass never called
  claim Deal.pass_back never called

  if deal.open_pass() is not none { return honest_action(deal, seat) }

  noticing = if deal.turn() is none {
    percent_noticing_at_last_call
  } else {
    percent_noticing_on_turn
  }

  if chance(noticing) and provable_fib(deal, seat) is some(found) {
    return :accuse(names[found.accused], found.trick, found.citations)
  }

  if deal.turn() is none { return :ready }
  if not deal.has_used_pass(seat)
      and (has_fib_to_cover(deal, seat) or chance(percent_passing_as_a_decoy)) {
    partner = (seat + 1 + Random.below(seat_count - 1)) % seat_count
    return :pass(cheapest(deal, deal.hand(seat)), names[partner])
  }

  if chance(percent_fibbing) and tempting_trump(deal, seat) is some(card) { return :play(card) }
  honest_action(deal, seat)
}

// Looks for a play that everything this seat knows, taken together, proves to be a fib.
fn provable_fib(deal: Deal, seat: Seat) -> Accusation? {
  citations = List.filled_by(deal.tricks.size, index => Citation.whole_trick(index))
    + deal.open_trick.map(play => Citation.play(play.card))
    + deal.ever_held(seat).map(card => Citation.held(card))
  for trick in 0..deal.tricks.size {
    for accused in history.seats {
      attempt = Accusation { accuser: seat, accused, trick, citations }
      case = deal.case_for(attempt) catch Refusal(_) { continue }
      if search.find(case) is not :alibi(_) { return attempt }
    }
  }

  none
}

// Whether the seat still holds a suit that it has claimed to be out of.
fn has_fib_to_cover(deal: Deal, seat: Seat) -> Bool {
  deal.tricks.any(trick => {
    suit_of(trick.play_by(seat).card) != trick.led_suit()
      and deal.hand(seat).any(card => suit_of(card) == trick.led_suit())
  })
}

// A trump that would steal a rich trick, when there's just one telltale card and a pass to hide it.
fn tempting_trump(deal: Deal, seat: Seat) -> Card? {
  led = suit_of((try deal.open_trick.first()).card)
  [telltale] = deal.hand(seat).filter(card => suit_of(card) == led) else return none
  is_rich = deal.open_trick.sum(play => rank_of(play.card).points) >= 4
  if not is_rich or takes_the_lead(deal, telltale) or deal.has_used_pass(seat) { return none }
  deal.hand(seat).first_where(card => takes_the_lead(deal, card))
}

// A stand-in acts under someone else's name, so it never fibs, accuses or starts a pass.
pub fn honest_action(deal: Deal, seat: Seat) -> Action {
  claim match result {
    :ready => deal.turn() is none
    :pass(card, none) => deal.open_pass() is not none and deal.hand(seat).has(card)
    :play(card) => deal.open_pass() is none and deal.hand(seat).has(card)
    else => false
  }

  claim if result is :play(card) and deal.open_trick.first() is some(lead) {
    suit_of(card) == suit_of(lead.card)
      or every held in deal.hand(seat) { suit_of(held) != suit_of(lead.card) }
  }

  if deal.turn() is none { return :ready }
  hand = deal.hand(seat)
  if deal.open_pass() is not none { return :pass(cheapest(deal, hand), none) }

  lead = deal.open_trick.first() else return :play(best_lead(deal, hand))
  of_suit = hand.filter(card => suit_of(card) == suit_of(lead.card))
  allowed = if of_suit.is_empty() { hand } else { of_suit }
  winners = allowed.filter(card => takes_the_lead(deal, card))
  :play(cheapest(deal, if winners.is_empty() { allowed } else { winners }))
}

fn takes_the_lead(deal: Deal, card: Card) -> Bool {
  trick.beats(card, trick.best_play(deal.open_trick, deal.trumps).card, deal.trumps)
}

fn cheapest(deal: Deal, choices: [Card]) -> Card {
  choices.min_by(card => (suit_of(card) == deal.trumps, Int(rank_of(card))))
    else panic("a player has a card on their turn")
}

fn best_lead(deal: Deal, hand: [Card]) -> Card {
  hand.max_by(card => (suit_of(card) != deal.trumps, Int(rank_of(card))))
    else panic("a player has a card on their turn")
}
