// What an accusation puts before the judge, and what it means for a history to fit it.
import ./cards { Card, Suit, deck_size, suit_of }
import ./history { History, Move, Place, Seat }

// Every card is played, and each of the four passes moves two.
pub const max_moves = 40

pub type Fact =
  | played_at(Size)
  // The seat held the card at just those times for which the list has true. The list ends when
  // the card was cited, and says nothing of where it went after that.
  | held_by(seat: Seat, times: List<Bool>)

pub data Clue { card: Card, fact: Fact }

// Whether this clue's card could have been in this place at this time.
pub fn Clue.allows(self, time: Size, place: Place) -> Bool {
  match @fact {
    :played_at(played_at) => (place == :played) == (time > played_at)
    :held_by(seat, times) => time >= times.size or (place == :hand(seat)) == times[time]
  }
}

pub spec fn Clue.holds_in(self, candidate: History) -> Bool {
  every time, layout in candidate.layouts { @allows(time, layout[@card]) }
}

pub fn Clue.is_true_of(self, history: History) -> Bool {
  claim result == @holds_in(history)

  for time, layout in history.layouts {
    if not @allows(time, layout[@card]) { return false }
  }

  true
}

// Whether the two histories have this card in this place at just the same times.
pub spec fn agree_on(truth: History, candidate: History, card: Card, place: Place) -> Bool {
  candidate.layouts.size == truth.layouts.size and every time, layout in candidate.layouts {
    (layout[card] == place) == (truth.layouts[time][card] == place)
  }
}

// Whether a history fits the clue just when it agrees with the truth about that card and place.
pub spec fn Clue.pins_down(self, truth: History, card: Card, place: Place) -> Bool {
  every candidate: History {
    if candidate.moves == truth.moves {
      @holds_in(candidate) == agree_on(truth, candidate, card, place)
    }
  }
}

// Returns none if the card hasn't been played.
pub fn play_clue(truth: History, card: Card) -> Clue? {
  claim (result is not none) == any layout in truth.layouts { layout[card] == :played }
  claim if result is some(clue) { clue.pins_down(truth, card, :played) }
  claim if result is some(clue) {
    clue.card == card and clue.fact is :played_at(_) and clue.holds_in(truth)
  }

  first_on_table = try truth.layouts.find_where(layout => layout[card] == :played)
  Clue { card, fact: :played_at(first_on_table - 1) }
}

// Returns none if the seat has never held the card.
pub fn holding_clue(truth: History, seat: Seat, card: Card) -> Clue? {
  claim (result is not none) == any layout in truth.layouts { layout[card] == :hand(seat) }
  claim if result is some(clue) { clue.pins_down(truth, card, :hand(seat)) }
  claim if result is some(clue) {
    clue.card == card
      and clue.fact is :held_by(holder, _)
      and holder == seat
      and clue.holds_in(truth)
  }

  times = truth.layouts.map(layout => layout[card] == :hand(seat))
  if times.has(true) { Clue { card, fact: :held_by(seat, times) } } else { none }
}

// The charge is that `accused` held a card of the `led` suit at `time`, when they played another.
// `moves` is what the whole table saw of the deal, and names no cards.
pub data Case { moves: List<Move>, accused: Seat, time: Size, led: Suit, clues: List<Clue> }
  where time < moves.size <= max_moves

pub fn Case.fits(self, history: History) -> Bool {
  history.moves == @moves and @clues.all(clue => clue.is_true_of(history))
}

// An alibi is a history that fits the evidence, and has the accused really out of the suit that was
// led. The other plays in it may be fibs.
pub spec fn Case.is_alibi(self, candidate: History) -> Bool {
  candidate.moves == @moves
    and (every clue in @clues { clue.holds_in(candidate) })
    and every card in 0..deck_size {
      suit_of(card) != @led or candidate.layouts[@time][card] != :hand(@accused)
    }
}

pub spec fn Case.rules_out_honesty(self) -> Bool {
  every candidate: History { not @is_alibi(candidate) }
}

pub fn Case.has_alibi(self, history: History) -> Bool {
  claim result == @is_alibi(history)

  @fits(history) and not history.holds_suit(@time, @accused, @led)
}
