// Decides whether any honest history fits a case. It's given nothing but the case.
//
// Each cited card has to take some trail through the deal's moves, and no two cards can share a
// move. The search adds the cited cards one at a time, and keeps each different way of using up the
// moves. The uncited cards then only have to be counted, since any of them will do for any move.
part proofs/search

import ./cards { Card, deck_size, suit_of }
import ./evidence { Case, max_moves }
import ./history { History, Layout, Move, Place, Seat, hand_size, seat_count }

pub type Finding =
  // This decides the verdict, and isn't told. For the story that is, see explanation.stet.
  | alibi(History)
  // Wherever the cited cards went, one of the led suit was in the accused's hand.
  | cited_card_was_held
  // Otherwise the hand had at least `needed` uncited cards, and only `spare` are of other suits.
  | too_few_other_cards(needed: Int, spare: Int)

type CardSet = [Bool; deck_size]

// The moves that some cards account for, and how many of those cards each seat was dealt.
data Usage {
  moves: [Bool; max_moves] = [false; max_moves],
  dealt: [u8; seat_count] = [0; seat_count],
}

// One card's way through the deal so far. `moves` marks the moves in which it's the card that
// moved.
data Trail { start: Place, place: Place, moves: [Bool; max_moves] = [false; max_moves] }

// For each cited card, an index into its trails.
type Choices = [u16; deck_size]

pub fn find(case: Case) -> Finding {
  // Nobody is convicted while any history at all fits the evidence and has them honest.
  claim if result is not :alibi(_) {
    every candidate: History { not case.is_alibi(candidate) }
  }

  // And nobody is let off without one.
  claim if result is :alibi(alibi) { case.is_alibi(alibi) }

  // A verdict may say that a cited card was in the hand, and that's so in every history that fits.
  claim if result is :cited_card_was_held {
    every candidate: History { not keeps_cited_cards_away(case, candidate) }
  }

  var ways = Map.of_pairs([(Usage {}, [u16(0); deck_size])])
  var cited: CardSet = [false; deck_size]

  // A card that was last seen in a hand has the most trails, so those wait until the end.
  for clue in case.clues.sorted_by(clue => clue.fact is :held_by(_, _)) {
    invariant every candidate: History {
      if keeps_cited_cards_away(case, candidate) { ways.has(usage_in(candidate, cited)) }
    }

    if cited[clue.card] { continue }
    spec cited_before = cited
    ways = add_card(ways, clue.card, trails_of(case, clue.card))
    cited[clue.card] = true
    prove every candidate: History {
      if keeps_cited_cards_away(case, candidate) { ways.has(usage_in(candidate, cited)) }
    } by {
      citing_adds_its_trail(candidate, cited_before, cited, clue.card)
    }
  }

  fill_in_uncited(case, ways, cited)
}

// Whether the candidate fits the case, and has no cited card of the led suit in the accused's hand.
spec fn keeps_cited_cards_away(case: Case, candidate: History) -> Bool {
  candidate.moves == case.moves
    and every clue in case.clues { keeps_away(case, candidate, clue.card) }
}

spec fn keeps_away(case: Case, candidate: History, card: Card) -> Bool {
  candidate.moves == case.moves
    and (every clue in case.clues { clue.holds_in(candidate) })
    and (suit_of(card) != case.led or candidate.layouts[case.time][card] != :hand(case.accused))
}

// Whether the card could have been there at that time, if the accused was honest.
fn is_allowed(case: Case, card: Card, time: Size, place: Place) -> Bool {
  if time == case.time and place == :hand(case.accused) and suit_of(card) == case.led {
    return false
  }

  case.clues.all(clue => clue.card != card or clue.allows(time, place))
}

fn trails_of(case: Case, card: Card) -> List<Trail> {
  claim every candidate: History {
    if keeps_away(case, candidate, card) { result.has(trail_in(candidate, card, case.moves.size)) }
  }

  var trails = history.seats
    .map(seat => Trail { start: :hand(seat), place: :hand(seat) })
    .filter(trail => is_allowed(case, card, 0, trail.place))
  prove every candidate: History {
    if keeps_away(case, candidate, card) { trails.has(trail_in(candidate, card, 0)) }
  } by {
    trail_starts(candidate, card)
    alibi_is_allowed(case, candidate, card, 0)
  }

  for time, move in case.moves {
    invariant every candidate: History {
      if keeps_away(case, candidate, card) { trails.has(trail_in(candidate, card, time)) }
    }

    moved =
      trails.filter(trail => trail.place == :hand(move.from)).map(trail => trail.after(time, move))
    trails = (trails + moved).filter(trail => is_allowed(case, card, time + 1, trail.place))
    prove every candidate: History {
      if keeps_away(case, candidate, card) { trails.has(trail_in(candidate, card, time + 1)) }
    } by {
      trail_goes_on(candidate, card, time)
      alibi_is_allowed(case, candidate, card, time + 1)
    }
  }

  trails
}

fn Trail.after(self, time: Size, move: Move) -> Trail {
  var moves = @moves
  moves[time] = true
  Trail { start: @start, place: move.to, moves }
}

fn add_card(ways: Map<Usage, Choices>, card: Card, trails: [Trail]) -> Map<Usage, Choices> {
  claim every usage, _ in ways {
    every trail in trails {
      if usage.plus(trail) is some(combined) { result.has(combined) }
    }
  }

  var extended = Map<Usage, Choices>()
  for usage, choices in ways {
    for index, trail in trails {
      combined = usage.plus(trail) else continue
      var chosen = choices
      chosen[card] = u16(index)
      extended[combined] = chosen
    }
  }

  extended
}

// Returns none if the trail needs a move that another card has taken, or a ninth card in a hand.
fn Usage.plus(self, trail: Trail) -> Usage? {
  claim never panics
  claim (result is none)
    == ((trail.start is :hand(seat) and @dealt[seat] >= hand_size)
      or any time in 0..max_moves { @moves[time] and trail.moves[time] })
  claim if result is some(sum) {
    every time in 0..max_moves { sum.moves[time] == (@moves[time] or trail.moves[time]) }
  }

  claim if result is some(sum) {
    every seat in 0..seat_count {
      sum.dealt[seat] == @dealt[seat] + Int(trail.start == :hand(seat))
    }
  }

  var combined = self
  for time in 0..max_moves {
    if @moves[time] and trail.moves[time] { return none }
    combined.moves[time] = @moves[time] or trail.moves[time]
  }

  if trail.start is :hand(seat) {
    if @dealt[seat] >= hand_size { return none }
    combined.dealt[seat] = @dealt[seat] + 1
  }

  combined
}

fn fill_in_uncited(case: Case, ways: Map<Usage, Choices>, cited: CardSet) -> Finding {
  claim if result is :alibi(alibi) { case.is_alibi(alibi) }
  claim every candidate: History {
    if case.is_alibi(candidate) and ways.has(usage_in(candidate, cited)) { result is :alibi(_) }
  }

  claim every candidate: History {
    if candidate.moves == case.moves and ways.has(usage_in(candidate, cited)) {
      result is not :cited_card_was_held
    }
  }

  spare = cards.deck.count(card => not cited[card] and suit_of(card) != case.led)
  prove every candidate: History {
    if case.is_alibi(candidate) {
      uncited_count(candidate.layouts[case.time], cited, case.accused) <= spare
    }
  } by {
    an_honest_hand_has_spare_cards(case, candidate, cited)
  }

  var fewest: Int? = none
  for usage, choices in ways {
    invariant every candidate: History {
      if candidate.moves == case.moves
          and ways.has(usage_in(candidate, cited))
          and not _rest.has(usage_in(candidate, cited)) {
        fewest is not none and not case.is_alibi(candidate)
      }
    }

    needed = uncited_in_accused_hand(case, usage, proof_only(cited)) else continue
    if needed <= spare { return :alibi(build_alibi(case, cited, choices)) }
    fewest = min(needed, fewest else needed)
  }

  :too_few_other_cards(fewest else return :cited_card_was_held, spare)
}

// Uncited cards make all the moves that are left. Returns none if some hand would run out of them.
fn uncited_in_accused_hand(case: Case, usage: Usage, cited: ProofOnly<CardSet>) -> Int? {
  claim every candidate: History {
    if is_way_of(candidate, case, cited, usage) {
      result == uncited_count(candidate.layouts[case.time], cited, case.accused)
    }
  }

  var counts: [Int; seat_count] = [hand_size; seat_count]
  for seat in 0..seat_count { counts[seat] -= Int(usage.dealt[seat]) }
  prove every candidate: History {
    every seat in 0..seat_count {
      if is_way_of(candidate, case, cited, usage) {
        counts[seat] == uncited_count(candidate.layouts[0], cited, seat)
      }
    }
  } by {
    hands_start_full(candidate, cited, seat)
  }

  var answer = 0
  for time, move in case.moves {
    invariant every candidate: History {
      if is_way_of(candidate, case, cited, usage) {
        (every seat in 0..seat_count {
          counts[seat] == uncited_count(candidate.layouts[time], cited, seat)
        })
          and (time <= case.time
            or answer == uncited_count(candidate.layouts[case.time], cited, case.accused))
      }
    }

    prove every candidate: History {
      if is_way_of(candidate, case, cited, usage) { shifts_one_card(candidate, cited, time) }
    } by {
      a_move_shifts_one_card(candidate, cited, time)
    }

    if time == case.time { answer = counts[case.accused] }
    if usage.moves[time] { continue }
    if counts[move.from] == 0 { return none }
    counts[move.from] -= 1
    if move.to is :hand(seat) { counts[seat] += 1 }
  }

  answer
}

fn build_alibi(case: Case, cited: CardSet, choices: Choices) -> History {
  claim case.is_alibi(result)

  var dealt: Layout = [:played; deck_size]
  var moved_cards: List<Card?> = List.filled(case.moves.size, none)
  for card in cards.deck.filter(card => cited[card]) {
    trail = trails_of(case, card)[choices[card]]
    dealt[card] = trail.start
    for time, edit moved in moved_cards {
      if trail.moves[time] { moved = card }
    }
  }

  uncited = cards.deck.filter(card => not cited[card])
  for card in uncited {
    seat = history.seats.first_where(seat => dealt.count(place => place == :hand(seat)) < hand_size)
    dealt[card] = :hand(seat else panic("the hands have room for the whole deck"))
  }

  var draft = History(dealt)
  for time, move in case.moves {
    card = moved_cards[time] else uncited.first_where(card => draft.holds(time, move.from, card))
    draft.add(move, card else panic("the uncited cards were counted"))
  }

  // Uncited cards can trade identities, so give the accused's to cards of other suits.
  holds = uncited.filter(card => draft.holds(case.time, case.accused, card))
  spare_cards = uncited.filter(card => not holds.has(card) and suit_of(card) != case.led)
  for index, card in holds.filter(card => suit_of(card) == case.led) {
    draft = draft.with_swapped(card, spare_cards[index])
  }

  if not case.has_alibi(draft) { panic("the search found a history that doesn't fit") }
  draft
}
