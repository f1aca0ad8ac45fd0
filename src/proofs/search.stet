// Why the search misses no honest history. Take any such history. Each cited card's trail in it is
// among those that the search lists, so the moves that those cards use up are among the ways that
// it keeps, and that way leaves enough uncited cards for the accused's hand.
part of search

// The trail that a card takes through a history, up to some time.
spec fn trail_in(candidate: History, card: Card, until: Int) -> Trail {
  Trail {
    start: candidate.layouts[0][card],
    place: candidate.layouts.get(until).map(layout => layout[card]) else :played,
    moves: moves_of_card(candidate, card, until),
  }
}

// What the cited cards use up in a history.
spec fn usage_in(candidate: History, cited: CardSet) -> Usage {
  Usage {
    moves: moves_of_cited(candidate, cited),
    dealt: [
      u8(cited_count(candidate.layouts[0], cited, 0)),
      u8(cited_count(candidate.layouts[0], cited, 1)),
      u8(cited_count(candidate.layouts[0], cited, 2)),
      u8(cited_count(candidate.layouts[0], cited, 3)),
    ],
  }
}

spec fn moves_of_card(candidate: History, card: Card, until: Int) -> [Bool; max_moves] {
  claim every time in 0..max_moves {
    result[time] == (time < until and candidate.moved_cards.get(time) == card)
  }

  var marks = [false; max_moves]
  for time in 0..max_moves {
    marks[time] = time < until and candidate.moved_cards.get(time) == card
  }

  marks
}

spec fn moves_of_cited(candidate: History, cited: CardSet) -> [Bool; max_moves] {
  claim every time in 0..max_moves {
    result[time] == (candidate.moved_cards.get(time) is some(card) and cited[card])
  }

  var marks = [false; max_moves]
  for time in 0..max_moves {
    marks[time] = candidate.moved_cards.get(time) is some(card) and cited[card]
  }

  marks
}

spec fn cited_count(layout: Layout, cited: CardSet, seat: Int) -> Int {
  claim 0 <= result <= deck_size

  range_list(0, deck_size).count(card => cited[card] and is_in_hand(layout[card], seat))
}

spec fn uncited_count(layout: Layout, cited: CardSet, seat: Int) -> Int {
  claim result >= 0

  range_list(0, deck_size).count(card => not cited[card] and is_in_hand(layout[card], seat))
}

spec fn is_way_of(candidate: History, case: Case, cited: CardSet, usage: Usage) -> Bool {
  candidate.moves == case.moves and usage == usage_in(candidate, cited)
}

spec fn is_in_hand(place: Place, seat: Int) -> Bool { place is :hand(holder) and holder == seat }

proof fn alibi_is_allowed(case: Case, candidate: History, card: Card, time: Size) {
  require keeps_away(case, candidate, card), time <= case.moves.size
  claim is_allowed(case, card, time, candidate.layouts[time][card])
}

proof fn trail_starts(candidate: History, card: Card) {
  claim candidate.layouts[0][card] is :hand(seat)
    and history.seats[seat] == seat
    and trail_in(candidate, card, 0) == Trail { start: :hand(seat), place: :hand(seat) }
}

proof fn trail_goes_on(candidate: History, card: Card, time: Size) {
  require time < candidate.moves.size <= max_moves
  claim trail_in(candidate, card, time + 1).place == candidate.layouts[time + 1][card]
  claim if candidate.moved_cards[time] == card {
    trail_in(candidate, card, time).place == :hand(candidate.moves[time].from)
      and trail_in(candidate, card, time + 1)
        == trail_in(candidate, card, time).after(time, candidate.moves[time])
  } else {
    trail_in(candidate, card, time + 1) == trail_in(candidate, card, time)
  }
}

proof fn citing_counts_one_more(
  layout: Layout,
  cited: CardSet,
  more: CardSet,
  card: Card,
  seat: Int,
) {
  require not cited[card],
    every other in 0..deck_size { more[other] == (cited[other] or other == card) }
  claim cited_count(layout, more, seat)
    == cited_count(layout, cited, seat) + Int(is_in_hand(layout[card], seat))

  count_differs_at(
    range_list(0, deck_size),
    card,
    other => more[other] and is_in_hand(layout[other], seat),
    other => cited[other] and is_in_hand(layout[other], seat),
  )
}

proof fn citing_adds_its_trail(candidate: History, cited: CardSet, more: CardSet, card: Card) {
  require not cited[card],
    every other in 0..deck_size { more[other] == (cited[other] or other == card) }
  claim usage_in(candidate, cited).plus(trail_in(candidate, card, candidate.moves.size))
    == usage_in(candidate, more)

  prove every seat in 0..seat_count {
    cited_count(candidate.layouts[0], more, seat)
      == cited_count(candidate.layouts[0], cited, seat)
        + Int(is_in_hand(candidate.layouts[0][card], seat))
  } by {
    citing_counts_one_more(candidate.layouts[0], cited, more, card, seat)
  }

  if candidate.layouts[0][card] is :hand(seat) { hands_start_full(candidate, more, seat) }
}

proof fn hands_start_full(candidate: History, cited: CardSet, seat: Seat) {
  claim cited_count(candidate.layouts[0], cited, seat)
      + uncited_count(candidate.layouts[0], cited, seat)
    == hand_size

  counts_add_up(candidate.layouts[0], cited, seat, deck_size)
}

proof fn counts_add_up(layout: Layout, cited: CardSet, seat: Seat, size: Size) {
  require size <= deck_size
  claim layout[..size].count(place => place == :hand(seat))
    == range_list(0, size).count(card => cited[card] and is_in_hand(layout[card], seat))
      + range_list(0, size).count(card => not cited[card] and is_in_hand(layout[card], seat))

  if size > 0 { counts_add_up(layout, cited, seat, size - 1) }
}

// A move by an uncited card takes one from a hand that has one, and a cited card's changes no
// count.
spec fn shifts_one_card(candidate: History, cited: CardSet, time: Size) -> Bool {
  time < candidate.moves.size
    and every seat in 0..seat_count { shifts_for(candidate, cited, time, seat) }
}

spec fn shifts_for(candidate: History, cited: CardSet, time: Size, seat: Int) -> Bool {
  move = candidate.moves.get(time) else return false
  before = uncited_count(candidate.layouts[time], cited, seat)
  after = uncited_count(candidate.layouts[time + 1], cited, seat)
  if cited[candidate.moved_cards[time]] { return after == before }
  after == before - Int(move.from == seat) + Int(is_in_hand(move.to, seat))
    and (move.from != seat or before > 0)
}

proof fn a_move_shifts_one_card(candidate: History, cited: CardSet, time: Size) {
  require time < candidate.moves.size
  claim shifts_one_card(candidate, cited, time)

  prove every seat in 0..seat_count { shifts_for(candidate, cited, time, seat) } by {
    count_differs_at(
      range_list(0, deck_size),
      candidate.moved_cards[time],
      card => not cited[card] and is_in_hand(candidate.layouts[time + 1][card], seat),
      card => not cited[card] and is_in_hand(candidate.layouts[time][card], seat),
    )
  }
}

proof fn an_honest_hand_has_spare_cards(case: Case, candidate: History, cited: CardSet) {
  require case.is_alibi(candidate)
  claim uncited_count(candidate.layouts[case.time], cited, case.accused)
    <= cards.deck.count(card => not cited[card] and suit_of(card) != case.led)

  prove cards.deck == range_list(0, deck_size)
}
