import ./tests/helpers/sample_deals { card, usual_layout }

test "a history remembers who held a card at each time" {
  var history = History(usual_layout())
  history.add(Move { from: 1, to: :hand(2) }, card("9H"))
  history.add(Move { from: 2, to: :played }, card("9H"))

  expect history.layouts.map(layout => layout[card("9H")]) == [:hand(1), :hand(2), :played]
  expect cards.names(history.hand(1, 2)) == "JS QS KS 9H JD QD KD JC QC"
}

test "a shuffle gives everyone eight cards, and differs from the last" {
  expect is_full_deal(shuffled_layout())
  expect shuffled_layout() != shuffled_layout()
}

// The limits are over five standard deviations from 1,000, and the simulated luck is fixed.
test "a shuffle deals each card to each seat about as often" {
  layouts = List.filled_by(4000, _ => shuffled_layout())
  for dealt in cards.deck {
    for seat in seats {
      expect 850 <= layouts.count(layout => layout[dealt] == :hand(seat)) <= 1150
    }
  }
}
