import ./examples { card, usual_layout }

test "a stand-in wins as cheaply as it can, and otherwise throws its lowest card" {
  var deal = Deal(usual_layout(), :spades, 0)
  for expected in ["AH", "9H", "JS", "7H"] {
    seat = deal.turn() else panic("it's over")
    expect honest_action(deal, seat) == :play(card(expected))
    deal.play(seat, card(expected))
  }
}

test "a stand-in always follows suit" {
  for _ in 0..50 {
    var deal = Deal(history.shuffled_layout(), :hearts, 0)
    while deal.turn() is some(seat) {
      :play(chosen) = honest_action(deal, seat) else panic("not a play")
      if deal.open_trick.first() is some(lead) and suit_of(chosen) != suit_of(lead.card) {
        expect deal.hand(seat).all(held => suit_of(held) != suit_of(lead.card))
      }

      deal.play(seat, chosen)
    }
  }
}
