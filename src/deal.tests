import ./examples { card, cards_named, usual_layout }

// Spades are trumps, and seat 0 leads.
fn usual_deal() -> Deal { Deal(usual_layout(), :spades, 0) }

fn Deal.play_in_turn(edit self, names: Str) {
  for each_card in cards_named(names) { @play(@turn() else panic("it's over"), each_card) }
}

fn Deal.scores(self) -> List<Int> { history.seats.map(seat => @score(seat)) }

test "the highest card of the led suit wins, and its player leads next" {
  var deal = usual_deal()
  deal.play_in_turn("7D 9D KD AC")
  expect deal.scores() == [0, 0, 8, 0]
  expect deal.turn() == 2
}

test "the highest trump wins, even from a player who could have followed suit" {
  var deal = usual_deal()
  deal.play_in_turn("AH 9S JS AS")
  expect deal.scores() == [0, 0, 0, 10]
}

test "a player has to wait their turn, and hold the card" {
  var deal = usual_deal()
  expect deal.play(1, card("9S")) fails :not_your_turn
  expect deal.play(0, card("9S")) fails :not_in_hand
  deal.play_in_turn("AH 9H JC 7H")
  expect deal.play(0, card("AH")) fails :not_in_hand
}

test "a deal ends after eight tricks, which are worth 48 points" {
  var deal = usual_deal()
  while deal.turn() is some(seat) { deal.play(seat, deal.hand(seat)[0]) }
  expect deal.tricks.size == 8 and deal.scores().sum() == 48
}

test "a pass waits for a card to come back, and then the passer plays" {
  var deal = usual_deal()
  deal.play_in_turn("AH")
  deal.pass(1, card("9H"), 0)
  expect deal.play(1, card("9S")) fails :not_your_turn
  expect deal.play(0, card("KH")) fails :must_pass_back
  expect deal.pass(0, card("KH"), 2) fails :must_pass_back
  expect deal.pass_back(0, card("9S")) fails :not_in_hand

  deal.pass_back(0, card("7C"))
  expect deal.turn() == 1
  expect deal.hand(0) == cards_named("7S 8S 9H QH KH 7D 8D")
  expect deal.hand(1) == cards_named("9S 10S 9D 10D 7C 8C 9C 10C")
}

test "a player starts one pass in a deal, on their own turn, to someone else" {
  var deal = usual_deal()
  expect deal.pass(1, card("9H"), 0) fails :not_your_turn
  expect deal.pass(0, card("AH"), 0) fails :pass_to_self
  expect deal.pass_back(0, card("AH")) fails :bad_pass

  deal.pass(0, card("AH"), 1)
  deal.pass_back(1, card("AH"))
  expect deal.pass(0, card("AH"), 2) fails :pass_used
}
