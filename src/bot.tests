import clock { FakeRandom }
import random
import ./deal { make_move, twin_of }
import ./tests/helpers/draws { any_layout, any_move }
import ./tests/helpers/sample_deals { card, cards_named, players, usual_layout }

test "a stand-in wins as cheaply as it can, and otherwise throws its lowest card" {
  var deal = Deal(usual_layout(), :spades, 0)
  for expected in ["AH", "9H", "JS", "7H"] {
    seat = deal.turn() else panic("it's over")
    expect honest_action(deal, seat) == :play(card(expected))
    deal.play(seat, card(expected))
  }
}

test "a stand-in always follows suit" {
  for _ in 0..50 {
    var deal = Deal(history.shuffled_layout(), :hearts, 0)
    while deal.turn() is some(seat) {
      :play(chosen) = honest_action(deal, seat) else panic("not a play")
      if deal.open_trick.first() is some(lead) and suit_of(chosen) != suit_of(lead.card) {
        expect deal.hand(seat).all(held => suit_of(held) != suit_of(lead.card))
      }

      deal.play(seat, chosen)
    }
  }
}

test "a bot accuses only when what it knows is proof" {
  var deal = Deal(usual_layout(), :spades, 0)
  for seat, played in cards_named("AH 9S JC 7H") { deal.play(seat, played) }
  expect provable_fib(deal, 3) is none

  deal.pass(1, card("8C"), 0)
  deal.pass_back(0, card("7C"))
  deal.play(1, card("9H"))
  expect provable_fib(deal, 3) is none
  expect provable_fib(deal, 0)?.accused == 1
}

test "a bot is tempted by a rich trick, and then wants to cover its tracks" {
  var deal = Deal(usual_layout(), :spades, 0)
  deal.play(0, card("AH"))
  expect tempting_trump(deal, 1) == card("9S")
  for index, played in cards_named("9S JC 7H") { deal.play(index + 1, played) }
  expect history.seats.filter(seat => has_fib_to_cover(deal, seat)) == [1]
}

fn action_with_luck(deal: Deal, seat: Seat, luck: u64) -> Action {
  with Random = FakeRandom { seed: luck } { action(deal, seat, players) }
}

test "a bot and a stand-in choose the same whatever the other hands hold" (seed: u32) {
  var rng = random.new(seed)
  var deal = Deal(any_layout(edit rng), cards.Suit.all[rng.below(4)], 0)
  loop {
    seat = deal.turn() else rng.below(4)
    twin = twin_of(deal, [seat], [], edit rng)
    luck = rng.next()
    expect action_with_luck(deal, seat, luck) == action_with_luck(twin, seat, luck)
    expect honest_action(deal, seat) == honest_action(twin, seat)
    if deal.turn() is none { return }
    make_move(
      edit deal,
      seat,
      if rng.chance(0.5) { any_move(deal, seat, edit rng) } else { honest_action(deal, seat) },
    )
  }
}
