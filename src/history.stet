// Where every card has been during one deal. The server keeps the true history, and any other value
// of the type is a way that a deal could have gone.
import ./cards { Card, Suit, deck_size, suit_of }

pub const seat_count = 4
pub const hand_size = 8

pub type Seat = Int where 0 <= it < seat_count

pub const seats: List<Seat> = [0, 1, 2, 3]

pub type Place = hand(Seat) | played

// Each card's place at one time.
pub type Layout = [Place; deck_size]

// One card leaves a hand, either to be played or face down to another hand. Everyone sees the move,
// though they may not see the card.
pub data Move { from: Seat, to: Place }

// Time is counted in moves: `layouts[time]` is what `moves[time]` starts from.
pub type History {
  pub readonly moves: List<Move>,
  pub readonly moved_cards: List<Card>,
  pub readonly layouts: List<Layout>,
}
  claim @moved_cards.size == @moves.size and @layouts.size == @moves.size + 1
  claim is_full_deal(@layouts[0])
  // A player can only move a card that they hold.
  claim every time, move in @moves { @layouts[time][@moved_cards[time]] == :hand(move.from) }
  // A move takes its card where it says, and every other card stays where it was.
  claim every time, move in @moves {
    every card in 0..deck_size {
      @layouts[time + 1][card]
        == if card == @moved_cards[time] { move.to } else { @layouts[time][card] }
    }
  }

pub fn is_full_deal(layout: Layout) -> Bool {
  layout.all(place => place != :played)
    and seats.all(seat => layout.count(place => place == :hand(seat)) == hand_size)
}

pub fn History.new(dealt: Layout) -> History {
  require is_full_deal(dealt)

  History { moves: [], moved_cards: [], layouts: [dealt] }
}

pub fn History.now(self) -> Size { @moves.size }

pub fn History.holds(self, time: Size, seat: Seat, card: Card) -> Bool {
  @layouts[time][card] == :hand(seat)
}

pub fn History.hand(self, time: Size, seat: Seat) -> List<Card> {
  cards.deck.filter(card => @holds(time, seat, card))
}

pub fn History.holds_suit(self, time: Size, seat: Seat, suit: Suit) -> Bool {
  claim if time < @layouts.size {
    result == any card in 0..deck_size {
      suit_of(card) == suit and @layouts[time][card] == :hand(seat)
    }
  }

  cards.deck.any(card => suit_of(card) == suit and @holds(time, seat, card))
}

pub fn History.add(edit self, move: Move, card: Card) {
  require @holds(@now(), move.from, card)

  var layout = @layouts[@now()]
  layout[card] = move.to
  @moves.push(move)
  @moved_cards.push(card)
  @layouts.push(layout)
}

// The same history, except that each of these two cards goes where the other one did.
pub fn History.with_swapped(self, a: Card, b: Card) -> History {
  var dealt = @layouts[0]
  dealt.swap(a, b)
  var swapped = History(dealt)
  for time, card in @moved_cards {
    swapped.add(@moves[time], if card == a { b } else if card == b { a } else { card })
  }

  swapped
}

pub fn shuffled_layout() -> Layout {
  var layout: Layout = [:played; deck_size]
  for card in cards.deck { layout[card] = :hand(card / hand_size) }
  for card in 1..deck_size { layout.swap(card, Random.below(card + 1)) }
  layout
}
