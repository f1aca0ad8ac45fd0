// The deck: 32 cards, from the seven to the ace of each suit.

pub const deck_size = 32
const suit_size = 8

pub table Suit | letter: Str {
  spades       | "S"
  hearts       | "H"
  diamonds     | "D"
  clubs        | "C"
}

pub table Rank | symbol: Str | points: Size {
  seven        | "7"         | 0
  eight        | "8"         | 0
  nine         | "9"         | 0
  ten          | "10"        | 0
  jack         | "J"         | 1
  queen        | "Q"         | 2
  king         | "K"         | 3
  ace          | "A"         | 4
}

// Cards are numbered by suit and then by rank, so within a suit the larger number wins.
pub type Card = Int where 0 <= it < deck_size

pub const deck: List<Card> = List.filled_by(deck_size, card => card)

pub fn suit_of(card: Card) -> Suit { Suit.all[card / suit_size] }

pub fn rank_of(card: Card) -> Rank { Rank.all[card % suit_size] }

pub fn name(card: Card) -> Text { "{rank_of(card).symbol}{suit_of(card).letter}" }

pub fn names(cards: [Card]) -> Text { cards.map(name).join(" ") }

// Reads a name such as "10H" or "qs".
pub fn parse(word: Str) -> Card? {
  deck.first_where(card => name(card).equals_no_case_ascii(word))
}

expect names([0, 11, 31]) == "7S 10H AC"
expect deck.all(card => parse(name(card)) == card)
expect parse("qs") == 5 and parse("2H") is none and parse("") is none
