// What a player says when they accuse another, and what it costs whoever loses.
import ./cards { Card }
import ./history { Seat }

pub const fine_for_fib = 3
pub const fine_for_failed_accusation = 2

// Tricks are given by index.
pub type Citation = play(Card) | whole_trick(Size) | held(Card)

pub data Accusation { accuser: Seat, accused: Seat, trick: Size, citations: List<Citation> }

// An accusation that has been judged.
pub data Ruling { accuser: Seat, accused: Seat, trick: Size, is_guilty: Bool }

// What this seat gains from the fine, which is negative if they pay it.
pub fn Ruling.gain(self, seat: Seat) -> Int {
  to_accuser = if @is_guilty { fine_for_fib } else { -fine_for_failed_accusation }
  if seat == @accuser { to_accuser } else if seat == @accused { -to_accuser } else { 0 }
}
