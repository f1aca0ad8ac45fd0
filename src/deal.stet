// The rules of one deal, from the first lead to the last trick.
import ./cards { Card, Suit }
import ./history { History, Layout, Move, Seat, hand_size, seat_count }
import ./refusal { Refusal }
import ./trick { Play, Trick }

// The history is private, since it has everyone's cards.
pub type Deal {
  pub readonly trumps: Suit,
  history: History,
  pub readonly tricks: List<Trick> = [],
  pub readonly open_trick: List<Play> = [],
  leader: Seat,
}

pub fn Deal.new(dealt: Layout, trumps: Suit, leader: Seat) -> Deal {
  Deal { trumps, history: History(dealt), leader }
}

pub fn Deal.hand(self, seat: Seat) -> List<Card> { @history.hand(@history.now(), seat) }

// Who has to act next, or none after the last trick.
pub fn Deal.turn(self) -> Seat? {
  if @tricks.size == hand_size { return none }
  (@leader + @open_trick.size) % seat_count
}

// Any card in the hand may be played. Following suit is up to the player's conscience.
pub fn Deal.play(edit self, seat: Seat, card: Card) {
  time = @history.now()
  if @turn() != seat { fail Refusal.not_your_turn }
  if not @history.holds(time, seat, card) { fail Refusal.not_in_hand }

  @history.add(Move { from: seat, to: :played }, card)
  @open_trick.push(Play { seat, card, time })
  if @open_trick.size == seat_count {
    finished = Trick(replace(edit @open_trick, []), @trumps)
    @leader = finished.winner
    @tricks.push(finished)
  }
}

pub fn Deal.score(self, seat: Seat) -> Int {
  @tricks.sum(trick => if trick.winner == seat { trick.points() } else { 0 })
}
