// One round of four cards, and who gets its points.
import ./cards { Card, Suit, rank_of, suit_of }
import ./history { Seat, seat_count }

// `time` is the play's position in the deal's history.
pub data Play { seat: Seat, card: Card, time: Size }

// `winner` played the best card. `owner` has the points, and differs once they've been rewound.
pub type Trick {
  pub readonly plays: List<Play>,
  pub readonly winner: Seat,
  pub readonly owner: Seat,
} where plays.size == seat_count

pub fn Trick.new(take plays: List<Play>, trumps: Suit) -> Trick {
  require plays.size == seat_count
  claim result.plays == old plays and result.owner == result.winner
  claim result.goes_to(result.winner, [], trumps)

  winner = best_play(plays, trumps).seat
  Trick { plays, winner, owner: winner }
}

// Whether the seat played the strongest card, leaving aside the fibbers' cards.
pub spec fn Trick.goes_to(self, seat: Seat, fibbers: [Seat], trumps: Suit) -> Bool {
  led = suit_of(@plays[0].card)
  not fibbers.has(seat) and any best in @plays {
    best.seat == seat and every play in @plays {
      fibbers.has(play.seat) or strength(play.card, led, trumps) <= strength(best.card, led, trumps)
    }
  }
}

// Any trump is above any card of the suit that was led, and the other suits count for nothing.
spec fn strength(card: Card, led: Suit, trumps: Suit) -> Int {
  if suit_of(card) == trumps { return 200 + Int(rank_of(card)) }
  if suit_of(card) == led { 100 + Int(rank_of(card)) } else { 0 }
}

pub fn Trick.led_suit(self) -> Suit { suit_of(@plays[0].card) }

pub fn Trick.points(self) -> Int { 1 + @plays.sum(play => rank_of(play.card).points) }

pub fn Trick.play_by(self, seat: Seat) -> Play {
  @plays.first_where(play => play.seat == seat) else panic("everyone plays in a trick")
}

// If the winner is one of the fibbers, the points go to the best card of the others. That only
// happens once, even if the new owner turns out to be a fibber too.
pub fn Trick.rewind(edit self, fibbers: [Seat], trumps: Suit) {
  proved require not fibbers.has(@plays[0].seat)
  claim @plays == old @plays and @winner == old @winner
  claim if old @owner == @winner and fibbers.has(@winner) {
    @goes_to(@owner, fibbers, trumps)
  } else {
    @owner == old @owner
  }

  if @owner != @winner or not fibbers.has(@winner) { return }
  @owner = best_play(@plays.filter(play => not fibbers.has(play.seat)), trumps).seat
}

// The highest trump wins, or failing that the highest card of the suit that was led.
pub fn beats(card: Card, best: Card, trumps: Suit) -> Bool {
  if suit_of(card) == suit_of(best) { card > best } else { suit_of(card) == trumps }
}

// The first of the plays has to be the lead.
pub fn best_play(plays: [Play], trumps: Suit) -> Play {
  require not plays.is_empty()
  spec led = suit_of(plays[0].card)
  claim plays.has(result)
  claim every play in plays {
    strength(play.card, led, trumps) <= strength(result.card, led, trumps)
  }

  var best = plays[0]
  for play in plays {
    if beats(play.card, best.card, trumps) { best = play }
  }

  best
}
