// The rules of one deal, from the first lead to the last trick.
part accusing, secrecy

import ./accusation { Accusation, Citation, Ruling }
import ./cards { Card, Suit, deck_size, suit_of }
import ./evidence { Case, Clue }
import ./history { History, Layout, Move, Seat, hand_size, seat_count }
import ./refusal { Refusal }
import ./search { Finding }
import ./trick { Play, Trick }

// One card goes face down at `time`, and the receiver hands one back, which may be the same one, as
// the next move. `trick` is the index of the trick that was being played.
pub data Pass { from: Seat, to: Seat, time: Size, trick: Size }

// The history is private, since it has everyone's cards.
pub type Deal {
  pub readonly trumps: Suit,
  history: History,
  pub readonly tricks: List<Trick> = [],
  pub readonly open_trick: List<Play> = [],
  pub readonly passes: List<Pass> = [],
  pub readonly rulings: List<Ruling> = [],
  leader: Seat,
}
  claim every play in @open_trick { is_recorded(@history, play) }
  claim every trick in @tricks {
    every play in trick.plays { is_recorded(@history, play) }
  }
  claim every pass in @passes { pass.from != pass.to and pass.time < @history.moves.size }
  claim every move in @history.moves { move.to != :hand(move.from) }
  // Everyone plays once in a trick, going round from the leader. The strongest card wins it, and
  // its player leads the next.
  claim @open_trick.size < seat_count and goes_round_from(@leader, @open_trick)
  claim every trick in @tricks { goes_round_from(trick.plays[0].seat, trick.plays) }
  claim every trick in @tricks { trick.goes_to(trick.winner, [], @trumps) }
  claim if @tricks.last() is some(trick) { @leader == trick.winner }
  // An honest player is never convicted.
  claim every ruling in @rulings {
    if ruling.is_guilty {
      ruling.trick < @tricks.size and has_fibbed(@history, @tricks[ruling.trick], ruling.accused)
    }
  }
  // A trick's points leave its winner if the winner was convicted in it, and only then.
  claim every index, trick in @tricks {
    (trick.owner != trick.winner) == is_convicted(@rulings, index, trick.winner)
  }
  // Nobody is fined twice for one fib, or for accusing one play.
  claim every later, ruling in @rulings {
    every earlier in @rulings[..later] {
      if earlier.trick == ruling.trick and earlier.accused == ruling.accused {
        not earlier.is_guilty and earlier.accuser != ruling.accuser
      }
    }
  }
  claim every ruling in @rulings { ruling.accuser != ruling.accused }
  claim every method { moves_points_at_most_once(old @tricks, @tricks) }
  claim every method except [play, pass, pass_back] { @history == old @history }
  claim every method except [accuse] {
    @rulings == old @rulings and (old @tricks).is_prefix_of(@tricks)
  }

spec fn is_convicted(rulings: [Ruling], trick: Size, seat: Seat) -> Bool {
  any ruling in rulings {
    ruling.is_guilty and ruling.trick == trick and ruling.accused == seat
  }
}

// A finished trick stays as it was, except that its points may leave its winner for good.
spec fn moves_points_at_most_once(before: [Trick], after: [Trick]) -> Bool {
  before.size <= after.size and every index, trick in before {
    after[index].plays == trick.plays
      and after[index].winner == trick.winner
      and (trick.owner == trick.winner or after[index].owner == trick.owner)
  }
}

spec fn goes_round_from(leader: Seat, plays: [Play]) -> Bool {
  every index, play in plays { play.seat == (leader + index) % seat_count }
}

spec fn is_recorded(truth: History, play: Play) -> Bool {
  play.time < truth.moves.size
    and truth.moves[play.time] == Move { from: play.seat, to: :played }
    and truth.moved_cards[play.time] == play.card
}

// Whether the seat really played another suit in this trick, while holding the one that was led.
spec fn has_fibbed(truth: History, trick: Trick, seat: Seat) -> Bool {
  any play in trick.plays {
    play.seat == seat
      and suit_of(play.card) != suit_of(trick.plays[0].card)
      and play.time < truth.layouts.size
      and any card in 0..deck_size {
        suit_of(card) == suit_of(trick.plays[0].card)
          and truth.layouts[play.time][card] == :hand(seat)
      }
  }
}

pub fn Deal.new(dealt: Layout, trumps: Suit, leader: Seat) -> Deal {
  claim result.trumps == trumps and result.turn() == leader
  claim result.tricks.is_empty() and result.rulings.is_empty()

  Deal { trumps, history: History(dealt), leader }
}

pub fn Deal.hand(self, seat: Seat) -> List<Card> {
  claim every card: Card {
    result.has(card) == (@history.layouts[@history.moves.size][card] == :hand(seat))
  }

  @history.hand(@history.now(), seat)
}

pub fn Deal.ever_held(self, seat: Seat) -> List<Card> {
  cards.deck.filter(card => @has_held(seat, card))
}

fn Deal.has_held(self, seat: Seat, card: Card) -> Bool {
  @history.layouts.any(layout => layout[card] == :hand(seat))
}

// The card that was passed at this time, if the viewer gave or got it.
pub fn Deal.passed_card(self, time: Size, viewer: Seat) -> Card? {
  move = try @history.moves.get(time)
  if move.from == viewer or move.to == :hand(viewer) { @history.moved_cards[time] } else { none }
}

// The pass whose receiver has yet to hand a card back.
pub fn Deal.open_pass(self) -> Pass? {
  pass = try @passes.last()
  if pass.time + 1 == @history.now() { pass } else { none }
}

pub fn Deal.has_used_pass(self, seat: Seat) -> Bool { @passes.any(pass => pass.from == seat) }

// Who has to act next, or none after the last trick.
pub fn Deal.turn(self) -> Seat? {
  if @tricks.size == hand_size { return none }
  if @open_pass() is some(pass) { return pass.to }
  (@leader + @open_trick.size) % seat_count
}

// Any card in the hand may be played. Following suit is up to the player's conscience.
pub fn Deal.play(edit self, seat: Seat, card: Card) {
  claim succeeds == ((old self).may_move(seat, card) and (old self).open_pass() is none)
  claim if succeeds {
    @has_moved(old self, Move { from: seat, to: :played }, card)
  } else {
    self == old self
  }

  time = @history.now()
  @check_can_move(seat, card)
  if @open_pass() is not none { fail Refusal.must_pass_back }

  @history.add(Move { from: seat, to: :played }, card)
  @open_trick.push(Play { seat, card, time })
  if @open_trick.size == seat_count {
    finished = Trick(replace(edit @open_trick, []), @trumps)
    @leader = finished.winner
    @tricks.push(finished)
  }
}

// A player may start one pass in a deal, on their turn and before they play.
pub fn Deal.pass(edit self, seat: Seat, card: Card, to: Seat) {
  claim succeeds
    == ((old self).may_move(seat, card)
      and (old self).open_pass() is none
      and to != seat
      and every pass in old @passes { pass.from != seat })
  claim if succeeds {
    @has_moved(old self, Move { from: seat, to: :hand(to) }, card) and @turn() == to
  } else {
    self == old self
  }

  @check_can_move(seat, card)
  if @open_pass() is not none { fail Refusal.must_pass_back }
  if to == seat { fail Refusal.pass_to_self }
  if @has_used_pass(seat) { fail Refusal.pass_used }

  @passes.push(Pass { from: seat, to, time: @history.now(), trick: @tricks.size })
  @history.add(Move { from: seat, to: :hand(to) }, card)
}

pub fn Deal.pass_back(edit self, seat: Seat, card: Card) {
  claim succeeds == ((old self).may_move(seat, card) and (old self).open_pass() is not none)
  claim if succeeds {
    (old self).open_pass() is some(pass)
      and @has_moved(old self, Move { from: seat, to: :hand(pass.from) }, card)
  } else {
    self == old self
  }

  @check_can_move(seat, card)
  pass = @open_pass() else fail Refusal.bad_pass
  @history.add(Move { from: seat, to: :hand(pass.from) }, card)
}

spec fn Deal.may_move(self, seat: Seat, card: Card) -> Bool {
  @turn() == seat and @history.layouts[@history.moves.size][card] == :hand(seat)
}

// Whether this move of this card is all that has happened to the cards since `before`.
spec fn Deal.has_moved(self, before: Deal, move: Move, card: Card) -> Bool {
  @history.moves == before.history.moves + [move]
    and @history.moved_cards == before.history.moved_cards + [card]
    and before.history.layouts.is_prefix_of(@history.layouts)
}

fn Deal.check_can_move(self, seat: Seat, card: Card) {
  if @turn() != seat { fail Refusal.not_your_turn }
  if not @history.holds(@history.now(), seat, card) { fail Refusal.not_in_hand }
}

// Who really fibbed in this trick, and hasn't been convicted. This is secret until the deal is
// over.
pub fn Deal.unproved_fibbers(self, index: Size) -> List<Seat> {
  trick = @tricks[index]
  fibs = trick.plays.filter(play => {
    suit_of(play.card) != trick.led_suit()
      and @history.holds_suit(play.time, play.seat, trick.led_suit())
  })

  fibs.map(play => play.seat).filter(seat => not convicted_in(@rulings, index).has(seat))
}

spec fn Deal.fines_gained(self, seat: Seat) -> Int { @rulings.sum(ruling => ruling.gain(seat)) }

pub fn Deal.score(self, seat: Seat) -> Int {
  @tricks.sum(trick => if trick.owner == seat { trick.points() } else { 0 })
    + @rulings.sum(ruling => ruling.gain(seat))
}

pub proof fn a_score_is_tricks_owned_and_fines(deal: Deal, seat: Seat) {
  claim deal.score(seat)
    == deal.tricks.filter(trick => trick.owner == seat).sum(trick => trick.points())
      + deal.fines_gained(seat)
}

// Whatever is rewound or fined, the scores add up to what the tricks were worth.
pub proof fn no_point_is_made_or_lost(deal: Deal) {
  claim deal.score(0) + deal.score(1) + deal.score(2) + deal.score(3)
    == deal.tricks.sum(trick => trick.points())
}
