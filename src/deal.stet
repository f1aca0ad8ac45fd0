// The rules of one deal, from the first lead to the last trick.
part secrecy

import ./accusation { Accusation, Citation, Ruling }
import ./cards { Card, Suit, deck_size, suit_of }
import ./evidence { Case, Clue }
import ./history { History, Layout, Move, Seat, hand_size, seat_count }
import ./refusal { Refusal }
import ./search { Finding }
import ./trick { Play, Trick }

// One card goes face down at `time`, and the receiver hands one back, which may be the same one, as
// the next move. `trick` is the index of the trick that was being played.
pub data Pass { from: Seat, to: Seat, time: Size, trick: Size }

// The history is private, since it has everyone's cards.
pub type Deal {
  pub readonly trumps: Suit,
  history: History,
  pub readonly tricks: List<Trick> = [],
  pub readonly open_trick: List<Play> = [],
  pub readonly passes: List<Pass> = [],
  pub readonly rulings: List<Ruling> = [],
  leader: Seat,
}
  claim every play in @open_trick { is_recorded(@history, play) }
  claim every trick in @tricks {
    every play in trick.plays { is_recorded(@history, play) }
  }
  claim every pass in @passes { pass.from != pass.to and pass.time < @history.moves.size }
  claim every move in @history.moves { move.to != :hand(move.from) }
  // Everyone plays once in a trick, going round from the leader. The strongest card wins it, and
  // its player leads the next.
  claim @open_trick.size < seat_count and goes_round_from(@leader, @open_trick)
  claim every trick in @tricks { goes_round_from(trick.plays[0].seat, trick.plays) }
  claim every trick in @tricks { trick.goes_to(trick.winner, [], @trumps) }
  claim if @tricks.last() is some(trick) { @leader == trick.winner }
  // An honest player is never convicted.
  claim every ruling in @rulings {
    if ruling.is_guilty {
      ruling.trick < @tricks.size and has_fibbed(@history, @tricks[ruling.trick], ruling.accused)
    }
  }
  // A trick's points leave its winner if the winner was convicted in it, and only then.
  claim every index, trick in @tricks {
    (trick.owner != trick.winner) == is_convicted(@rulings, index, trick.winner)
  }
  // Nobody is fined twice for one fib, or for accusing one play.
  claim every later, ruling in @rulings {
    every earlier in @rulings[..later] {
      if earlier.trick == ruling.trick and earlier.accused == ruling.accused {
        not earlier.is_guilty and earlier.accuser != ruling.accuser
      }
    }
  }
  claim every ruling in @rulings { ruling.accuser != ruling.accused }
  claim every method { moves_points_at_most_once(old @tricks, @tricks) }
  claim every method except [play, pass, pass_back] { @history == old @history }
  claim every method except [accuse] {
    @rulings == old @rulings and (old @tricks).is_prefix_of(@tricks)
  }

spec fn is_convicted(rulings: [Ruling], trick: Size, seat: Seat) -> Bool {
  any ruling in rulings {
    ruling.is_guilty and ruling.trick == trick and ruling.accused == seat
  }
}

// A finished trick stays as it was, except that its points may leave its winner for good.
spec fn moves_points_at_most_once(before: [Trick], after: [Trick]) -> Bool {
  before.size <= after.size and every index, trick in before {
    after[index].plays == trick.plays
      and after[index].winner == trick.winner
      and (trick.owner == trick.winner or after[index].owner == trick.owner)
  }
}

spec fn goes_round_from(leader: Seat, plays: [Play]) -> Bool {
  every index, play in plays { play.seat == (leader + index) % seat_count }
}

spec fn is_recorded(truth: History, play: Play) -> Bool {
  play.time < truth.moves.size
    and truth.moves[play.time] == Move { from: play.seat, to: :played }
    and truth.moved_cards[play.time] == play.card
}

// Whether the seat really played another suit in this trick, while holding the one that was led.
spec fn has_fibbed(truth: History, trick: Trick, seat: Seat) -> Bool {
  any play in trick.plays {
    play.seat == seat
      and suit_of(play.card) != suit_of(trick.plays[0].card)
      and play.time < truth.layouts.size
      and any card in 0..deck_size {
        suit_of(card) == suit_of(trick.plays[0].card)
          and truth.layouts[play.time][card] == :hand(seat)
      }
  }
}

pub fn Deal.new(dealt: Layout, trumps: Suit, leader: Seat) -> Deal {
  claim result.trumps == trumps and result.turn() == leader
  claim result.tricks.is_empty() and result.rulings.is_empty()

  Deal { trumps, history: History(dealt), leader }
}

pub fn Deal.hand(self, seat: Seat) -> List<Card> {
  claim every card: Card {
    result.has(card) == (@history.layouts[@history.moves.size][card] == :hand(seat))
  }

  @history.hand(@history.now(), seat)
}

pub fn Deal.ever_held(self, seat: Seat) -> List<Card> {
  cards.deck.filter(card => @has_held(seat, card))
}

fn Deal.has_held(self, seat: Seat, card: Card) -> Bool {
  @history.layouts.any(layout => layout[card] == :hand(seat))
}

// The card that was passed at this time, if the viewer gave or got it.
pub fn Deal.passed_card(self, time: Size, viewer: Seat) -> Card? {
  move = try @history.moves.get(time)
  if move.from == viewer or move.to == :hand(viewer) { @history.moved_cards[time] } else { none }
}

// The pass whose receiver has yet to hand a card back.
pub fn Deal.open_pass(self) -> Pass? {
  pass = try @passes.last()
  if pass.time + 1 == @history.now() { pass } else { none }
}

pub fn Deal.has_used_pass(self, seat: Seat) -> Bool { @passes.any(pass => pass.from == seat) }

// Who has to act next, or none after the last trick.
pub fn Deal.turn(self) -> Seat? {
  if @tricks.size == hand_size { return none }
  if @open_pass() is some(pass) { return pass.to }
  (@leader + @open_trick.size) % seat_count
}

// Any card in the hand may be played. Following suit is up to the player's conscience.
pub fn Deal.play(edit self, seat: Seat, card: Card) {
  claim succeeds == ((old self).may_move(seat, card) and (old self).open_pass() is none)
  claim if succeeds {
    @has_moved(old self, Move { from: seat, to: :played }, card)
  } else {
    self == old self
  }

  time = @history.now()
  @check_can_move(seat, card)
  if @open_pass() is not none { fail Refusal.must_pass_back }

  @history.add(Move { from: seat, to: :played }, card)
  @open_trick.push(Play { seat, card, time })
  if @open_trick.size == seat_count {
    finished = Trick(replace(edit @open_trick, []), @trumps)
    @leader = finished.winner
    @tricks.push(finished)
  }
}

// A player may start one pass in a deal, on their turn and before they play.
pub fn Deal.pass(edit self, seat: Seat, card: Card, to: Seat) {
  claim succeeds
    == ((old self).may_move(seat, card)
      and (old self).open_pass() is none
      and to != seat
      and every pass in old @passes { pass.from != seat })
  claim if succeeds {
    @has_moved(old self, Move { from: seat, to: :hand(to) }, card) and @turn() == to
  } else {
    self == old self
  }

  @check_can_move(seat, card)
  if @open_pass() is not none { fail Refusal.must_pass_back }
  if to == seat { fail Refusal.pass_to_self }
  if @has_used_pass(seat) { fail Refusal.pass_used }

  @passes.push(Pass { from: seat, to, time: @history.now(), trick: @tricks.size })
  @history.add(Move { from: seat, to: :hand(to) }, card)
}

pub fn Deal.pass_back(edit self, seat: Seat, card: Card) {
  claim succeeds == ((old self).may_move(seat, card) and (old self).open_pass() is not none)
  claim if succeeds {
    (old self).open_pass() is some(pass)
      and @has_moved(old self, Move { from: seat, to: :hand(pass.from) }, card)
  } else {
    self == old self
  }

  @check_can_move(seat, card)
  pass = @open_pass() else fail Refusal.bad_pass
  @history.add(Move { from: seat, to: :hand(pass.from) }, card)
}

spec fn Deal.may_move(self, seat: Seat, card: Card) -> Bool {
  @turn() == seat and @history.layouts[@history.moves.size][card] == :hand(seat)
}

// Whether this move of this card is all that has happened to the cards since `before`.
spec fn Deal.has_moved(self, before: Deal, move: Move, card: Card) -> Bool {
  @history.moves == before.history.moves + [move]
    and @history.moved_cards == before.history.moved_cards + [card]
    and before.history.layouts.is_prefix_of(@history.layouts)
}

fn Deal.check_can_move(self, seat: Seat, card: Card) {
  if @turn() != seat { fail Refusal.not_your_turn }
  if not @history.holds(@history.now(), seat, card) { fail Refusal.not_in_hand }
}

// Judges an accusation, and moves the points. Returns the case that was heard, and what was found.
pub fn Deal.accuse(edit self, accusation: Accusation) -> (Case, Finding) {
  claim if fails { self == old self }
  claim if succeeds { result.0 == (old self).case_for(accusation) }

  claim succeeds == ((old self).objection_to(accusation) is none)
  claim if fails Refusal(refusal) { refusal == (old self).objection_to(accusation) }

  // An accusation succeeds just when what it cites rules out honest play.
  claim if succeeds {
    (result.1 is not :alibi(_))
      == every story: History { not (old self).clears_accused(accusation, story) }
  }

  // The verdict is guilty just when no honest history fits the case.
  claim if succeeds {
    @rulings.last() is some(ruling)
      and @rulings == old @rulings + [ruling]
      and (ruling.accuser, ruling.accused, ruling.trick)
        == (accusation.accuser, accusation.accused, accusation.trick)
      and ruling.is_guilty == every story: History { not result.0.is_alibi(story) }
  }

  // A convicted winner's trick goes to the strongest card of those who haven't been convicted in
  // it. No other trick changes hands.
  claim @tricks.size == (old @tricks).size and every index, trick in @tricks {
    if succeeds
        and result.1 is not :alibi(_)
        and (index, trick.winner) == (accusation.trick, accusation.accused) {
      trick.goes_to(trick.owner, convicted_in(@rulings, index), @trumps)
    } else {
      trick == (old @tricks)[index]
    }
  }

  claim if succeeds { @rulings.last()?.is_guilty == (result.1 is not :alibi(_)) }

  // A fibber pays the accuser 3, and an accuser who fails pays the accused 2. Nobody else pays.
  claim every seat: Seat {
    if succeeds {
      to_accuser = if result.1 is :alibi(_) { -2 } else { 3 }
      @fines_gained(seat) - (old self).fines_gained(seat)
        == to_accuser * (Int(seat == accusation.accuser) - Int(seat == accusation.accused))
    }
  }

  Accusation { accuser, accused, trick, .. } = accusation
  case = @case_for(accusation)
  finding = search.find(case)
  is_guilty = finding is not :alibi(_)
  prove if is_guilty { not case.is_alibi(@history) }
  prove if is_guilty { has_fibbed(@history, @tricks[trick], accused) }
  @rulings.push(Ruling { accuser, accused, trick, is_guilty })
  if is_guilty {
    @tricks[trick].rewind(convicted_in(@rulings, trick), @trumps)
  }

  (case, finding)
}

// The lead and the accused play are part of the charge, so they count as cited.
pub fn Deal.case_for(self, accusation: Accusation) -> Case {
  claim if succeeds {
    accusation.trick < @tricks.size
      and is_charge(result, @tricks[accusation.trick], accusation.accused)
  }

  claim if succeeds {
    result.moves == @history.moves and accusation.accuser != accusation.accused
  }

  // The case has nothing false in it, and nothing that wasn't cited.
  claim if succeeds {
    every clue in result.clues { clue.holds_in(@history) }
  }

  claim if succeeds {
    every clue in result.clues {
      @is_part_of_charge(accusation, clue)
        or any citation in accusation.citations { @is_cited_by(accusation.accuser, citation, clue) }
    }
  }

  // Nothing that was cited is left out, so the case allows just the histories that the words do.
  claim if succeeds {
    every story: History { result.is_alibi(story) == @clears_accused(accusation, story) }
  }

  claim succeeds == (@objection_to(accusation) is none)
  claim if fails Refusal(refusal) { refusal == @objection_to(accusation) }

  Accusation { accuser, accused, .. } = accusation
  trick = @tricks.get(accusation.trick) else fail Refusal.trick_not_finished
  play = trick.play_by(accused)
  if accused == accuser { fail Refusal.accuse_self }
  if suit_of(play.card) == trick.led_suit() { fail Refusal.followed_suit }
  if convicted_in(@rulings, accusation.trick).has(accused) { fail Refusal.already_convicted }
  if @has_accused(accuser, accused, accusation.trick) { fail Refusal.already_accused }
  if accusation.citations.is_empty() { fail Refusal.nothing_cited }

  prove @history.layouts[trick.plays[0].time + 1][trick.plays[0].card] == :played
  prove @history.layouts[play.time + 1][play.card] == :played
  var clues: List<Clue> = [@play_clue(trick.plays[0].card), @play_clue(play.card)]
  for index, citation in accusation.citations {
    invariant every earlier in accusation.citations[..index] { @can_cite(accuser, earlier) }
    invariant every story: History {
      if story.moves == @history.moves {
        (every clue in clues { clue.holds_in(story) })
          == (@agrees_on_play(story, trick.plays[0].card)
            and @agrees_on_play(story, play.card)
            and every earlier in accusation.citations[..index] {
              @agrees_on_citation(story, accuser, earlier)
            })
      }
    }

    add_new_clues(edit clues, @clues_for(accuser, citation))
  }

  Case { moves: @history.moves, accused, time: play.time, led: trick.led_suit(), clues }
}

fn add_new_clues(edit clues: List<Clue>, more: [Clue]) {
  claim every clue in clues { (old clues).has(clue) or more.has(clue) }
  claim every story: History {
    (every clue in clues { clue.holds_in(story) })
      == ((every clue in old clues { clue.holds_in(story) })
        and every clue in more { clue.holds_in(story) })
  }

  for index, clue in more {
    invariant every kept in clues { (old clues).has(kept) or more.has(kept) }
    invariant every kept in old clues { clues.has(kept) }
    invariant every kept in more[..index] { clues.has(kept) }

    clues.push_unique(clue)
  }
}

// Whether the story is an honest history that fits what the accuser said. It has the real deal's
// moves, it agrees about the lead, the accused play and every citation, and in it the accused is
// out of the suit.
spec fn Deal.clears_accused(self, accusation: Accusation, story: History) -> Bool {
  trick = @tricks.get(accusation.trick) else return false
  lead = trick.plays[0].card
  play = trick.plays.first_where(play => play.seat == accusation.accused) else return false
  story.moves == @history.moves
    and @agrees_on_play(story, lead)
    and @agrees_on_play(story, play.card)
    and (every citation in accusation.citations {
      @agrees_on_citation(story, accusation.accuser, citation)
    })
    and play.time < story.layouts.size
    and every card in 0..deck_size {
      suit_of(card) != suit_of(lead) or story.layouts[play.time][card] != :hand(accusation.accused)
    }
}

spec fn Deal.agrees_on_citation(self, story: History, accuser: Seat, citation: Citation) -> Bool {
  match citation {
    :play(card) => @agrees_on_play(story, card)
    :whole_trick(index) => index < @tricks.size
      and every play in @tricks[index].plays { @agrees_on_play(story, play.card) }
    :held(card) => evidence.agree_on(@history, story, card, :hand(accuser))
  }
}

spec fn Deal.agrees_on_play(self, story: History, card: Card) -> Bool {
  evidence.agree_on(@history, story, card, :played)
}

// Why the accusation can't be heard, or none if it has to be.
spec fn Deal.objection_to(self, accusation: Accusation) -> Refusal? {
  Accusation { accuser, accused, trick: index, citations } = accusation
  trick = @tricks.get(index) else return :trick_not_finished
  if accuser == accused { return :accuse_self }
  if any play in trick.plays {
    play.seat == accused and suit_of(play.card) == suit_of(trick.plays[0].card)
  } {
    return :followed_suit
  }

  if is_convicted(@rulings, index, accused) { return :already_convicted }
  if any ruling in @rulings {
    (ruling.accuser, ruling.accused, ruling.trick) == (accuser, accused, index)
  } {
    return :already_accused
  }

  if citations.size == 0 { return :nothing_cited }
  objection_to_citing(try citations.first_where(citation => not @can_cite(accuser, citation)))
}

spec fn objection_to_citing(citation: Citation) -> Refusal {
  match citation {
    :play(_) => :not_played
    :whole_trick(_) => :trick_not_finished
    :held(_) => :never_held
  }
}

spec fn Deal.can_cite(self, accuser: Seat, citation: Citation) -> Bool {
  match citation {
    :play(card) => any layout in @history.layouts { layout[card] == :played }
    :whole_trick(index) => index < @tricks.size
    :held(card) => any layout in @history.layouts { layout[card] == :hand(accuser) }
  }
}

spec fn is_charge(case: Case, trick: Trick, accused: Seat) -> Bool {
  case.accused == accused and case.led == suit_of(trick.plays[0].card) and any play in trick.plays {
    play.seat == accused and play.time == case.time and suit_of(play.card) != case.led
  }
}

spec fn Deal.is_part_of_charge(self, accusation: Accusation, clue: Clue) -> Bool {
  trick = @tricks.get(accusation.trick) else return false
  clue.fact is :played_at(_) and any index, play in trick.plays {
    play.card == clue.card and (index == 0 or play.seat == accusation.accused)
  }
}

spec fn Deal.is_cited_by(self, accuser: Seat, citation: Citation, clue: Clue) -> Bool {
  match (citation, clue.fact) {
    (:play(card), :played_at(_)) => card == clue.card
    (:whole_trick(index), :played_at(_)) => index < @tricks.size
      and any play in @tricks[index].plays { play.card == clue.card }
    (:held(card), :held_by(seat, _)) => card == clue.card and seat == accuser
    else => false
  }
}

fn Deal.clues_for(self, accuser: Seat, citation: Citation) -> List<Clue> {
  claim if succeeds {
    every clue in result {
      clue.holds_in(@history) and @is_cited_by(accuser, citation, clue)
    }
  }

  claim succeeds == @can_cite(accuser, citation)
  claim if fails Refusal(refusal) { refusal == objection_to_citing(citation) }
  claim if succeeds {
    every story: History {
      if story.moves == @history.moves {
        (every clue in result { clue.holds_in(story) })
          == @agrees_on_citation(story, accuser, citation)
      }
    }
  }

  match citation {
    :play(card) => [@play_clue(card)]
    :whole_trick(index) => {
      trick = @tricks.get(index) else fail Refusal.trick_not_finished
      trick.plays.map(play => @play_clue(play.card))
    }
    :held(card) => [evidence.holding_clue(@history, accuser, card) else fail Refusal.never_held]
  }
}

fn Deal.play_clue(self, card: Card) -> Clue {
  evidence.play_clue(@history, card) else fail Refusal.not_played
}

fn convicted_in(rulings: [Ruling], trick: Size) -> List<Seat> {
  claim every seat: Seat { result.has(seat) == is_convicted(rulings, trick, seat) }

  rulings.filter(ruling => ruling.trick == trick and ruling.is_guilty).map(ruling => ruling.accused)
}

fn Deal.has_accused(self, accuser: Seat, accused: Seat, trick: Size) -> Bool {
  @rulings.any(
    ruling => (ruling.accuser, ruling.accused, ruling.trick) == (accuser, accused, trick)
  )
}

// Who really fibbed in this trick, and hasn't been convicted. This is secret until the deal is
// over.
pub fn Deal.unproved_fibbers(self, index: Size) -> List<Seat> {
  trick = @tricks[index]
  fibs = trick.plays.filter(play => {
    suit_of(play.card) != trick.led_suit()
      and @history.holds_suit(play.time, play.seat, trick.led_suit())
  })

  fibs.map(play => play.seat).filter(seat => not convicted_in(@rulings, index).has(seat))
}

spec fn Deal.fines_gained(self, seat: Seat) -> Int { @rulings.sum(ruling => ruling.gain(seat)) }

pub fn Deal.score(self, seat: Seat) -> Int {
  @tricks.sum(trick => if trick.owner == seat { trick.points() } else { 0 })
    + @rulings.sum(ruling => ruling.gain(seat))
}

pub proof fn a_score_is_tricks_owned_and_fines(deal: Deal, seat: Seat) {
  claim deal.score(seat)
    == deal.tricks.filter(trick => trick.owner == seat).sum(trick => trick.points())
      + deal.fines_gained(seat)
}

// Whatever is rewound or fined, the scores add up to what the tricks were worth.
pub proof fn no_point_is_made_or_lost(deal: Deal) {
  claim deal.score(0) + deal.score(1) + deal.score(2) + deal.score(3)
    == deal.tricks.sum(trick => trick.points())
}
