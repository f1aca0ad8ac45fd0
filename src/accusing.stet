// How a deal hears an accusation: which ones it takes, what their evidence is, and what they cost.
part of deal

// Judges an accusation, and moves the points. Returns the case that was heard, and what was found.
pub fn Deal.accuse(edit self, accusation: Accusation) -> (Case, Finding) {
  claim if fails { self == old self }
  claim if succeeds { result.0 == (old self).case_for(accusation) }

  // It's refused just when there's an objection, which is the reason that's given.
  claim succeeds == ((old self).objection_to(accusation) is none)
  claim if fails Refusal(refusal) { refusal == (old self).objection_to(accusation) }

  // One ruling is added, which is guilty just when what was cited rules out honest play. The case
  // and the finding that are returned agree with it.
  claim if succeeds {
    is_guilty = every candidate: History { not (old self).clears_accused(accusation, candidate) }
    Accusation { accuser, accused, trick, .. } = accusation
    @rulings == old @rulings + [Ruling { accuser, accused, trick, is_guilty }]
      and result.0.rules_out_honesty() == is_guilty
      and (result.1 is not :alibi(_)) == is_guilty
  }

  // A convicted winner's trick goes to the strongest card of those who haven't been convicted in
  // it. No other trick changes hands.
  claim @tricks.size == (old @tricks).size and every index, trick in @tricks {
    if succeeds
        and result.1 is not :alibi(_)
        and (index, trick.winner) == (accusation.trick, accusation.accused) {
      trick.goes_to(trick.owner, convicted_in(@rulings, index), @trumps)
    } else {
      trick == (old @tricks)[index]
    }
  }

  // A fibber pays the accuser 3, and an accuser who fails pays the accused 2. Nobody else pays.
  claim every seat: Seat {
    if succeeds {
      to_accuser = if result.1 is :alibi(_) { -2 } else { 3 }
      @fines_gained(seat) - (old self).fines_gained(seat)
        == to_accuser * (Int(seat == accusation.accuser) - Int(seat == accusation.accused))
    }
  }

  Accusation { accuser, accused, trick, .. } = accusation
  case = @case_for(accusation)
  finding = search.find(case)
  is_guilty = finding is not :alibi(_)
  prove if is_guilty { not case.is_alibi(@history) }
  prove if is_guilty { has_fibbed(@history, @tricks[trick], accused) }
  @rulings.push(Ruling { accuser, accused, trick, is_guilty })
  if is_guilty {
    @tricks[trick].rewind(convicted_in(@rulings, trick), @trumps)
  }

  (case, finding)
}

// The lead and the accused play are part of the charge, so they count as cited.
pub fn Deal.case_for(self, accusation: Accusation) -> Case {
  claim if succeeds {
    accusation.trick < @tricks.size
      and is_charge(result, @tricks[accusation.trick], accusation.accused)
  }

  claim if succeeds {
    result.moves == @history.moves and accusation.accuser != accusation.accused
  }

  // The case has nothing false in it, and nothing that wasn't cited.
  claim if succeeds {
    every clue in result.clues { clue.holds_in(@history) }
  }

  claim if succeeds {
    every clue in result.clues {
      @is_part_of_charge(accusation, clue)
        or any citation in accusation.citations { @is_cited_by(accusation.accuser, citation, clue) }
    }
  }

  // Nothing that was cited is left out, so the case allows just the histories that the words do.
  claim if succeeds {
    every candidate: History {
      result.is_alibi(candidate) == @clears_accused(accusation, candidate)
    }
  }

  claim succeeds == (@objection_to(accusation) is none)
  claim if fails Refusal(refusal) { refusal == @objection_to(accusation) }

  Accusation { accuser, accused, .. } = accusation
  trick = @tricks.get(accusation.trick) else fail Refusal.trick_not_finished
  play = trick.play_by(accused)
  if accused == accuser { fail Refusal.accuse_self }
  if suit_of(play.card) == trick.led_suit() { fail Refusal.followed_suit }
  if convicted_in(@rulings, accusation.trick).has(accused) { fail Refusal.already_convicted }
  if @has_accused(accuser, accused, accusation.trick) { fail Refusal.already_accused }
  if accusation.citations.is_empty() { fail Refusal.nothing_cited }

  prove @history.layouts[trick.plays[0].time + 1][trick.plays[0].card] == :played
  prove @history.layouts[play.time + 1][play.card] == :played
  var clues: List<Clue> = [@play_clue(trick.plays[0].card), @play_clue(play.card)]
  for index, citation in accusation.citations {
    invariant every earlier in accusation.citations[..index] { @can_cite(accuser, earlier) }
    invariant every candidate: History {
      if candidate.moves == @history.moves {
        (every clue in clues { clue.holds_in(candidate) })
          == (@agrees_on_play(candidate, trick.plays[0].card)
            and @agrees_on_play(candidate, play.card)
            and every earlier in accusation.citations[..index] {
              @agrees_on_citation(candidate, accuser, earlier)
            })
      }
    }

    add_new_clues(edit clues, @clues_for(accuser, citation))
  }

  Case { moves: @history.moves, accused, time: play.time, led: trick.led_suit(), clues }
}

// A clue for each card that's been played, including those in an unfinished trick.
pub fn Deal.plays_so_far(self) -> List<Clue> {
  // They allow just the histories in which each play is of the card that the table saw.
  claim every candidate: History {
    if candidate.moves == @history.moves {
      (every clue in result { clue.holds_in(candidate) }) == @fits_table(candidate)
    }
  }

  clues = cards.deck.filter_map(card => evidence.play_clue(@history, card))
  prove every card: Card { cards.deck[card] == card }
  prove every candidate: History {
    if candidate.moves == @history.moves and (every clue in clues { clue.holds_in(candidate) }) {
      every time, move in @history.moves {
        move.to != :played or @agrees_on_play(candidate, @history.moved_cards[time])
      }
    }
  }

  prove every candidate: History {
    if @fits_table(candidate) {
      every card: Card { @agrees_on_play(candidate, card) }
    }
  } by {
    the_same_cards_are_on_the_table(self, candidate, @history.moves.size)
  }

  clues
}

spec fn Deal.fits_table(self, candidate: History) -> Bool {
  candidate.moves == @history.moves and every time, move in @history.moves {
    move.to != :played or candidate.moved_cards[time] == @history.moved_cards[time]
  }
}

proof fn the_same_cards_are_on_the_table(deal: Deal, candidate: History, until: Size) {
  require deal.fits_table(candidate), until <= candidate.moves.size
  claim every time in 0..=until {
    every card in 0..deck_size {
      (candidate.layouts[time][card] == :played) == (deal.history.layouts[time][card] == :played)
    }
  }

  if until > 0 { the_same_cards_are_on_the_table(deal, candidate, until - 1) }
}

fn add_new_clues(edit clues: List<Clue>, more: [Clue]) {
  claim every clue in clues { (old clues).has(clue) or more.has(clue) }
  claim every candidate: History {
    (every clue in clues { clue.holds_in(candidate) })
      == ((every clue in old clues { clue.holds_in(candidate) })
        and every clue in more { clue.holds_in(candidate) })
  }

  for clue in more { clues.push_unique(clue) }
}

// Whether the candidate is an alibi for what the accuser said. It has the real deal's
// moves, it agrees about the lead, the accused play and every citation, and in it the accused is
// out of the suit.
spec fn Deal.clears_accused(self, accusation: Accusation, candidate: History) -> Bool {
  trick = @tricks.get(accusation.trick) else return false
  lead = trick.plays[0].card
  play = trick.plays.first_where(play => play.seat == accusation.accused) else return false
  candidate.moves == @history.moves
    and @agrees_on_play(candidate, lead)
    and @agrees_on_play(candidate, play.card)
    and (every citation in accusation.citations {
      @agrees_on_citation(candidate, accusation.accuser, citation)
    })
    and play.time < candidate.layouts.size
    and every card in 0..deck_size {
      suit_of(card) != suit_of(lead)
        or candidate.layouts[play.time][card] != :hand(accusation.accused)
    }
}

spec fn Deal.agrees_on_citation(
  self,
  candidate: History,
  accuser: Seat,
  citation: Citation,
) -> Bool {
  match citation {
    :play(card) => @agrees_on_play(candidate, card)
    :whole_trick(index) => index < @tricks.size
      and every play in @tricks[index].plays { @agrees_on_play(candidate, play.card) }
    :held(card) => evidence.agree_on(@history, candidate, card, :hand(accuser))
  }
}

spec fn Deal.agrees_on_play(self, candidate: History, card: Card) -> Bool {
  evidence.agree_on(@history, candidate, card, :played)
}

// Why the accusation can't be heard, or none if it has to be.
spec fn Deal.objection_to(self, accusation: Accusation) -> Refusal? {
  Accusation { accuser, accused, trick: index, citations } = accusation
  trick = @tricks.get(index) else return :trick_not_finished
  if accuser == accused { return :accuse_self }
  if any play in trick.plays {
    play.seat == accused and suit_of(play.card) == suit_of(trick.plays[0].card)
  } {
    return :followed_suit
  }

  if is_convicted(@rulings, index, accused) { return :already_convicted }
  if any ruling in @rulings {
    (ruling.accuser, ruling.accused, ruling.trick) == (accuser, accused, index)
  } {
    return :already_accused
  }

  if citations.size == 0 { return :nothing_cited }
  objection_to_citing(try citations.first_where(citation => not @can_cite(accuser, citation)))
}

spec fn objection_to_citing(citation: Citation) -> Refusal {
  match citation {
    :play(_) => :not_played
    :whole_trick(_) => :trick_not_finished
    :held(_) => :never_held
  }
}

spec fn Deal.can_cite(self, accuser: Seat, citation: Citation) -> Bool {
  match citation {
    :play(card) => any layout in @history.layouts { layout[card] == :played }
    :whole_trick(index) => index < @tricks.size
    :held(card) => any layout in @history.layouts { layout[card] == :hand(accuser) }
  }
}

spec fn is_charge(case: Case, trick: Trick, accused: Seat) -> Bool {
  case.accused == accused and case.led == suit_of(trick.plays[0].card) and any play in trick.plays {
    play.seat == accused and play.time == case.time and suit_of(play.card) != case.led
  }
}

spec fn Deal.is_part_of_charge(self, accusation: Accusation, clue: Clue) -> Bool {
  trick = @tricks.get(accusation.trick) else return false
  clue.fact is :played_at(_) and any index, play in trick.plays {
    play.card == clue.card and (index == 0 or play.seat == accusation.accused)
  }
}

spec fn Deal.is_cited_by(self, accuser: Seat, citation: Citation, clue: Clue) -> Bool {
  match (citation, clue.fact) {
    (:play(card), :played_at(_)) => card == clue.card
    (:whole_trick(index), :played_at(_)) => index < @tricks.size
      and any play in @tricks[index].plays { play.card == clue.card }
    (:held(card), :held_by(seat, _)) => card == clue.card and seat == accuser
    else => false
  }
}

fn Deal.clues_for(self, accuser: Seat, citation: Citation) -> List<Clue> {
  claim if succeeds {
    every clue in result {
      clue.holds_in(@history) and @is_cited_by(accuser, citation, clue)
    }
  }

  claim succeeds == @can_cite(accuser, citation)
  claim if fails Refusal(refusal) { refusal == objection_to_citing(citation) }
  claim if succeeds {
    every candidate: History {
      if candidate.moves == @history.moves {
        (every clue in result { clue.holds_in(candidate) })
          == @agrees_on_citation(candidate, accuser, citation)
      }
    }
  }

  match citation {
    :play(card) => [@play_clue(card)]
    :whole_trick(index) => {
      trick = @tricks.get(index) else fail Refusal.trick_not_finished
      trick.plays.map(play => @play_clue(play.card))
    }
    :held(card) => [evidence.holding_clue(@history, accuser, card) else fail Refusal.never_held]
  }
}

fn Deal.play_clue(self, card: Card) -> Clue {
  evidence.play_clue(@history, card) else fail Refusal.not_played
}

fn convicted_in(rulings: [Ruling], trick: Size) -> List<Seat> {
  claim every seat: Seat { result.has(seat) == is_convicted(rulings, trick, seat) }

  rulings.filter(ruling => ruling.trick == trick and ruling.is_guilty).map(ruling => ruling.accused)
}

fn Deal.has_accused(self, accuser: Seat, accused: Seat, trick: Size) -> Bool {
  @rulings.any(
    ruling => (ruling.accuser, ruling.accused, ruling.trick) == (accuser, accused, trick)
  )
}
