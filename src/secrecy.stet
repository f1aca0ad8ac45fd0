// Proves that what a player is shown of a deal, and how their commands are refused, doesn't depend
// on any card that they can't see. Each proof takes two deals that look alike to the player.
part of deal

// Whether the viewer has seen the same of both deals: all that's done in the open, and their own
// hand at each time. The other hands, and what went face down between them, may differ in any way.
pub spec fn Deal.looks_like(self, other: Deal, viewer: Seat) -> Bool {
  (@trumps, @leader) == (other.trumps, other.leader)
    and @tricks == other.tricks
    and @open_trick == other.open_trick
    and @passes == other.passes
    and @rulings == other.rulings
    and @history.moves == other.history.moves
    and every time, layout in @history.layouts {
      every card in 0..deck_size {
        (layout[card] == :hand(viewer)) == (other.history.layouts[time][card] == :hand(viewer))
          and (layout[card] == :played) == (other.history.layouts[time][card] == :played)
      }
    }
}

pub proof fn a_hand_hides_the_others(deal: Deal, twin: Deal, viewer: Seat) {
  require deal.looks_like(twin, viewer)
  claim deal.hand(viewer) == twin.hand(viewer)
  claim deal.ever_held(viewer) == twin.ever_held(viewer)

  hands_agree_on(deal, twin, viewer, cards.deck)
}

proof fn hands_agree_on(deal: Deal, twin: Deal, viewer: Seat, some_cards: [Card]) {
  require deal.looks_like(twin, viewer)
  claim some_cards.filter(card => deal.history.holds(deal.history.now(), viewer, card))
    == some_cards.filter(card => twin.history.holds(twin.history.now(), viewer, card))
  claim some_cards.filter(card => deal.has_held(viewer, card))
    == some_cards.filter(card => twin.has_held(viewer, card))

  if some_cards.last() is some(card) {
    hands_agree_on(deal, twin, viewer, some_cards[..some_cards.size - 1])
    prove deal.has_held(viewer, card) == twin.has_held(viewer, card)
  }
}

pub proof fn a_pass_is_hidden_from_the_others(deal: Deal, twin: Deal, viewer: Seat, time: Size) {
  require deal.looks_like(twin, viewer)
  claim deal.passed_card(time, viewer) == twin.passed_card(time, viewer)
}

// An acquittal's story goes by these plays. It also goes by the accuser's case and by the facts
// that earlier convictions listed, which this proof doesn't cover.
pub proof fn the_plays_keep_secrets(deal: Deal, twin: Deal, viewer: Seat) {
  require deal.looks_like(twin, viewer)
  claim deal.plays_so_far() == twin.plays_so_far()

  plays_agree_on(deal, twin, viewer, cards.deck)
}

proof fn plays_agree_on(deal: Deal, twin: Deal, viewer: Seat, some_cards: [Card]) {
  require deal.looks_like(twin, viewer)
  claim some_cards.filter_map(card => evidence.play_clue(deal.history, card))
    == some_cards.filter_map(card => evidence.play_clue(twin.history, card))

  if some_cards.last() is some(card) {
    plays_agree_on(deal, twin, viewer, some_cards[..some_cards.size - 1])
    prove evidence.play_clue(deal.history, card) == evidence.play_clue(twin.history, card)
  }
}

// `Deal.accuse` claims that this objection is the reason that it gives.
pub proof fn a_refused_accusation_keeps_secrets(deal: Deal, twin: Deal, accusation: Accusation) {
  require deal.looks_like(twin, accusation.accuser)
  claim deal.objection_to(accusation) == twin.objection_to(accusation)

  prove every citation in accusation.citations {
    deal.can_cite(accusation.accuser, citation) == twin.can_cite(accusation.accuser, citation)
  }
}

pub type Attempt = play(Card) | pass(Card, Seat) | pass_back(Card)

fn refusal_of(edit deal: Deal, seat: Seat, attempt: Attempt) -> Refusal? {
  {
    match attempt {
      :play(card) => deal.play(seat, card)
      :pass(card, to) => deal.pass(seat, card, to)
      :pass_back(card) => deal.pass_back(seat, card)
    }
  } catch Refusal(refusal) {
    return refusal
  }

  none
}

// This is a proof too, and nothing calls it. It's an ordinary function because a move edits its
// deal, which a proof function can't do. Its claim is that it always returns true.
pub fn a_refused_move_keeps_secrets(
  edit deal: Deal,
  edit twin: Deal,
  seat: Seat,
  attempt: Attempt,
) -> Bool fails nothing {
  proved require deal.looks_like(twin, seat)
  claim result

  refusal_of(edit deal, seat, attempt) == refusal_of(edit twin, seat, attempt)
}
