// Reads verdicts back as a player would, and checks each sentence against what really happened.
import random
import ./accusation { Accusation }
import ./cards { Card }
import ./deal { Deal, any_deal, truth_of }
import ./history { Seat }
import ./refusal { Refusal }
import ./tests/helpers/draws { any_citations }
import ./tests/helpers/sample_deals { players }
import ./tests/helpers/transcripts { cards_in }
import ./trick { Play }

fn all_plays(deal: Deal) -> List<Play> {
  deal.tricks.flat_map(trick => trick.plays) + deal.open_trick
}

// The number of the trick that a move was made in.
fn trick_of(deal: Deal, time: Size) -> Int {
  deal.tricks.count(trick => trick.plays[3].time < time) + 1
}

// What a seat would say of its time with one card.
fn sentence_about(deal: Deal, story: History, seat: Seat, card: Card) -> Text {
  var events = List<Text>()
  if story.holds(0, seat, card) { events.push("was dealt {cards.name(card)}") }
  for time, move in story.moves {
    if story.moved_cards[time] != card { continue }
    trick = trick_of(deal, time)
    if move.to == :hand(seat) {
      it_or_name = if events.is_empty() { cards.name(card) } else { "it" }
      events.push("got {it_or_name} from {players[move.from]} in trick {trick}")
    } else if move.from == seat and move.to is :hand(to) {
      events.push("passed it to {players[to]} in trick {trick}")
    } else if move.from == seat {
      events.push("played it in trick {trick}")
    }
  }

  if story.holds(story.now(), seat, card) { events.push("still holds it") }
  "{players[seat]} {events.join(", and ")}."
}

// The plays that were cited, counting the lead and the accused play.
fn cited_plays(deal: Deal, accusation: Accusation) -> List<Card> {
  trick = deal.tricks[accusation.trick]
  var cited: List<Card> = [trick.plays[0].card, trick.play_by(accusation.accused).card]
  for citation in accusation.citations {
    match citation {
      :play(card) => cited.push(card)
      :whole_trick(index) => cited.extend(deal.tricks[index].plays.map(play => play.card))
      :held(_) => {}
    }
  }

  cited
}

// Returns the facts that one line of a conviction states, which have to be true and cited.
fn read_facts(deal: Deal, accusation: Accusation, line: Str) -> List<Clue> {
  truth = truth_of(deal)
  named = cards_in(line)
  if not line.starts_with("In trick") {
    expect named.size == 1 and accusation.citations.has(:held(named[0]))
    expect line == sentence_about(deal, truth, accusation.accuser, named[0])
    return [evidence.holding_clue(truth, accusation.accuser, named[0]) else panic("never held")]
  }

  plays = all_plays(deal).filter(play => named.has(play.card))
  told = plays.map(play => "{players[play.seat]} played {cards.name(play.card)}").join(", ")
  expect plays.all(play => line == "In trick {trick_of(deal, play.time)}, {told}.")
  expect plays.size == named.size and named.all(card => cited_plays(deal, accusation).has(card))
  plays.map(play => Clue { card: play.card, fact: :played_at(play.time) })
}

fn check_conviction(deal: Deal, accusation: Accusation, case: Case, lines: [Str]) {
  var facts = List<Clue>()
  for line in lines[..lines.size - 1] { facts.append(read_facts(deal, accusation, line)) }
  expect search.find(Case { ..case, clues: facts }) is not :alibi(_)

  last_line = lines[lines.size - 1]
  listed = facts.map(fact => fact.card)
  hand = truth_of(deal).hand(case.time, case.accused)
  if last_line.starts_with("That leaves") {
    [needed, spare] = last_line.words().filter_map(word => word.to_int()) else panic("no counts")
    expect spare == cards.deck.count(card => not listed.has(card) and suit_of(card) != case.led)
    expect spare < needed

    // The count supposes that the accused was honest about the cards that are listed.
    if not hand.any(card => listed.has(card) and suit_of(card) == case.led) {
      expect needed <= hand.count(card => not listed.has(card))
    }

    return
  }

  suspects = cards_in(last_line)
  expect suspects == cards.deck.filter(card => listed.has(card) and suit_of(card) == case.led)
  expect hand.any(card => suspects.has(card))
  was_in_a_pass = deal.passes.any(
    pass => pass.to == case.accused or (pass.from == case.accused and deal.open_pass() != pass)
  )
  reason = if was_in_a_pass {
    "Whatever else went face down"
  } else {
    "With no pass to hide behind"
  }

  held = suspects.map(cards.name).join(" or ")
  expect last_line
    == "{reason}, {players[case.accused]} must have held {held} in trick {accusation.trick + 1}."
}

// The case as it would be if every play had been cited too. This goes by the tricks, where the
// server goes by the history.
fn with_every_play(deal: Deal, case: Case) -> Case {
  plays = cards.deck.filter_map(card => {
    play = try all_plays(deal).first_where(play => play.card == card)
    Clue { card, fact: :played_at(play.time) }
  })

  Case { ..case, clues: case.clues + plays }
}

fn check_acquittal(deal: Deal, accusation: Accusation, case: Case, lines: [Str]) {
  :alibi(story) = search.find(with_every_play(deal, case)) else {
    expect lines.join("\n")
      == "NOT PROVED. Going only by what was cited, it could have been honest."
    expect truth_of(deal).holds_suit(case.time, case.accused, case.led)
    return
  }

  expect lines[0] == "NOT PROVED. Going only by what was cited, it could have gone like this:"
  check_story(deal, accusation, case, story, lines[1..])
  check_hand_against_table(deal, case, cards_in(lines[1]))
}

// What anyone at the table could hold against a hand, without a search.
fn check_hand_against_table(deal: Deal, case: Case, hand: [Card]) {
  for play in all_plays(deal) {
    if play.time < case.time {
      expect not hand.has(play.card)
      continue
    }

    was_in_a_pass = deal.passes.any(pass => {
      case.time < pass.time < play.time and (pass.from == case.accused or pass.to == case.accused)
    })

    expect was_in_a_pass or hand.has(play.card) == (play.seat == case.accused)
  }
}

fn check_story(deal: Deal, accusation: Accusation, case: Case, story: History, lines: [Str]) {
  truth = truth_of(deal)
  expect story.moves == truth.moves
  expect all_plays(deal).all(play => story.moved_cards[play.time] == play.card)
  for citation in accusation.citations {
    :held(card) = citation else continue
    for time in 0..=truth.now() {
      expect story.holds(time, accusation.accuser, card)
        == truth.holds(time, accusation.accuser, card)
    }
  }

  hand = story.hand(case.time, case.accused)
  expect hand.size == 8 - accusation.trick and hand.all(card => suit_of(card) != case.led)
  expect hand.has(deal.tricks[accusation.trick].play_by(case.accused).card)
  expect lines[0]
    == "In trick {accusation.trick + 1}, {players[case.accused]} held {cards.names(hand)}, with no {case.led.name}."

  // Each cited card of the suit that the accused ever had is explained.
  telltales = cards.deck.filter(card => {
    suit_of(card) == case.led
      and (cited_plays(deal, accusation).has(card) or accusation.citations.has(:held(card)))
      and story.layouts.any(layout => layout[card] == :hand(case.accused))
  })

  expect lines[1..].join("\n")
    == telltales.map(card => sentence_about(deal, story, case.accused, card)).join("\n")
}

fn check_verdict(deal: Deal, accusation: Accusation, case: Case) {
  if search.find(case) is :alibi(_) {
    text = of_acquittal(case, deal.plays_so_far(), players)
    check_acquittal(deal, accusation, case, text.lines().map(line => line.trim()))
  } else {
    text = of_conviction(case, players).text
    expect text.starts_with("GUILTY.")
    check_conviction(deal, accusation, case, text.lines()[1..].map(line => line.trim()))
  }
}

test "a verdict says only what's true and was cited, and a conviction says enough" (seed: u32) {
  var rng = random.new(seed)
  deal = any_deal(edit rng)
  for trick in 0..deal.tricks.size {
    accused = rng.below(4)
    accuser = (accused + rng.between(1, 3)) % 4
    accusation = Accusation {
      accuser,
      accused,
      trick,
      citations: any_citations(deal, accuser, edit rng),
    }

    check_verdict(deal, accusation, deal.case_for(accusation) catch Refusal(_) { continue })
  }
}
