// Words an accusation and its verdict, for the whole table. The parts are in the order they're
// told.
import ./accusation { Accusation, Ruling }
import ./cards { Card, suit_of }
import ./command { Name }
import ./commentary
import ./deal { Deal }
import ./evidence { Case }
import ./history { History, Seat, seat_count }
import ./search

pub fn charge(deal: Deal, names: [Name], accusation: Accusation) -> Text {
  Accusation { accuser, accused, trick, .. } = accusation
  card = cards.name(deal.tricks[trick].play_by(accused).card)
  suit = deal.tricks[trick].led_suit().name
  "\n!! {names[accuser]} accuses {names[accused]} of playing {card} in trick {trick + 1} while holding {suit}."
}

pub fn conviction(core: Case, names: [Name]) -> Text {
  // Every line goes by the same facts.
  claim before list_plays(case, _) { case == core }
  claim before list_holdings(case, _) { case == core }
  claim before conclusion(case, _) { case == core }
  claim list_plays called

  heading = "GUILTY. No honest history fits the evidence, of which this much is enough:"
  lines = list_plays(core, names) + list_holdings(core, names) + [conclusion(core, names)]
  with_heading(heading, lines)
}

// Gives the hand that the accused might have had, and how each telltale card might have missed it.
pub fn acquittal(case: Case, story: History, names: [Name]) -> Text {
  hand = cards.names(story.hand(case.time, case.accused))
  var lines: List<Text> = [
    "In trick {trick_at(case, case.time)}, {names[case.accused]} held {hand}, with no {case.led.name}.",
  ]
  for card in cited_in_led_suit(case) {
    times = story.layouts.map(layout => layout[card] == :hand(case.accused))
    if times.has(true) {
      lines.push(tell_holding(case, case.accused, card, times, names))
    }
  }

  with_heading("NOT PROVED. Going only by what was cited, it could have gone like this:", lines)
}

pub const acquittal_without_story =
  "NOT PROVED. Going only by what was cited, it could have been honest."

pub fn rewind(trick_number: Int, owner: Name, points: Int) -> Text {
  "Trick {trick_number} is rewound, and {owner} gets its {points.with_noun("point", "points")}."
}

pub fn fine(ruling: Ruling, names: [Name], scores: [Int]) -> Text {
  Ruling { accuser, accused, is_guilty, .. } = ruling
  (payer, payee) = if is_guilty { (accused, accuser) } else { (accuser, accused) }
  score_line = commentary.score_line(names, scores)
  "{names[payer]} pays {names[payee]} a fine of {ruling.gain(payee)}. {score_line}\n"
}

fn with_heading(heading: Str, lines: [Text]) -> Text { "{heading}\n  {lines.join("\n  ")}" }

fn conclusion(core: Case, names: [Name]) -> Text {
  accused = names[core.accused]
  match search.find(core) {
    :alibi(_) => panic("the clues that were kept still convict")
    :too_few_other_cards(needed, spare) => {
      unknown = needed.with_noun("card", "cards")
      "That leaves {unknown} of {accused}'s hand to account for, and the rest of the deck has {spare} outside {core.led.name}."
    }
    :cited_card_was_held => {
      suspects = cited_in_led_suit(core).map(cards.name).join(" or ")
      was_in_a_pass = core.moves.any(move => move.to == :hand(core.accused))
      reason = if was_in_a_pass {
        "Whatever else went face down"
      } else {
        "With no pass to hide behind"
      }

      "{reason}, {accused} must have held {suspects} in trick {trick_at(core, core.time)}."
    }
  }
}

// One line for each trick that has a cited play.
fn list_plays(case: Case, names: [Name]) -> List<Text> {
  plays = case.clues.filter_map(clue => {
    if clue.fact is :played_at(time) { (time, clue.card) } else { none }
  })

  plays.sorted().chunks_by(((time, _)) => trick_at(case, time)).map(trick => {
    told = trick.map(((time, card)) => "{names[case.moves[time].from]} played {cards.name(card)}")
    "In trick {trick_at(case, trick[0].0)}, {told.join(", ")}."
  })
}

fn list_holdings(case: Case, names: [Name]) -> List<Text> {
  case.clues.filter_map(clue => {
    :held_by(seat, times) = clue.fact else return none
    tell_holding(case, seat, clue.card, times, names)
  })
}

// How a card came into a hand and left it, given the times at which it was there.
fn tell_holding(case: Case, seat: Seat, card: Card, times: [Bool], names: [Name]) -> Text {
  var events = List<Text>()
  if times[0] { events.push("was dealt {cards.name(card)}") }
  for time, move in case.moves {
    if times[time] == times[time + 1] { continue }
    it_or_name = if events.is_empty() { cards.name(card) } else { "it" }
    event = match move.to {
      :played => "played it"
      :hand(to) if to == seat => "got {it_or_name} from {names[move.from]}"
      :hand(to) => "passed it to {names[to]}"
    }

    events.push("{event} in trick {trick_at(case, time)}")
  }

  if times[case.moves.size] { events.push("still holds it") }
  "{names[seat]} {events.join(", and ")}."
}

fn cited_in_led_suit(case: Case) -> List<Card> {
  cards.deck.filter(card => suit_of(card) == case.led and case.clues.any(clue => clue.card == card))
}

// The number, from 1, of the trick that was being played at this time.
fn trick_at(case: Case, time: Size) -> Int {
  case.moves[..time].count(move => move.to == :played) / seat_count + 1
}
