// Explains a verdict. It's given only the case, what the search made of it and the facts that
// everyone knows, so it can't let slip a hidden card that wasn't cited.
import ./cards { Card, suit_of }
import ./command { Name }
import ./evidence { Case, Clue }
import ./history { History, Seat, seat_count }
import ./search { Finding }

// `listed` has the facts that a conviction's text gives.
pub data Explanation { text: Text, listed: List<Clue> = [] }

pub fn of(case: Case, finding: Finding, known: [Clue], names: [Name]) -> Explanation {
  proved require finding is :alibi(_) or case.rules_out_honesty()

  // The facts that a conviction lists were all cited, and are enough by themselves.
  claim before list_plays(listed, _) { is_enough(listed, case) }
  claim before list_holdings(listed, _) {
    last list_plays(plays_of, _) returned _ and listed == plays_of
  }

  claim before conclusion(listed, _) {
    last list_plays(plays_of, _) returned _ and listed == plays_of
  }

  // What's kept for later stories is just what was listed.
  claim if finding is :alibi(_) {
    result.listed.is_empty()
  } else {
    last list_plays(told, _) returned _ and result.listed == told.clues
  }

  // An acquittal's story fits the case and what's known, and it's told whenever there is one.
  claim before tell_alibi(told_of, told, _) { told_of == case and is_story(told, case, known) }
  claim every story: History {
    if finding is :alibi(_) and is_story(story, case, known) { tell_alibi called }
  }

  if finding is :alibi(_) {
    // The facts that weren't cited may prove the fib, and then there's no story to tell.
    :alibi(story) = search.find(Case { ..case, clues: case.clues + known })
      else return Explanation {
        text: "NOT PROVED. Going only by what was cited, it could have been honest.",
      }

    heading = "NOT PROVED. Going only by what was cited, it could have gone like this:"
    return Explanation { text: with_heading(heading, tell_alibi(case, story, names)) }
  }

  core = without_spare_clues(case)
  heading = "GUILTY. No honest history fits the evidence, of which this much is enough:"
  lines = list_plays(core, names) + list_holdings(core, names) + [conclusion(core, names)]
  Explanation { text: with_heading(heading, lines), listed: core.clues }
}

spec fn is_story(story: History, case: Case, known: [Clue]) -> Bool {
  case.is_alibi(story) and every clue in known { clue.holds_in(story) }
}

spec fn is_enough(core: Case, case: Case) -> Bool {
  (core.moves, core.accused, core.time, core.led) == (case.moves, case.accused, case.time, case.led)
    and (every clue in core.clues { case.clues.has(clue) })
    and core.rules_out_honesty()
}

fn with_heading(heading: Str, lines: [Text]) -> Text { "{heading}\n  {lines.join("\n  ")}" }

// Drops each clue that the conviction can do without. Cards of the led suit make the shortest
// proofs, and are usually enough, so they're tried alone first and are the last to be dropped.
fn without_spare_clues(case: Case) -> Case {
  claim if case.rules_out_honesty() { is_enough(result, case) }

  var core = Case { ..case, clues: case.clues.filter(clue => suit_of(clue.card) == case.led) }
  if search.find(core) is :alibi(_) { core = copy case }
  for clue in core.clues.sorted_by(clue => suit_of(clue.card) == case.led) {
    smaller = Case { ..core, clues: core.clues.filter(other => other != clue) }
    if search.find(smaller) is not :alibi(_) { core = smaller }
  }

  core
}

fn conclusion(core: Case, names: [Name]) -> Text {
  accused = names[core.accused]
  match search.find(core) {
    :alibi(_) => panic("the clues that were kept still convict")
    :too_few_other_cards(needed, spare) => {
      unknown = needed.with_noun("card", "cards")
      "That leaves {unknown} of {accused}'s hand to account for, and the rest of the deck has {spare} outside {core.led.name}."
    }
    :cited_card_was_held => {
      suspects = cited_in_led_suit(core).map(cards.name).join(" or ")
      was_in_a_pass = core.moves.any(move => move.to == :hand(core.accused))
      reason = if was_in_a_pass {
        "Whatever else went face down"
      } else {
        "With no pass to hide behind"
      }

      "{reason}, {accused} must have held {suspects} in trick {trick_at(core, core.time)}."
    }
  }
}

// One line for each trick that has a cited play.
fn list_plays(case: Case, names: [Name]) -> List<Text> {
  plays = case.clues.filter_map(clue => {
    if clue.fact is :played_at(time) { (time, clue.card) } else { none }
  })

  plays.sorted().chunks_by(((time, _)) => trick_at(case, time)).map(trick => {
    told = trick.map(((time, card)) => "{names[case.moves[time].from]} played {cards.name(card)}")
    "In trick {trick_at(case, trick[0].0)}, {told.join(", ")}."
  })
}

fn list_holdings(case: Case, names: [Name]) -> List<Text> {
  case.clues.filter_map(clue => {
    :held_by(seat, times) = clue.fact else return none
    tell_holding(case, seat, clue.card, times, names)
  })
}

// How a card came into a hand and left it, given the times at which it was there.
fn tell_holding(case: Case, seat: Seat, card: Card, times: [Bool], names: [Name]) -> Text {
  var events = List<Text>()
  if times[0] { events.push("was dealt {cards.name(card)}") }
  for time, move in case.moves {
    if times[time] == times[time + 1] { continue }
    it_or_name = if events.is_empty() { cards.name(card) } else { "it" }
    event = match move.to {
      :played => "played it"
      :hand(to) if to == seat => "got {it_or_name} from {names[move.from]}"
      :hand(to) => "passed it to {names[to]}"
    }

    events.push("{event} in trick {trick_at(case, time)}")
  }

  if times[case.moves.size] { events.push("still holds it") }
  "{names[seat]} {events.join(", and ")}."
}

// The hand that the accused might have had, and how each telltale card might have missed it.
fn tell_alibi(case: Case, story: History, names: [Name]) -> List<Text> {
  hand = cards.names(story.hand(case.time, case.accused))
  var lines: List<Text> = [
    "In trick {trick_at(case, case.time)}, {names[case.accused]} held {hand}, with no {case.led.name}.",
  ]
  for card in cited_in_led_suit(case) {
    times = story.layouts.map(layout => layout[card] == :hand(case.accused))
    if times.has(true) {
      lines.push(tell_holding(case, case.accused, card, times, names))
    }
  }

  lines
}

fn cited_in_led_suit(case: Case) -> List<Card> {
  cards.deck.filter(card => suit_of(card) == case.led and case.clues.any(clue => clue.card == card))
}

// The number, from 1, of the trick that was being played at this time.
fn trick_at(case: Case, time: Size) -> Int {
  case.moves[..time].count(move => move.to == :played) / seat_count + 1
}
