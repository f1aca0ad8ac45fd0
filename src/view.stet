// Describes a deal as one player sees it.
import ./accusation { Ruling }
import ./cards { Card, suit_of }
import ./command { Name }
import ./deal { Deal, Pass, a_hand_hides_the_others, a_pass_is_hidden_from_the_others }
import ./history { Seat }
import ./trick { Play }

pub fn hand(deal: Deal, viewer: Seat) -> Text {
  held = deal.hand(viewer)
  if held.is_empty() { return "nothing" }
  held.chunks_by(suit_of).map(suit => cards.names(suit)).join(" | ")
}

pub fn prompt(deal: Deal, names: [Name], turn: Seat, viewer: Seat) -> Text {
  if turn != viewer { return "Waiting for {names[turn]}." }
  task = match (deal.open_pass(), deal.open_trick.first()) {
    (some(pass), _) => "hand {names[pass.from]} a card with pass CARD"
    (none, some(lead)) => "follow {suit_of(lead.card).name}, or fib"
    (none, none) => "lead"
  }

  "> Your turn to {task} ({deal.trumps.name} are trumps). You hold {hand(deal, viewer)}"
}

pub fn last_call(awaited: [Seat], names: [Name], viewer: Seat) -> Text {
  if awaited.has(viewer) {
    return "> Last call for accusations. Type look, accuse or ready."
  }

  "Waiting for {awaited.map(seat => names[seat]).join(" and ")}."
}

pub fn deal_so_far(deal: Deal, names: [Name], viewer: Seat) -> List<Text> {
  list_tricks(deal, names)
    + deal.passes.map(pass => describe_pass(deal, pass, names, viewer))
    + deal.rulings.map(ruling => describe_ruling(ruling, names))
    + list_given_up(deal.ever_held(viewer), deal.hand(viewer))
    + ["You hold {hand(deal, viewer)}"]
}

fn list_tricks(deal: Deal, names: [Name]) -> List<Text> {
  var lines = List<Text>()
  for index, trick in deal.tricks {
    rewound = if trick.owner == trick.winner { "" } else { ", rewound from {names[trick.winner]}" }
    outcome = "{trick.points()} to {names[trick.owner]}{rewound}"
    lines.push("Trick {index + 1}: {list_plays(trick.plays, names)} ({outcome})")
  }

  if not deal.open_trick.is_empty() {
    lines.push("Trick {deal.tricks.size + 1}: {list_plays(deal.open_trick, names)}")
  }

  lines
}

fn list_given_up(ever_held: [Card], held: [Card]) -> List<Text> {
  gone = ever_held.filter(card => not held.has(card))
  if gone.is_empty() { [] } else { ["Earlier you held {cards.names(gone)}"] }
}

fn describe_pass(deal: Deal, pass: Pass, names: [Name], viewer: Seat) -> Text {
  given = deal.passed_card(pass.time, viewer).map(cards.name) else "a card"
  returned = deal.passed_card(pass.time + 1, viewer).map(cards.name) else "one"
  outcome = if deal.open_pass() == pass { "" } else { ", and got {returned} back" }
  "Before playing in trick {pass.trick + 1}, {names[pass.from]} passed {given} to {names[pass.to]}{outcome}."
}

fn describe_ruling(ruling: Ruling, names: [Name]) -> Text {
  outcome = if ruling.is_guilty { "proved" } else { "failed to prove" }
  "{names[ruling.accuser]} {outcome} that {names[ruling.accused]} fibbed in trick {ruling.trick + 1}."
}

// A star marks each play that didn't follow suit.
fn list_plays(plays: [Play], names: [Name]) -> Text {
  plays
    .map(play => {
      star = if suit_of(play.card) == suit_of(plays[0].card) { "" } else { "*" }
      "{names[play.seat]} {cards.name(play.card)}{star}"
    })
    .join(", ")
}

// A prompt doesn't depend on a card that the viewer can't see.
pub proof fn a_prompt_keeps_secrets(
  deal: Deal,
  twin: Deal,
  names: [Name],
  turn: Seat,
  viewer: Seat,
) {
  require deal.looks_like(twin, viewer)
  claim prompt(deal, names, turn, viewer) == prompt(twin, names, turn, viewer)

  a_hand_hides_the_others(deal, twin, viewer)
}

// Nor does a look. This is a proof too, and nothing calls it: its claim is that it always returns
// true. As a proof function it isn't proved, since the prover then asks for two identical histories
// instead of following the calls.
pub fn looking_keeps_secrets(deal: Deal, twin: Deal, names: [Name], viewer: Seat) -> Bool {
  proved require deal.looks_like(twin, viewer)
  claim result

  proof a_hand_hides_the_others(deal, twin, viewer)
  prove every time: Size {
    deal.passed_card(time, viewer) == twin.passed_card(time, viewer)
  } by {
    a_pass_is_hidden_from_the_others(deal, twin, viewer, time)
  }

  deal_so_far(deal, names, viewer) == deal_so_far(twin, names, viewer)
}
