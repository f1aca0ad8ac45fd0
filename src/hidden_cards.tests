// Before each step of a drawn game, this makes a twin of the game in which the cards that one
// player can't see are elsewhere. That player has to be told just the same in both.
import clock { FakeRandom }
import random
import ./cards { Card }
import ./deal { truth_of, twin_of }
import ./game { Game, bots_in, deal_of, mail_for, people_in, with_deal }
import ./history { Move, Seat, seats }
import ./refusal { Refusal }
import ./tests/helpers/draws { Step, any_step, take_step }
import ./tests/helpers/sample_deals { players }

// Both games get the same luck, for their bots and their next shuffle.
fn try_step(edit game: Game, step: Step, luck: u64) -> Refusal? {
  with Random = FakeRandom { seed: luck } {
    take_step(edit game, step) catch Refusal(refusal) { return refusal }
  }

  none
}

// The fibs that got away are meant to be told, once every card has been played.
fn heard_by(game: Game, viewer: Seat) -> Text {
  mail_for(game, viewer)
    .lines()
    .filter(line => not line.starts_with("Now it can be told"))
    .join("\n")
}

fn ends_deal(before: Game, after: Game) -> Bool { deal_of(before).trumps != deal_of(after).trumps }

// The seats whose cards the viewer may hear of in a step. A bot that accuses cites every card that
// it has held.
fn witnesses_for(viewer: Seat, before: Game, after: Game) -> List<Seat> {
  if ends_deal(before, after) { return bots_in(before) + [viewer] }
  accusers = deal_of(after).rulings[deal_of(before).rulings.size..].map(ruling => ruling.accuser)
  bots_in(before).filter(bot => accusers.has(bot)) + [viewer]
}

// The cards that the witnesses saw move in a step.
fn seen_moving(before: Game, after: Game, witnesses: [Seat]) -> List<Card> {
  if ends_deal(before, after) { return [] }
  truth = truth_of(deal_of(after))
  var seen = List<Card>()
  for time in truth_of(deal_of(before)).now()..truth.now() {
    move = truth.moves[time]
    if move.to == :played or witnesses.any(seat => move.from == seat or move.to == :hand(seat)) {
      seen.push(truth.moved_cards[time])
    }
  }

  seen
}

fn cited_as_held(step: Step, viewer: Seat) -> List<Card> {
  :act(seat, :accuse(_, _, citations)) = step else return []
  if seat == viewer { return [] }
  citations.filter_map(citation => if citation is :held(card) { card } else { none })
}

// Who moved and who accused, without the cards or the verdicts.
fn deeds(game: Game) -> (List<Move>, List<(Seat, Seat, Size)>) {
  deal = deal_of(game)
  (truth_of(deal).moves, deal.rulings.map(ruling => (ruling.accuser, ruling.accused, ruling.trick)))
}

// In the twin, a pass between two others may be of any card.
fn step_in(twin: Game, step: Step, seen: [Card], edit rng: random.Rng) -> Step {
  :act(seat, :pass(card, to)) = step else return step
  if seen.has(card) { return step }
  :act(seat, :pass(rng.choice(deal_of(twin).hand(seat)) else panic("an empty hand"), to))
}

// A step that has been tried in the real game.
data Trial { before: Game, step: Step, luck: u64, after: Game, refusal: Refusal? }

fn check_against_twin(trial: Trial, viewer: Seat, edit rng: random.Rng) {
  Trial { before, step, luck, after, refusal } = trial
  witnesses = witnesses_for(viewer, before, after)
  seen = seen_moving(before, after, witnesses)
  kept = seen + cited_as_held(step, viewer)
  twin = with_deal(before, twin_of(deal_of(before), witnesses, kept, edit rng))
  has_moved = deeds(after) != deeds(before)
  twin_step = if has_moved { step_in(twin, step, seen, edit rng) } else { step }
  var twin_after = copy twin
  expect try_step(edit twin_after, twin_step, luck) == refusal

  // The server chooses a seat's move from that seat's hand, so it may fairly choose another.
  is_servers_choice = step is not :act(_, _) or people_in(before).size < 4
  is_same_choice =
    deeds(twin_after) == deeds(after) and seen_moving(twin, twin_after, witnesses) == seen
  if is_same_choice or not is_servers_choice {
    expect heard_by(twin_after, viewer) == heard_by(after, viewer)
  }
}

test "nothing that a player is told depends on a card that they can't see" (seed: u32) {
  var rng = random.new(seed)
  var game = with Random = FakeRandom { seed: rng.next() } {
    Game(players[..min(rng.between(1, 5), 4)])
  }

  while deal_of(game).trumps == :spades {
    for seat in seats { _ = game.take_mail(seat) }
    step = any_step(game, 0, edit rng)
    luck = rng.next()
    var after = game
    refusal = try_step(edit after, step, luck)
    trial = Trial { before: game, step, luck, after, refusal }
    for viewer in people_in(after) {
      // Only the player who typed a command hears its refusal.
      if refusal is none or (step is :act(seat, _) and seat == viewer) {
        check_against_twin(trial, viewer, edit rng)
      }
    }

    game = after
  }
}
