// Nobody is told of a card that they may not see.
import clock { FakeRandom }
import random
import server/scenarios { close }
import /src/cards { Card }
import /src/deal { truth_of, twin_of }
import /src/game { Game, bots_in, deal_of, game_from, mail_for, people_in, with_deal }
import /src/history { Move, Seat, seats }
import /src/main { with_server }
import /src/refusal { Refusal }
import ./helpers/draws { Step, any_step, take_step }
import ./helpers/sample_deals { card, players, usual_layout }
import ./helpers/sample_games { after_fib, play_out_tricks, run, usual_game }
import ./helpers/scenes { receive, send }
import ./helpers/transcripts { cards_in }

test "only the two players in a pass see its cards" {
  var game = usual_game()
  expect run(edit game, ["ann pass AH ed"]) fails :unknown_player
  mail = run(edit game, ["ann pass AH cy"])
  expect mail[0] == "ann passes AH face down to cy.\nWaiting for cy.\n"
  expect mail[1] == "ann passes a card face down to cy.\nWaiting for cy.\n"
  expect mail[2].contains("> Your turn to hand ann a card with pass CARD (")

  expect run(edit game, ["cy pass JC"])[3]
    == "cy passes a card face down to ann.\nWaiting for ann.\n"
  expect run(edit game, ["cy look"])[2].contains("trick 1, ann passed AH to cy, and got JC back.")
  expect run(edit game, ["di look"])[3]
    .contains("trick 1, ann passed a card to cy, and got one back.")
}

test "the table hears the same from a real fib as from an honest play with the same evidence" {
  // In this deal bob has no hearts until cy passes him 9H.
  var layout = usual_layout()
  layout.swap(card("9H"), card("QC"))
  var honest = game_from(layout)
  _ = run(edit honest, [
    "ann AH", "bob 9S", "cy JC", "di 7H", "bob pass 8C cy", "cy pass 9H", "bob 9H",
  ])
  var fibbed = after_fib()
  _ = run(edit fibbed, ["bob pass 8C cy", "cy pass QC", "bob 9H"])

  for line in ["di accuse bob 1 played 1 9H held 8H 10H JH", "ann accuse bob 1 held QH KH"] {
    heard = run(edit fibbed, [line])
    expect heard[0].contains("NOT PROVED") and heard[0] == run(edit honest, [line])[0]
  }
}

test "the fibs that got away are told when the deal is over, and not before" {
  var game = after_fib()
  play_out_tricks(edit game)
  is_caught = each(true, false)
  if is_caught { _ = run(edit game, ["di accuse bob 1 played 9H"]) }
  expect not run(edit game, ["ann ready", "bob ready", "cy ready", "ann look"])[0]
    .contains("got away")

  heard = run(edit game, ["di ready"])[0]
  expect heard.contains("bob got away with a fib in trick 1.") == not is_caught
  expect not heard.contains("cy got away with a fib in trick 1.")

  // No card is named even then.
  expect cards_in(heard.cut_text("== Deal 2").0).is_empty()
}

test "nobody is shown a card that they haven't held, until it's played" (seed: u32) {
  var rng = random.new(seed), game = Game(players)
  var public = List<Card>()
  while deal_of(game).turn() is some(seat) {
    chosen = rng.choice(deal_of(game).hand(seat)) else panic("an empty hand")
    if deal_of(game).open_pass() is not none {
      game.act(seat, :pass(chosen, none))
    } else if not deal_of(game).has_used_pass(seat) and rng.chance(0.3) {
      game.act(seat, :pass(chosen, players[(seat + rng.between(1, 3)) % 4]))
    } else {
      game.act(seat, :play(chosen))
      public.push(chosen)
    }

    for viewer in seats {
      game.act(viewer, :look)
      known = public + deal_of(game).ever_held(viewer)
      for shown in cards_in(game.take_mail(viewer)) { expect known.has(shown) }
    }
  }
}

test "each connection is sent just its own hand, though the seats changed before the game"
    with scenarios {
  with_server(() => {
    _ = send("ed", "join ed\n")
    _ = send("ann", "join ann\n")
    _ = send("flo", "join flo attic\n")
    close("ed")
    replies = [""] + players[1..].map(name => send(name, "join {name}\n"))
    heard = List.filled_by(4, seat => replies[seat] + send(players[seat], "look\n"))
    hands = heard.map(text => Set.of(cards_in(text)))
    expect hands.all(hand => hand.size == 8)
    expect hands.flat_map(hand => hand.keys()).sorted() == cards.deck
    expect heard[0].contains("> Your turn to lead") and receive("flo") == ""
  })
}

// Before each step of a drawn game, the last test makes a twin of the game in which the cards that
// one player can't see are elsewhere. That player has to be told just the same in both.

// Both games get the same luck, for their bots and their next shuffle.
fn try_step(edit game: Game, step: Step, luck: u64) -> Refusal? {
  with Random = FakeRandom { seed: luck } {
    take_step(edit game, step) catch Refusal(refusal) { return refusal }
  }

  none
}

// The fibs that got away are meant to be told, once every card has been played.
fn heard_by(game: Game, viewer: Seat) -> Text {
  mail_for(game, viewer)
    .lines()
    .filter(line => not line.starts_with("Now it can be told"))
    .join("\n")
}

fn ends_deal(before: Game, after: Game) -> Bool { deal_of(before).trumps != deal_of(after).trumps }

// The seats whose cards the viewer may hear of in a step. A bot that accuses cites every card that
// it has held.
fn witnesses_for(viewer: Seat, before: Game, after: Game) -> List<Seat> {
  if ends_deal(before, after) { return bots_in(before) + [viewer] }
  accusers = deal_of(after).rulings[deal_of(before).rulings.size..].map(ruling => ruling.accuser)
  bots_in(before).filter(bot => accusers.has(bot)) + [viewer]
}

// The cards that the witnesses saw move in a step.
fn seen_moving(before: Game, after: Game, witnesses: [Seat]) -> List<Card> {
  if ends_deal(before, after) { return [] }
  truth = truth_of(deal_of(after))
  var seen = List<Card>()
  for time in truth_of(deal_of(before)).now()..truth.now() {
    move = truth.moves[time]
    if move.to == :played or witnesses.any(seat => move.from == seat or move.to == :hand(seat)) {
      seen.push(truth.moved_cards[time])
    }
  }

  seen
}

fn cited_as_held(step: Step, viewer: Seat) -> List<Card> {
  :act(seat, :accuse(_, _, citations)) = step else return []
  if seat == viewer { return [] }
  citations.filter_map(citation => if citation is :held(card) { card } else { none })
}

// Who moved and who accused, without the cards or the verdicts.
fn deeds(game: Game) -> (List<Move>, List<(Seat, Seat, Size)>) {
  deal = deal_of(game)
  (truth_of(deal).moves, deal.rulings.map(ruling => (ruling.accuser, ruling.accused, ruling.trick)))
}

// In the twin, a pass between two others may be of any card.
fn step_in(twin: Game, step: Step, seen: [Card], edit rng: random.Rng) -> Step {
  :act(seat, :pass(card, to)) = step else return step
  if seen.has(card) { return step }
  :act(seat, :pass(rng.choice(deal_of(twin).hand(seat)) else panic("an empty hand"), to))
}

// A step that has been tried in the real game.
data Trial { before: Game, step: Step, luck: u64, after: Game, refusal: Refusal? }

fn check_against_twin(trial: Trial, viewer: Seat, edit rng: random.Rng) {
  Trial { before, step, luck, after, refusal } = trial
  witnesses = witnesses_for(viewer, before, after)
  seen = seen_moving(before, after, witnesses)
  kept = seen + cited_as_held(step, viewer)
  twin = with_deal(before, twin_of(deal_of(before), witnesses, kept, edit rng))
  has_moved = deeds(after) != deeds(before)
  twin_step = if has_moved { step_in(twin, step, seen, edit rng) } else { step }
  var twin_after = copy twin
  expect try_step(edit twin_after, twin_step, luck) == refusal

  // The server chooses a seat's move from that seat's hand, so it may fairly choose another.
  is_servers_choice = step is not :act(_, _) or people_in(before).size < 4
  is_same_choice =
    deeds(twin_after) == deeds(after) and seen_moving(twin, twin_after, witnesses) == seen
  if is_same_choice or not is_servers_choice {
    expect heard_by(twin_after, viewer) == heard_by(after, viewer)
  }
}

test "nothing that a player is told depends on a card that they can't see" (seed: u32) {
  var rng = random.new(seed)
  var game = with Random = FakeRandom { seed: rng.next() } {
    Game(players[..min(rng.between(1, 5), 4)])
  }

  while deal_of(game).trumps == :spades {
    for seat in seats { _ = game.take_mail(seat) }
    step = any_step(game, 0, edit rng)
    luck = rng.next()
    var after = game
    refusal = try_step(edit after, step, luck)
    trial = Trial { before: game, step, luck, after, refusal }
    for viewer in people_in(after) {
      // Only the player who typed a command hears its refusal.
      if refusal is none or (step is :act(seat, _) and seat == viewer) {
        check_against_twin(trial, viewer, edit rng)
      }
    }

    game = after
  }
}
