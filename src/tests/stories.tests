// The story that's told when an accusation fails, and when there's none to tell.
import random
import /src/accusation { Citation }
import /src/cards { Card, suit_of }
import /src/deal { Deal, truth_of }
import /src/game { Game, awaited_in, deal_of, mail_for }
import /src/history { History, Place, Seat, seats }
import /src/refusal { Refusal }
import ./helpers/draws { any_citations, any_due_action }
import ./helpers/sample_deals { card, cards_named, players }
import ./helpers/sample_games { after_fib, game_without_diamonds_for_bob, play_in_turn, run }
import ./helpers/transcripts { cards_in }

test "an acquittal tells an honest story, which needn't be the true one" {
  var game = after_fib()
  _ = run(edit game, ["bob pass 8C ann", "ann pass 7C", "bob 9H"])
  expect run(edit game, ["di accuse bob 1 played 9H"])[2].contains("""
    NOT PROVED. Going only by what was cited, it could have gone like this:
      In trick 1, bob held 7S 8S 9S 10S JS QS AS 7D, with no hearts.
      bob got 9H from ann in trick 2, and played it in trick 2.
    di pays bob a fine of 2.
    """)
}

// Bob has no diamonds, so he's honest when he trumps the third of these tricks.
const honest_tricks = "AC 7C 10C JC  AH 8H 10H QH  AD 9S 9D QD  9H JH KH 7H  KC 7D 8C 10D  AS 7S 10S QS  KD 8D JS JD  9C KS QC 8S"

fn after_honest_plays(count: Size) -> Game {
  var game = game_without_diamonds_for_bob()
  play_in_turn(edit game, cards_named(honest_tricks)[..count])
  game
}

// Accuses bob of holding diamonds in this trick. Returns the hand in his story, and the story's
// other lines.
fn Game.acquit_bob(
  edit self,
  accuser: Str,
  cited: Str,
  trick: Int = 3,
) -> (List<Card>, List<Text>) {
  heard = run(edit self, ["{accuser} accuse bob {trick} {cited}"])[3]
  lines = heard.lines().map(line => copy line)
  expect lines[2] == "NOT PROVED. Going only by what was cited, it could have gone like this:"
  held = lines[3].strip_prefix("  In trick {trick}, bob held ")?.strip_suffix(", with no diamonds.")
  hand = cards_named(held else panic("no hand"))
  expect hand.size == 9 - trick and hand.all(held_card => suit_of(held_card) != :diamonds)

  fine = lines.find_where(line => line.starts_with("{accuser} pays bob a fine of 2."))
  (hand, copy lines[4..(fine else panic("no fine"))])
}

fn count_among(hand: [Card], named: Str) -> Size { cards_named(named).count(one => hand.has(one)) }

test "a story's hand has no card from an earlier trick" {
  var game = after_honest_plays(12)
  (hand, rest) = game.acquit_bob("ann", "played AC")
  expect hand.has(card("9S")) and count_among(hand, "AC 7C 10C JC  AH 8H 10H QH") == 0
  expect rest.is_empty()
}

test "a story fits an unfinished trick, and what the accuser cited as held" {
  var game = after_honest_plays(14)
  (hand, _) = game.acquit_bob("ann", "held 7S 8S")
  expect count_among(hand, "9S 9H") == 2
  expect count_among(hand, "JH 7S 8S  AC 7C 10C JC  AH 8H 10H QH") == 0
}

test "a story's hand has what the accused played later, and is filled with unplayed cards" {
  var game = after_honest_plays(20)
  (hand, _) = game.acquit_bob("ann", "played AC")
  expect count_among(hand, "9S 9H 8C") == 3
  expect hand.count(held => cards_named(honest_tricks)[20..].has(held)) == 3
}

test "at the last call of a deal with no passes, a story has the real hand" {
  var game = after_honest_plays(32)
  (hand, _) = game.acquit_bob("ann", "played AC")
  expect cards.names(hand) == "9S 10S JS 9H 8C 9C"
}

test "a story explains a cited card of the led suit by a pass" {
  var game = after_honest_plays(12)
  _ = run(edit game, ["bob pass 8C ann", "ann pass 7D"])
  play_in_turn(
    edit game,
    cards_named("9H JH KH 7H  KC 8C 9C 10D  AS 7S 10S QS  KD 8D 7D JD  QC 8S JS KS"),
  )
  (hand, rest) = game.acquit_bob("cy", "played 7D")
  expect count_among(hand, "9S 10S JS 9H 9C") == 5 and count_among(hand, "7S 8S 7H 8C") == 1
  expect rest == ["  bob got 7D from ann in trick 4, and played it in trick 7."]

  // A card that isn't cited gets no line, and the card that went face down counts once it's cited.
  expect game.acquit_bob("di", "played AC").1.is_empty()
  expect cards.names(game.acquit_bob("ann", "held 8C").0) == "9S 10S JS 9H 8C 9C"
}

test "an acquittal shows no hand if the plays that weren't cited prove the fib" {
  var game = game_without_diamonds_for_bob()
  play_in_turn(edit game, cards_named("AC 9S 10C JC  7C"))
  expect run(edit game, ["di accuse bob 1 played JC"])[0].contains("""
    while holding clubs.
    NOT PROVED. Going only by what was cited, it could have been honest.
    di pays bob a fine of 2. Scores: ann 0, bob 8, cy 0, di -2.
    """)
  expect run(edit game, ["ann accuse bob 1 played 7C"])[0].contains("GUILTY")
}

// Bob has fibbed in two tricks, and has just handed 9H to di.
fn after_two_fibs_and_a_pass() -> Game {
  var game = game_without_diamonds_for_bob()
  play_in_turn(edit game, cards_named("AH 7C 10H QH  7H 8C JH KH"))
  _ = run(edit game, ["di pass KC bob", "bob pass 9H"])
  game
}

test "an acquittal shows no hand if an earlier conviction's facts prove the fib" {
  var game = after_two_fibs_and_a_pass()
  expect run(edit game, ["di accuse bob 2 held 9H"])[0]
    .contains("bob must have held 9H in trick 2.")
  expect run(edit game, ["cy accuse bob 1 played 2"])[0].contains("""
    NOT PROVED. Going only by what was cited, it could have been honest.
    cy pays bob a fine of 2. Scores: ann 7, bob -1, cy -2, di 8.
    """)
}

// Bob is honest in trick 1, and is convicted in trick 3 by the 9H that he hands to ann.
fn after_conviction_by_a_held_card(cited: Str) -> Game {
  var game = game_without_diamonds_for_bob()
  play_in_turn(edit game, cards_named("AD 9S 9D QD  7C 10C JC AC  AH 8C 10H QH"))
  expect run(edit game, ["ann pass 7D bob", "bob pass 9H", "ann accuse bob 3 {cited}"])[0]
    .contains("ann got 9H from bob in trick 4, and still holds it.")
  game
}

test "a story fits the held card that an earlier conviction listed" {
  var game = after_conviction_by_a_held_card("held 9H")
  (hand, rest) = game.acquit_bob("cy", "played 1", trick: 1)
  expect count_among(hand, "9S 9H 7C 8C") == 4 and rest.is_empty()
  expect mail_for(game, 3)
    .contains("\ncy pays bob a fine of 2. Scores: ann 16, bob 6, cy -2, di 0.\n")
}

test "a listed card may have moved on since its conviction" {
  var game = after_conviction_by_a_held_card("held 9H")
  play_in_turn(edit game, cards_named(each("9H", "7H")))
  expect game.acquit_bob("cy", "played 1", trick: 1).0.has(card("9H"))
}

test "a held card that was cited and not listed has no bearing on a later story" {
  var plain = after_conviction_by_a_held_card("held 9H")
  var wordy = after_conviction_by_a_held_card("held 9H 7S 8S")
  _ = plain.acquit_bob("cy", "played 1", trick: 1)
  _ = wordy.acquit_bob("cy", "played 1", trick: 1)
  expect mail_for(wordy, 3) == mail_for(plain, 3)

  // Nor has one that was cited in an accusation that failed.
  var after_acquittal = after_honest_plays(12), without = after_honest_plays(12)
  _ = after_acquittal.acquit_bob("ann", "held 7S 8S")
  expect after_acquittal.acquit_bob("cy", "played AC") == without.acquit_bob("cy", "played AC")
}

// The last test plays drawn deals that are full of accusations, and holds each story against all
// that the deal's earlier convictions said. It goes by what the table heard, and uses no search.

// The table has been told whether the seat had the card, at each time up to a conviction.
data Holding { card: Card, seat: Seat, times: List<Bool> }

// The table has been told that the seat had one of these cards at this time.
data Conclusion { suspects: List<Card>, seat: Seat, time: Size }

type Listener { holdings: List<Holding> = [], conclusions: List<Conclusion> = [] }

fn Listener.hear_conviction(edit self, truth: History, accused: Seat, time: Size, lines: [Str]) {
  for line in lines {
    if line.contains("must have held") {
      @conclusions.push(Conclusion { suspects: cards_in(line), seat: accused, time })
    } else if players.find_where(name => line.starts_with("  {name} ")) is some(seat) {
      card = cards_in(line)[0]
      @holdings.push(Holding {
        card,
        seat,
        times: truth.layouts.map(layout => layout[card] == :hand(seat)),
      })
    }
  }
}

// Whether the card has any way through the deal that fits the plays, the holdings and `fits`.
fn Listener.has_way(self, truth: History, card: Card, fits: fn(Size, Place) -> Bool) -> Bool {
  var places = seats.map(seat => Place.hand(seat))
  for time, layout in truth.layouts {
    places.retain(place => {
      (place == :played) == (layout[card] == :played)
        and fits(time, place)
        and @holdings.all(told => {
          told.card != card or told.times.get(time) != (place != :hand(told.seat))
        })
    })

    if truth.moves.get(time) is some(move) and places.has(:hand(move.from)) {
      places.push_unique(move.to)
    }
  }

  not places.is_empty()
}

fn Listener.check_story(self, truth: History, accused: Seat, time: Size, hand: [Card]) {
  for Holding { card, .. } in @holdings {
    expect @has_way(
      truth,
      card,
      (at, place) => at != time or (place == :hand(accused)) == hand.has(card),
    )
  }

  for told in @conclusions {
    expect told.suspects.any(card => {
      @has_way(truth, card, (at, place) => {
        (at != time or (place == :hand(accused)) == hand.has(card))
          and (at != told.time or place == :hand(told.seat))
      })
    })
  }
}

// A card that has been in a pass is the kind that a conviction lists as held.
fn any_evidence(deal: Deal, seat: Seat, edit rng: random.Rng) -> List<Citation> {
  if rng.chance(0.3) { return any_citations(deal, seat, edit rng) }
  passed = deal.passes.flat_map(pass => {
    [pass.time, pass.time + 1].filter_map(time => deal.passed_card(time, seat))
  })

  passed.map(card => Citation.held(card)) + [Citation.whole_trick(0)]
}

fn Listener.accuse_someone(edit self, edit game: Game, edit rng: random.Rng) {
  deal = deal_of(game)
  if deal.tricks.is_empty() { return }
  (accuser, accused, index) = (rng.below(4), rng.below(4), rng.below(deal.tricks.size))
  _ = game.take_mail(0)
  game.act(
    accuser,
    :accuse(players[accused], index, any_evidence(deal, accuser, edit rng)),
  ) catch Refusal(_) {
    return
  }

  heard = game.take_mail(0)
  lines = heard.lines().filter(line => line.starts_with("  "))
  truth = truth_of(deal)
  time = deal.tricks[index].play_by(accused).time
  if heard.contains("GUILTY") {
    @hear_conviction(truth, accused, time, lines)
  } else if lines.first() is some(line) {
    @check_story(truth, accused, time, cards_in(line))
  } else {
    // What really happened is a story for any honest play.
    expect truth.holds_suit(time, accused, deal.tricks[index].led_suit())
  }
}

test "no story contradicts a conviction in its deal, and an honest play always has one" (
  seed: u32,
) {
  var rng = random.new(seed), game = Game(players)
  for trumps in [cards.Suit.spades, cards.Suit.hearts] {
    var listener = Listener {}
    while deal_of(game).trumps == trumps {
      for _ in 0..2 { listener.accuse_someone(edit game, edit rng) }
      seat = awaited_in(game)[0]
      game.act(seat, any_due_action(game, seat, edit rng))
    }
  }
}
