import random
import ./evidence { Clue }
import ./tests/helpers/sample_deals { card, cards_named, usual_layout }

// Makes moves such as "AH", which plays that card, and "9H>2", which passes it to seat 2.
fn history_of(moves: Str) -> History {
  var truth = History(usual_layout())
  for word in moves.words() {
    (name, receiver) = word.cut('>')
    :hand(from) = truth.layouts[truth.now()][card(name)] else panic("it's been played")
    to: Place = if receiver?.to_int() is some(seat) { :hand(seat) } else { :played }
    truth.add(Move { from, to }, card(name))
  }

  truth
}

fn play_time(truth: History, played: Card) -> Size {
  truth.moved_cards.find_last_where(moved => moved == played) else panic("it wasn't played")
}

// Seat 0 says that whoever played `suspect` had a heart.
fn accuse(moves: Str, suspect: Str, played: Str, held: Str = "") -> Finding {
  truth = history_of(moves)
  time = play_time(truth, card(suspect))
  clues = cards_named(played).map(card => evidence.play_clue(truth, card) else panic("not played"))
    + cards_named(held).map(card => evidence.holding_clue(truth, 0, card) else panic("not held"))

  find(Case { moves: truth.moves, accused: truth.moves[time].from, time, led: :hearts, clues })
}

test "a later heart proves a fib, but only if it's cited" {
  moves = "AH 9S JC 7H  9H QC 8H KH"
  expect accuse(moves, "9S", played: "9H") == :cited_card_was_held
  expect accuse(moves, "9S", played: "AH 7H 8H KH", held: "QH") is :alibi(_)
}

test "a pass after the trick explains one heart, and a pass before it explains none" {
  expect accuse("AH 9S JC 7H  8C>2 QC>1  9H", "9S", played: "9H") is :alibi(_)
  expect accuse("AH 8C>2 QC>1 9S JC 7H  9H", "9S", played: "9H") == :cited_card_was_held
  expect accuse("AH 9H JC AS  KC>2 QC>3  7H 8H", "AS", played: "7H") is :alibi(_)
  expect accuse("AH 9H JC AS  KC>2 QC>3  7H 8H", "AS", played: "7H 8H") == :cited_card_was_held
}

test "the accuser can show that a pass brought some other card" {
  moves = "AH 9S JC 7H  8C>0 7C>1  9H"
  expect accuse(moves, "9S", played: "9H") is :alibi(_)
  expect accuse(moves, "9S", played: "9H", held: "7C") == :cited_card_was_held
}

test "a heart that the accuser passed is traced until it may have been played or passed on" {
  expect accuse("QH>2 JC>0  AH 9H QS 7H", "QS", played: "", held: "QH") == :cited_card_was_held

  moves = "QH>2 JC>0  7D 9D KD AD  AH 9H QS 7H"
  expect accuse(moves, "QS", played: "", held: "QH") is :alibi(_)
  expect accuse(moves, "QS", played: "KD", held: "QH") == :cited_card_was_held

  passed_on = "QH>2 JC>0  AH 9H JD>3 KC>2 QS 7H"
  expect accuse(passed_on, "QS", played: "", held: "QH") is :alibi(_)
}

test "a card can come back by way of a third player" {
  moves = "QH>3 KC>0  QH>2 JC>3  AH 9H QS 7H"
  expect accuse(moves, "QS", played: "", held: "QH") is :alibi(_)
  expect accuse("{moves} QH", "QS", played: "QH") == :cited_card_was_held
}

test "a fib can be proved by counting, when only hearts are left" {
  others = "7S 9S JS AS  8S 10S QS AD  7D 9D KS KC  8D 10D JD AC  7C 8C QD 7H  QH 9C KD 8H"
  moves = "{others}  KH 10C JC 10H  AH"
  expect accuse("{moves} 9H QC", "10C", played: "{others} 10C JC QC") == :too_few_other_cards(1, 0)
  expect accuse(moves, "10C", played: "{others} 10C JC") is :alibi(_)
}

// A deal that stops at any point, with up to four passes and no regard for suits.
fn random_history(edit rng: random.Rng) -> History {
  var dealt = usual_layout()
  rng.shuffle(edit dealt)
  var truth = History(dealt), passes = 0
  for play in 0..rng.between(1, 32) {
    from = play % 4
    if passes < 4 and rng.chance(0.2) {
      to = (from + rng.between(1, 3)) % 4
      move_any_card(edit truth, Move { from, to: :hand(to) }, edit rng)
      move_any_card(edit truth, Move { from: to, to: :hand(from) }, edit rng)
      passes += 1
    }

    move_any_card(edit truth, Move { from, to: :played }, edit rng)
  }

  truth
}

fn move_any_card(edit truth: History, move: Move, edit rng: random.Rng) {
  truth.add(move, rng.choice(truth.hand(truth.now(), move.from)) else panic("an empty hand"))
}

// Each alibi is checked as it's built, so this also tries the building.
test "true evidence leaves an honest player an alibi" (seed: u32) {
  var rng = random.new(seed)
  truth = random_history(edit rng)
  share = rng.choice([0.2, 0.6, 0.9, 1.0]) else panic("no choice")
  var clues = List<Clue>()
  for card in cards.deck {
    if truth.layouts[truth.now()][card] == :played and rng.chance(share) {
      clues.push(Clue { card, fact: :played_at(play_time(truth, card)) })
    }

    times = truth.layouts.map(layout => layout[card] == :hand(0))
    if times.has(true) and rng.chance(share) { clues.push(Clue { card, fact: :held_by(0, times) }) }
  }

  time = rng.below(truth.now())
  accused = truth.moves[time].from
  for led in cards.Suit.all {
    finding = find(Case { moves: truth.moves, accused, time, led, clues })
    expect finding is :alibi(_) or truth.holds_suit(time, accused, led)
  }
}

test "a search ends quickly even when every cited card has many trails" {
  // Seat 0 is in all four passes, and cites only that it held the cards that it gave away.
  passes = "QH>1 9S>0 9H>0 KH>1 JS>0 AH>2 AS>0 7D>3"
  tricks = "7S 10S QS 7H  8S 9D KS 8H  8D 10D JD 10H  7C 8C QD JH  9S 9C KD AD"
  moves = "{passes}  {tricks}  9H 10C JC KC  JS QH QC AC  AS KH AH 7D"
  expect accuse(moves, "JS", played: "", held: "QH KH AH 7D") is :alibi(_)
}
