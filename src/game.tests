import random
import ./tests/helpers/sample_deals { card, cards_named, players, usual_layout }
import ./tests/helpers/sample_games {
  after_fib, game_without_diamonds_for_bob, play_in_turn, play_out_tricks, run, usual_game,
}
import ./tests/helpers/transcripts { cards_in }

test "a play is announced, and only the next player is shown a hand" {
  var game = usual_game()
  mail = run(edit game, ["ann play AH", "bob 9s"])
  announcement = "bob plays 9S, claiming to have no hearts.\n"
  expect mail[0] == "{announcement}Waiting for cy.\n"
  expect mail[2]
    == "{announcement}> Your turn to follow hearts, or fib (spades are trumps). You hold JS QS KS | JD QD KD | JC QC\n"
}

test "look shows the deal so far, to the player who asked" {
  var game = usual_game()
  mail = run(edit game, ["ann AH", "bob 9S", "cy JC", "di 7H", "bob 9D", "ann look"])
  expect mail[1..].all(text => text.is_empty())
  expect mail[0] == """
    == Deal 1 of 4: spades are trumps ==
    Scores: ann 0, bob 6, cy 0, di 0.
    Trick 1: ann AH, bob 9S*, cy JC*, di 7H (6 to bob)
    Trick 2: bob 9D
    Earlier you held AH
    You hold 7S 8S | QH KH | 7D 8D | 7C

    """
}

test "a game is four deals, and goes to the highest score" {
  var game = Game(players)
  for _ in 0..4 {
    play_out_tricks(edit game)
    for seat in seats { game.act(seat, :ready) }
  }

  scores = seats.map(seat => game.score(seat))
  expect game.is_over() and scores.sum() == 4 * 48
  expect mail_for(game, 0).contains("== Deal 4 of 4: clubs are trumps ==")
  last_line = mail_for(game, 0).lines().last() else ""
  for seat in seats {
    expect last_line.contains(players[seat]) == (scores[seat] == scores.max())
  }
}

test "only the two players in a pass see its cards" {
  var game = usual_game()
  expect run(edit game, ["ann pass AH ed"]) fails :unknown_player
  mail = run(edit game, ["ann pass AH cy"])
  expect mail[0] == "ann passes AH face down to cy.\nWaiting for cy.\n"
  expect mail[1] == "ann passes a card face down to cy.\nWaiting for cy.\n"
  expect mail[2].contains("> Your turn to hand ann a card with pass CARD (")

  expect run(edit game, ["cy pass JC"])[3]
    == "cy passes a card face down to ann.\nWaiting for ann.\n"
  expect run(edit game, ["cy look"])[2].contains("trick 1, ann passed AH to cy, and got JC back.")
  expect run(edit game, ["di look"])[3]
    .contains("trick 1, ann passed a card to cy, and got one back.")
}

test "handing a card back, even the one that was passed, doesn't use up a pass" {
  var game = game_without_diamonds_for_bob()
  _ = run(edit game, ["ann pass AH bob", "bob pass AH", "ann AH", "bob pass 8H cy"])
  expect run(edit game, ["ann look"])[0].ends_with("""
    Before playing in trick 1, ann passed AH to bob, and got AH back.
    Before playing in trick 1, bob passed a card to cy.
    Earlier you held AH
    You hold 7S 8S | 7H | 7D 8D AD | AC

    """)
}

test "everyone hears a verdict, and look recalls it" {
  var game = after_fib()
  mail = run(edit game, ["bob 9H", "di accuse bob 1 played 9H"])
  expect mail[0] == mail[1] and mail[0] == mail[3]
  expect mail[0] == """

    !! di accuses bob of playing 9S in trick 1 while holding hearts.
    GUILTY. No honest history fits the evidence, of which this much is enough:
      In trick 2, bob played 9H.
      With no pass to hide behind, bob must have held 9H in trick 1.
    Trick 1 is rewound, and ann gets its 6 points.
    bob pays di a fine of 3. Scores: ann 6, bob -3, cy 0, di 3.

    Waiting for cy.

    """

  expect run(edit game, ["ann accuse cy 1 held KH"])[0].contains("ann pays cy a fine of 2.")
  overview = run(edit game, ["cy look"])[2]
  expect overview.contains("di 7H (6 to ann, rewound from bob)\n")
  expect overview.contains("di proved that bob fibbed in trick 1.\n")
  expect overview.contains("ann failed to prove that cy fibbed in trick 1.\n")
}

test "after the last trick, accusations are heard until everyone is ready" {
  var game = after_fib()
  expect run(edit game, ["ann ready"]) fails :still_playing
  play_out_tricks(edit game)
  mail = run(edit game, ["ann ready", "bob ready"])
  expect mail[0] == "Waiting for cy and di.\n"
  expect mail[2] == "> Last call for accusations. Type look, accuse or ready.\n"

  expect run(edit game, ["bob ready"]) fails :already_ready
  expect run(edit game, ["cy ready", "di accuse bob 1 played 9H"])[0].contains("GUILTY")
  expect run(edit game, ["di ready"])[0].contains("== Deal 2 of 4")
  expect run(edit game, ["ann accuse cy 1 played 1"]) fails :trick_not_finished
}

test "a conviction names just the evidence that it needs" {
  var game = after_fib()
  _ = run(edit game, ["bob pass 8C ann", "ann pass 7C", "bob 9H", "cy QC", "di 8H", "ann KH"])
  cited = each("played 9H held 7C", "played 1 2 held QH 7C 7S")
  expect run(edit game, ["ann accuse bob 1 {cited}"])[2].contains("""
    enough:
      In trick 2, bob played 9H.
      ann was dealt 7C, and passed it to bob in trick 2.
      Whatever else went face down, bob must have held 9H in trick 1.
    Trick 1 is rewound
    """)
}

test "an acquittal tells an honest story, which needn't be the true one" {
  var game = after_fib()
  _ = run(edit game, ["bob pass 8C ann", "ann pass 7C", "bob 9H"])
  expect run(edit game, ["di accuse bob 1 played 9H"])[2].contains("""
    NOT PROVED. Going only by what was cited, it could have gone like this:
      In trick 1, bob held 7S 8S 9S 10S JS QS AS 7D, with no hearts.
      bob got 9H from ann in trick 2, and played it in trick 2.
    di pays bob a fine of 2.
    """)
}

// Bob has no diamonds, so he's honest when he trumps the third of these tricks.
const honest_tricks = "AC 7C 10C JC  AH 8H 10H QH  AD 9S 9D QD  9H JH KH 7H  KC 7D 8C 10D  AS 7S 10S QS  KD 8D JS JD  9C KS QC 8S"

fn after_honest_plays(count: Size) -> Game {
  var game = game_without_diamonds_for_bob()
  play_in_turn(edit game, cards_named(honest_tricks)[..count])
  game
}

// Accuses bob of fibbing in trick 3, and returns the hand in his story, and the lines after it.
fn Game.acquit_bob(edit self, accuser: Str, cited: Str) -> (List<Card>, List<Text>) {
  lines = run(edit self, ["{accuser} accuse bob 3 {cited}"])[3].lines().map(line => copy line)
  expect lines[2] == "NOT PROVED. Going only by what was cited, it could have gone like this:"
  held = lines[3].strip_prefix("  In trick 3, bob held ")?.strip_suffix(", with no diamonds.")
  hand = cards_named(held else panic("no hand"))
  expect hand.size == 6 and hand.all(held_card => suit_of(held_card) != :diamonds)

  fine = lines.find_where(line => line.starts_with("{accuser} pays bob a fine of 2."))
  (hand, copy lines[4..(fine else panic("no fine"))])
}

fn count_among(hand: [Card], named: Str) -> Size { cards_named(named).count(one => hand.has(one)) }

test "a story's hand has no card from an earlier trick" {
  var game = after_honest_plays(12)
  (hand, rest) = game.acquit_bob("ann", "played AC")
  expect hand.has(card("9S")) and count_among(hand, "AC 7C 10C JC  AH 8H 10H QH") == 0
  expect rest.is_empty()
}

test "a story fits an unfinished trick, and what the accuser cited as held" {
  var game = after_honest_plays(14)
  (hand, _) = game.acquit_bob("ann", "held 7S 8S")
  expect count_among(hand, "9S 9H") == 2
  expect count_among(hand, "JH 7S 8S  AC 7C 10C JC  AH 8H 10H QH") == 0
}

test "a story's hand has what the accused played later, and is filled with unplayed cards" {
  var game = after_honest_plays(20)
  (hand, _) = game.acquit_bob("ann", "played AC")
  expect count_among(hand, "9S 9H 8C") == 3
  expect hand.count(held => cards_named(honest_tricks)[20..].has(held)) == 3
}

test "at the last call of a deal with no passes, a story has the real hand" {
  var game = after_honest_plays(32)
  (hand, _) = game.acquit_bob("ann", "played AC")
  expect cards.names(hand) == "9S 10S JS 9H 8C 9C"
}

test "a story explains a cited card of the led suit by a pass" {
  var game = after_honest_plays(12)
  _ = run(edit game, ["bob pass 8C ann", "ann pass 7D"])
  play_in_turn(
    edit game,
    cards_named("9H JH KH 7H  KC 8C 9C 10D  AS 7S 10S QS  KD 8D 7D JD  QC 8S JS KS"),
  )
  (hand, rest) = game.acquit_bob("cy", "played 7D")
  expect count_among(hand, "9S 10S JS 9H 9C") == 5 and count_among(hand, "7S 8S 7H 8C") == 1
  expect rest == ["  bob got 7D from ann in trick 4, and played it in trick 7."]

  // A card that isn't cited gets no line, and the card that went face down counts once it's cited.
  expect game.acquit_bob("di", "played AC").1.is_empty()
  expect cards.names(game.acquit_bob("ann", "held 8C").0) == "9S 10S JS 9H 8C 9C"
}

test "an acquittal shows no hand if the plays that weren't cited prove the fib" {
  var game = game_without_diamonds_for_bob()
  play_in_turn(edit game, cards_named("AC 9S 10C JC  7C"))
  expect run(edit game, ["di accuse bob 1 played JC"])[0].contains("""
    while holding clubs.
    NOT PROVED. Going only by what was cited, it could have been honest.
    di pays bob a fine of 2. Scores: ann 0, bob 8, cy 0, di -2.
    """)
  expect run(edit game, ["ann accuse bob 1 played 7C"])[0].contains("GUILTY")
}

// Bob has fibbed in two tricks, and has just handed 9H to di.
fn after_two_fibs_and_a_pass() -> Game {
  var game = game_without_diamonds_for_bob()
  play_in_turn(edit game, cards_named("AH 7C 10H QH  7H 8C JH KH"))
  _ = run(edit game, ["di pass KC bob", "bob pass 9H"])
  game
}

test "an acquittal shows no hand if an earlier conviction's facts prove the fib" {
  var game = after_two_fibs_and_a_pass()
  expect run(edit game, ["di accuse bob 2 held 9H"])[0]
    .contains("bob must have held 9H in trick 2.")
  expect run(edit game, ["cy accuse bob 1 played 2"])[0].contains("""
    NOT PROVED. Going only by what was cited, it could have been honest.
    cy pays bob a fine of 2. Scores: ann 7, bob -1, cy -2, di 8.
    """)
}

// Bob is honest in trick 1, and is convicted in trick 3 by the 9H that he hands to ann.
fn after_conviction_by_a_held_card(cited: Str) -> Game {
  var game = game_without_diamonds_for_bob()
  play_in_turn(edit game, cards_named("AD 9S 9D QD  7C 10C JC AC  AH 8C 10H QH"))
  expect run(edit game, ["ann pass 7D bob", "bob pass 9H", "ann accuse bob 3 {cited}"])[0]
    .contains("ann got 9H from bob in trick 4, and still holds it.")
  game
}

// Returns the hand in the story, and the lines after it.
fn Game.acquit_bob_in_trick_1(edit self) -> (List<Card>, List<Text>) {
  lines = run(edit self, ["cy accuse bob 1 played 1"])[3].lines().map(line => copy line)
  held = lines[3].strip_prefix("  In trick 1, bob held ")?.strip_suffix(", with no diamonds.")
  (cards_named(held else panic("no hand")), copy lines[4..])
}

test "a story fits the held card that an earlier conviction listed" {
  var game = after_conviction_by_a_held_card("held 9H")
  (hand, rest) = game.acquit_bob_in_trick_1()
  expect hand.size == 8 and hand.all(held => suit_of(held) != :diamonds)
  expect count_among(hand, "9S 9H 7C 8C") == 4
  expect rest[0] == "cy pays bob a fine of 2. Scores: ann 16, bob 6, cy -2, di 0."
}

test "a listed card may have moved on since its conviction" {
  var game = after_conviction_by_a_held_card("held 9H")
  play_in_turn(edit game, cards_named(each("9H", "7H")))
  expect game.acquit_bob_in_trick_1().0.has(card("9H"))
}

test "a held card that was cited and not listed has no bearing on a later story" {
  var plain = after_conviction_by_a_held_card("held 9H")
  var wordy = after_conviction_by_a_held_card("held 9H 7S 8S")
  expect wordy.acquit_bob_in_trick_1() == plain.acquit_bob_in_trick_1()

  // Nor has one that was cited in an accusation that failed.
  var after_acquittal = after_honest_plays(12), without = after_honest_plays(12)
  _ = after_acquittal.acquit_bob("ann", "held 7S 8S")
  expect after_acquittal.acquit_bob("cy", "played AC") == without.acquit_bob("cy", "played AC")
}

test "a conviction lists no play that wasn't cited" {
  var game = game_without_diamonds_for_bob()
  play_in_turn(edit game, cards_named("AC 9S 10C JC  7C"))
  expect run(edit game, ["ann accuse bob 1 played 7C"])[0].contains("""
    GUILTY. No honest history fits the evidence, of which this much is enough:
      In trick 2, bob played 7C.
      With no pass to hide behind, bob must have held 7C in trick 1.
    Trick 1 is rewound, and ann gets its 6 points.
    bob pays ann a fine of 3. Scores: ann 9, bob -3, cy 0, di 0.
    """)
}

test "a pass explains only one of two cards, and a fib that lost its trick rewinds nothing" {
  var game = game_without_diamonds_for_bob()
  play_in_turn(edit game, cards_named("AH 7C 10H QH"))
  _ = run(edit game, ["ann pass 7D bob", "bob pass 8C"])
  play_in_turn(edit game, cards_named("7H 8H JH KH  KD 8D 9H 9D"))
  expect run(edit game, ["cy accuse bob 1 played 8H 9H"]).all(heard => heard.contains("""
    GUILTY. No honest history fits the evidence, of which this much is enough:
      In trick 2, bob played 8H.
      In trick 3, bob played 9H.
      Whatever else went face down, bob must have held 8H or 9H in trick 1.
    bob pays cy a fine of 3. Scores: ann 7, bob -3, cy 3, di 9.
    """))
}

test "a conviction by counting gives the count" {
  var game = usual_game()
  _ = run(edit game, ["ann 7S", "bob 9S", "cy JS", "di AS", "di AD", "ann 7D", "bob 9D", "cy JD"])
  _ = run(edit game, ["di AC", "ann 7C", "bob 8C", "cy JC", "di KC", "ann 8D", "bob 9C", "cy QC"])
  _ = run(edit game, ["di 7H", "ann 8S", "bob 10S", "cy QS", "cy KS", "di 8H", "ann QH", "bob 10C"])
  _ = run(edit game, ["cy QD", "di 10H", "ann KH", "bob 10D", "cy KD", "di JH", "ann AH", "bob 9H"])
  expect run(edit game, ["cy accuse bob 5 played 1 2 3 4 6 10S QS 8S QD 10D KD"])[0].contains("""
      In trick 8, cy played KD.
      That leaves 4 cards of bob's hand to account for, and the rest of the deck has 3 outside hearts.
    bob pays cy
    """)
}

test "the table hears the same from a real fib as from an honest play with the same evidence" {
  // In this deal bob has no hearts until cy passes him 9H.
  var layout = usual_layout()
  layout.swap(card("9H"), card("QC"))
  var honest = game_from(layout)
  _ = run(edit honest, [
    "ann AH", "bob 9S", "cy JC", "di 7H", "bob pass 8C cy", "cy pass 9H", "bob 9H",
  ])
  var fibbed = after_fib()
  _ = run(edit fibbed, ["bob pass 8C cy", "cy pass QC", "bob 9H"])

  for line in ["di accuse bob 1 played 1 9H held 8H 10H JH", "ann accuse bob 1 held QH KH"] {
    heard = run(edit fibbed, [line])
    expect heard[0].contains("NOT PROVED") and heard[0] == run(edit honest, [line])[0]
  }
}

test "bots play whole games, and never convict a person who follows suit" {
  for _ in 0..10 {
    var game = Game(["owl"])
    expect game.names == ["owl", "fox", "rook", "stoat"]
    while not game.is_over() { game.act(0, bot.honest_action(game.deal, 0)) }
    expect seats.sum(seat => game.score(seat)) == 4 * 48
    expect not mail_for(game, 0).contains("accuses owl")
  }
}

test "the fibs that got away are told when the deal is over, and not before" {
  var game = after_fib()
  play_out_tricks(edit game)
  is_caught = each(true, false)
  if is_caught { _ = run(edit game, ["di accuse bob 1 played 9H"]) }
  expect not run(edit game, ["ann ready", "bob ready", "cy ready", "ann look"])[0]
    .contains("got away")

  heard = run(edit game, ["di ready"])[0]
  expect heard.contains("bob got away with a fib in trick 1.") == not is_caught
  expect not heard.contains("cy got away with a fib in trick 1.")

  // No card is named even then.
  expect cards_in(heard.cut_text("== Deal 2").0).is_empty()
}

test "nobody is shown a card that they haven't held, until it's played" (seed: u32) {
  var rng = random.new(seed), game = Game(players)
  var public = List<Card>()
  while game.deal.turn() is some(seat) {
    chosen = rng.choice(game.deal.hand(seat)) else panic("an empty hand")
    if game.deal.open_pass() is not none {
      game.act(seat, :pass(chosen, none))
    } else if not game.deal.has_used_pass(seat) and rng.chance(0.3) {
      game.act(seat, :pass(chosen, players[(seat + rng.between(1, 3)) % 4]))
    } else {
      game.act(seat, :play(chosen))
      public.push(chosen)
    }

    for viewer in seats {
      game.act(viewer, :look)
      known = public + game.deal.ever_held(viewer)
      for shown in cards_in(game.take_mail(viewer)) { expect known.has(shown) }
    }
  }
}

// These let other tests see inside a game.
pub fn people_in(game: Game) -> List<Seat> {
  seats.filter(seat => game.attendance.controls[seat] == :connected)
}

pub fn bots_in(game: Game) -> List<Seat> {
  seats.filter(seat => game.attendance.controls[seat] == :bot)
}

pub fn awaited_in(game: Game) -> List<Seat> { game.awaited() }

pub fn people_awaited_in(game: Game) -> List<Seat> { game.awaited_people() }

pub fn has_timed_out(game: Game, seat: Seat) -> Bool { game.attendance.has_timed_out[seat] }

pub fn deal_of(game: Game) -> Deal { game.deal }

pub fn mail_for(game: Game, seat: Seat) -> Text { game.mail[seat] }

pub fn with_deal(game: Game, take deal: Deal) -> Game { Game { ..game, deal } }

pub fn game_from(dealt: history.Layout) -> Game {
  Game { names: players, attendance: Attendance(4), deal: Deal(dealt, :spades, 0) }
}

pub fn out_of_time_after(game: Game, wait: Duration) -> List<Seat> {
  game.out_of_time(Clock.monotonic() + wait)
}

pub fn deals_finished_in(game: Game) -> Size { game.deals_finished }

pub fn record_timeout(edit game: Game, seat: Seat) { game.attendance.record_timeout(seat) }
