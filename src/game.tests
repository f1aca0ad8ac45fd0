import random
import ./tests/helpers/sample_deals { card, players, usual_layout }
import ./tests/helpers/sample_games {
  after_fib, game_without_diamonds_for_bob, play_out_tricks, run, usual_game,
}
import ./tests/helpers/transcripts { cards_in }

test "a play is announced, and only the next player is shown a hand" {
  var game = usual_game()
  mail = run(edit game, ["ann play AH", "bob 9s"])
  announcement = "bob plays 9S, claiming to have no hearts.\n"
  expect mail[0] == "{announcement}Waiting for cy.\n"
  expect mail[2]
    == "{announcement}> Your turn to follow hearts, or fib (spades are trumps). You hold JS QS KS | JD QD KD | JC QC\n"
}

test "look shows the deal so far, to the player who asked" {
  var game = usual_game()
  mail = run(edit game, ["ann AH", "bob 9S", "cy JC", "di 7H", "bob 9D", "ann look"])
  expect mail[1..].all(text => text.is_empty())
  expect mail[0] == """
    == Deal 1 of 4: spades are trumps ==
    Scores: ann 0, bob 6, cy 0, di 0.
    Trick 1: ann AH, bob 9S*, cy JC*, di 7H (6 to bob)
    Trick 2: bob 9D
    Earlier you held AH
    You hold 7S 8S | QH KH | 7D 8D | 7C

    """
}

test "a game is four deals, and goes to the highest score" {
  var game = Game(players)
  for _ in 0..4 {
    play_out_tricks(edit game)
    for seat in seats { game.act(seat, :ready) }
  }

  scores = seats.map(seat => game.score(seat))
  expect game.is_over() and scores.sum() == 4 * 48
  expect mail_for(game, 0).contains("== Deal 4 of 4: clubs are trumps ==")
  last_line = mail_for(game, 0).lines().last() else ""
  for seat in seats {
    expect last_line.contains(players[seat]) == (scores[seat] == scores.max())
  }
}

test "only the two players in a pass see its cards" {
  var game = usual_game()
  expect run(edit game, ["ann pass AH ed"]) fails :unknown_player
  mail = run(edit game, ["ann pass AH cy"])
  expect mail[0] == "ann passes AH face down to cy.\nWaiting for cy.\n"
  expect mail[1] == "ann passes a card face down to cy.\nWaiting for cy.\n"
  expect mail[2].contains("> Your turn to hand ann a card with pass CARD (")

  expect run(edit game, ["cy pass JC"])[3]
    == "cy passes a card face down to ann.\nWaiting for ann.\n"
  expect run(edit game, ["cy look"])[2].contains("trick 1, ann passed AH to cy, and got JC back.")
  expect run(edit game, ["di look"])[3]
    .contains("trick 1, ann passed a card to cy, and got one back.")
}

test "handing a card back, even the one that was passed, doesn't use up a pass" {
  var game = game_without_diamonds_for_bob()
  _ = run(edit game, ["ann pass AH bob", "bob pass AH", "ann AH", "bob pass 8H cy"])
  expect run(edit game, ["ann look"])[0].ends_with("""
    Before playing in trick 1, ann passed AH to bob, and got AH back.
    Before playing in trick 1, bob passed a card to cy.
    Earlier you held AH
    You hold 7S 8S | 7H | 7D 8D AD | AC

    """)
}

test "the table hears the same from a real fib as from an honest play with the same evidence" {
  // In this deal bob has no hearts until cy passes him 9H.
  var layout = usual_layout()
  layout.swap(card("9H"), card("QC"))
  var honest = game_from(layout)
  _ = run(edit honest, [
    "ann AH", "bob 9S", "cy JC", "di 7H", "bob pass 8C cy", "cy pass 9H", "bob 9H",
  ])
  var fibbed = after_fib()
  _ = run(edit fibbed, ["bob pass 8C cy", "cy pass QC", "bob 9H"])

  for line in ["di accuse bob 1 played 1 9H held 8H 10H JH", "ann accuse bob 1 held QH KH"] {
    heard = run(edit fibbed, [line])
    expect heard[0].contains("NOT PROVED") and heard[0] == run(edit honest, [line])[0]
  }
}

test "bots play whole games, and never convict a person who follows suit" {
  for _ in 0..10 {
    var game = Game(["owl"])
    expect game.names == ["owl", "fox", "rook", "stoat"]
    while not game.is_over() { game.act(0, bot.honest_action(game.deal, 0)) }
    expect seats.sum(seat => game.score(seat)) == 4 * 48
    expect not mail_for(game, 0).contains("accuses owl")
  }
}

test "the fibs that got away are told when the deal is over, and not before" {
  var game = after_fib()
  play_out_tricks(edit game)
  is_caught = each(true, false)
  if is_caught { _ = run(edit game, ["di accuse bob 1 played 9H"]) }
  expect not run(edit game, ["ann ready", "bob ready", "cy ready", "ann look"])[0]
    .contains("got away")

  heard = run(edit game, ["di ready"])[0]
  expect heard.contains("bob got away with a fib in trick 1.") == not is_caught
  expect not heard.contains("cy got away with a fib in trick 1.")

  // No card is named even then.
  expect cards_in(heard.cut_text("== Deal 2").0).is_empty()
}

test "nobody is shown a card that they haven't held, until it's played" (seed: u32) {
  var rng = random.new(seed), game = Game(players)
  var public = List<Card>()
  while game.deal.turn() is some(seat) {
    chosen = rng.choice(game.deal.hand(seat)) else panic("an empty hand")
    if game.deal.open_pass() is not none {
      game.act(seat, :pass(chosen, none))
    } else if not game.deal.has_used_pass(seat) and rng.chance(0.3) {
      game.act(seat, :pass(chosen, players[(seat + rng.between(1, 3)) % 4]))
    } else {
      game.act(seat, :play(chosen))
      public.push(chosen)
    }

    for viewer in seats {
      game.act(viewer, :look)
      known = public + game.deal.ever_held(viewer)
      for shown in cards_in(game.take_mail(viewer)) { expect known.has(shown) }
    }
  }
}

// These let other tests see inside a game.
pub fn people_in(game: Game) -> List<Seat> {
  seats.filter(seat => game.attendance.controls[seat] == :connected)
}

pub fn bots_in(game: Game) -> List<Seat> {
  seats.filter(seat => game.attendance.controls[seat] == :bot)
}

pub fn awaited_in(game: Game) -> List<Seat> { game.awaited() }

pub fn people_awaited_in(game: Game) -> List<Seat> { game.awaited_people() }

pub fn has_timed_out(game: Game, seat: Seat) -> Bool { game.attendance.has_timed_out[seat] }

pub fn deal_of(game: Game) -> Deal { game.deal }

pub fn mail_for(game: Game, seat: Seat) -> Text { game.mail[seat] }

pub fn with_deal(game: Game, take deal: Deal) -> Game { Game { ..game, deal } }

pub fn game_from(dealt: history.Layout) -> Game {
  Game { names: players, attendance: Attendance(4), deal: Deal(dealt, :spades, 0) }
}

pub fn out_of_time_after(game: Game, wait: Duration) -> List<Seat> {
  game.out_of_time(Clock.monotonic() + wait)
}

pub fn deals_finished_in(game: Game) -> Size { game.deals_finished }

pub fn record_timeout(edit game: Game, seat: Seat) { game.attendance.record_timeout(seat) }
