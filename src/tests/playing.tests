// Playing, passing and looking, through a game's four deals. deal.tests has the rules of one deal.
import /src/bot
import /src/game { Game, deal_of, mail_for, scores_in }
import /src/history { seats }
import ./helpers/sample_deals { players }
import ./helpers/sample_games { game_without_diamonds_for_bob, play_out_tricks, run, usual_game }

test "a play is announced, and only the next player is shown a hand" {
  var game = usual_game()
  mail = run(edit game, ["ann play AH", "bob 9s"])
  announcement = "bob plays 9S, claiming to have no hearts.\n"
  expect mail[0] == "{announcement}Waiting for cy.\n"
  expect mail[2]
    == "{announcement}> Your turn to follow hearts, or fib (spades are trumps). You hold JS QS KS | JD QD KD | JC QC\n"
}

test "handing a card back, even the one that was passed, doesn't use up a pass" {
  var game = game_without_diamonds_for_bob()
  _ = run(edit game, ["ann pass AH bob", "bob pass AH", "ann AH", "bob pass 8H cy"])
  expect run(edit game, ["ann look"])[0].ends_with("""
    Before playing in trick 1, ann passed AH to bob, and got AH back.
    Before playing in trick 1, bob passed a card to cy.
    Earlier you held AH
    You hold 7S 8S | 7H | 7D 8D AD | AC

    """)
}

test "look shows the deal so far, to the player who asked" {
  var game = usual_game()
  mail = run(edit game, ["ann AH", "bob 9S", "cy JC", "di 7H", "bob 9D", "ann look"])
  expect mail[1..].all(text => text.is_empty())
  expect mail[0] == """
    == Deal 1 of 4: spades are trumps ==
    Scores: ann 0, bob 6, cy 0, di 0.
    Trick 1: ann AH, bob 9S*, cy JC*, di 7H (6 to bob)
    Trick 2: bob 9D
    Earlier you held AH
    You hold 7S 8S | QH KH | 7D 8D | 7C

    """
}

test "a game is four deals, and goes to the highest score" {
  var game = Game(players)
  for _ in 0..4 {
    play_out_tricks(edit game)
    for seat in seats { game.act(seat, :ready) }
  }

  scores = scores_in(game)
  expect game.is_over() and scores.sum() == 4 * 48
  expect mail_for(game, 0).contains("== Deal 4 of 4: clubs are trumps ==")
  last_line = mail_for(game, 0).lines().last() else ""
  for seat in seats {
    expect last_line.contains(players[seat]) == (scores[seat] == scores.max())
  }
}

test "bots play whole games, and never convict a person who follows suit" {
  for _ in 0..10 {
    var game = Game(["owl"])
    expect seats.map(seat => game.name_of(seat)) == ["owl", "fox", "rook", "stoat"]
    while not game.is_over() { game.act(0, bot.honest_action(deal_of(game), 0)) }
    expect scores_in(game).sum() == 4 * 48
    expect not mail_for(game, 0).contains("accuses owl")
  }
}
