import ./examples { usual_layout }

const names: List<Text> = ["ann", "bob", "cy", "di"]

fn usual_game() -> Game { Game { names, deal: Deal(usual_layout(), :spades, 0) } }

// Carries out lines such as "ann play AH", and returns what the last of them tells each seat.
fn Game.run(edit self, lines: [Str]) -> List<Text> {
  for line in lines {
    for seat in seats { _ = @take_mail(seat) }
    (name, rest) = line.cut(' ')
    :act(action) = command.parse(rest else "") else panic("not an action")
    @act(names.find(name) else panic("not a player"), action)
  }

  copy @mail
}

test "a play is announced, and only the next player is shown a hand" {
  var game = usual_game()
  mail = game.run(["ann play AH", "bob 9s"])
  announcement = "bob plays 9S, claiming to have no hearts.\n"
  expect mail[0] == "{announcement}Waiting for cy.\n"
  expect mail[2]
    == "{announcement}> Your turn to follow hearts, or fib. You hold JS QS KS | JD QD KD | JC QC\n"
}

test "look shows the deal so far, to the player who asked" {
  var game = usual_game()
  mail = game.run(["ann AH", "bob 9S", "cy JC", "di 7H", "bob 9D", "ann look"])
  expect mail[1..].all(text => text.is_empty())
  expect mail[0] == """
    == Deal 1 of 4: spades are trumps ==
    Scores: ann 0, bob 6, cy 0, di 0.
    Trick 1: ann AH, bob 9S*, cy JC*, di 7H (6 to bob)
    Trick 2: bob 9D
    You hold 7S 8S | QH KH | 7D 8D | 7C

    """
}

test "a game is four deals, and goes to the highest score" {
  var game = Game(names)
  while game.deal.turn() is some(seat) { game.act(seat, :play(game.deal.hand(seat)[0])) }

  scores = seats.map(seat => game.score(seat))
  expect game.is_over() and scores.sum() == 4 * 48
  expect game.mail[0].contains("== Deal 4 of 4: clubs are trumps ==")
  last_line = game.mail[0].lines().last() else ""
  for seat in seats {
    expect last_line.contains(names[seat]) == (scores[seat] == scores.max())
  }
}

test "only the two players in a pass see its cards" {
  var game = usual_game()
  expect game.run(["ann pass AH ed"]) fails :unknown_player
  mail = game.run(["ann pass AH cy"])
  expect mail[0] == "ann passes AH face down to cy.\nWaiting for cy.\n"
  expect mail[1] == "ann passes a card face down to cy.\nWaiting for cy.\n"
  expect mail[2].contains("> Your turn to hand a card back to ann: pass CARD.")

  expect game.run(["cy pass JC"])[3] == "cy passes a card face down to ann.\nWaiting for ann.\n"
  expect game.run(["cy look"])[2].contains("trick 1, ann passed AH to cy, and got JC back.")
  expect game.run(["di look"])[3].contains("trick 1, ann passed a card to cy, and got one back.")
}
