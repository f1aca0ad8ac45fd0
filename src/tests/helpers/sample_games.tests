// Games that tests start from, and ways to play them with no server.
import /src/cards { Card }
import /src/command
import /src/game { Game, deal_of, game_from, mail_for }
import /src/history { seats }
import ./sample_deals { layout_without_diamonds_for_bob, players, usual_layout }

pub fn usual_game() -> Game { game_from(usual_layout()) }

pub fn game_without_diamonds_for_bob() -> Game { game_from(layout_without_diamonds_for_bob()) }

// Bob trumps the first trick while he holds 9H.
pub fn after_fib() -> Game {
  var game = usual_game()
  _ = run(edit game, ["ann AH", "bob 9S", "cy JC", "di 7H"])
  game
}

// Carries out lines such as "ann play AH", and returns what the last of them tells each seat.
pub fn run(edit game: Game, lines: [Str]) -> List<Text> {
  for line in lines {
    for seat in seats { _ = game.take_mail(seat) }
    (name, rest) = line.cut(' ')
    :act(action) = command.parse(rest else "") else panic("not an action")
    game.act(players.find_where(player => player == name) else panic("not a player"), action)
  }

  seats.map(seat => mail_for(game, seat))
}

pub fn play_in_turn(edit game: Game, played: [Card]) {
  for card in played {
    game.act(deal_of(game).turn() else panic("it's over"), :play(card))
  }
}

pub fn play_out_tricks(edit game: Game) {
  while deal_of(game).turn() is some(seat) { game.act(seat, :play(deal_of(game).hand(seat)[0])) }
}
