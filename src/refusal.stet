// Why a command wasn't carried out. No reason depends on a card that the player can't see.

pub table Refusal    | reason: Str {
  unknown_command    | "that isn't a command, but help lists them"
  bad_join           | "type join NAME, or join NAME TABLE"
  bad_name           | "a name is 1 to 12 letters"
  name_taken         | "someone at that table has that name"
  already_seated     | "you're at a table already"
  bad_rejoin         | "type rejoin KEY"
  unknown_key        | "no seat has that key"
  not_seated         | "type join NAME first"
  not_started        | "the game hasn't started"
  already_started    | "the game has started already"
  game_over          | "the game is over"
  bad_card           | "a card is written like 10H or QS, from 7 up to A"
  not_your_turn      | "it isn't your turn"
  bad_pass           | "type pass CARD NAME, or pass CARD to hand one back"
  unknown_player     | "nobody at this table has that name"
  pass_to_self       | "you can't pass to yourself"
  pass_used          | "you've used your pass for this deal"
  must_pass_back     | "you have to hand a card back first: pass CARD"
  not_in_hand        | "that card isn't in your hand"
  still_playing      | "the last trick hasn't been played"
  already_ready      | "you're ready already"
  bad_accusation     | "type accuse NAME TRICK played CARDS held CARDS"
  trick_not_finished | "there's no finished trick with that number"
  accuse_self        | "you can't accuse yourself"
  followed_suit      | "that player played the suit that was led"
  nothing_cited      | "you have to cite something: played CARDS, held CARDS, or both"
  not_played         | "you cited a card that hasn't been played"
  never_held         | "you cited a card that you haven't held in this deal"
  already_convicted  | "that fib has been proved already"
  already_accused    | "you've accused that play once already"
}
