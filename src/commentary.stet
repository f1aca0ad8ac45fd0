// Words what happens in a game, as it happens. A verdict is worded in verdict.stet, and a prompt or
// a look in view.stet.
import ./cards { Card, Suit, suit_of }
import ./command { Name }
import ./history { seats }

pub fn bot_sits_down(name: Name) -> Text { "{name}, a bot, sits down." }

pub fn key_notice(key: Str) -> Text {
  "If you lose your connection, come back and type: rejoin {key}"
}

pub fn deal_title(number: Int, deal_count: Int, trumps: Suit) -> Text {
  "== Deal {number} of {deal_count}: {trumps.name} are trumps =="
}

pub fn dealt(hand: Str) -> Text { "You're dealt {hand}" }

pub fn play(name: Name, card: Card, led: Suit) -> Text {
  excuse = if suit_of(card) == led { "" } else { ", claiming to have no {led.name}" }
  "{name} plays {cards.name(card)}{excuse}."
}

// `card` is none for a listener who may not see it.
pub fn pass(from: Name, card: Card?, to: Name) -> Text {
  "{from} passes {card.map(cards.name) else "a card"} face down to {to}."
}

pub fn trick_taken(winner: Name, number: Int, points: Int) -> Text {
  "{winner} takes trick {number} for {points.with_noun("point", "points")}.\n"
}

pub fn out_of_time(name: Name) -> Text {
  "{name} is out of time, so the server makes an honest move."
}

pub const card_too_late = "Sorry, your time ran out and the server moved for you."

pub fn stand_in_takes_over(name: Name) -> Text { "An honest stand-in takes over for {name}." }

pub fn score_line(names: [Name], scores: [Int]) -> Text {
  "Scores: {seats.map(seat => "{names[seat]} {scores[seat]}").join(", ")}."
}

pub fn deal_over(number: Int, names: [Name], scores: [Int]) -> Text {
  "Deal {number} is over. {score_line(names, scores)}"
}

pub fn fib_got_away(name: Name, trick_number: Int) -> Text {
  "Now it can be told: {name} got away with a fib in trick {trick_number}."
}

pub fn game_over(winners: [Name]) -> Text { "The game goes to {winners.join(" and ")}!" }
