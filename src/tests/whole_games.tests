// Plays drawn games to their end, with bots, accusations, timeouts, leavers and returns.
import random
import /src/cards { suit_of }
import /src/deal { truth_of }
import /src/game { Game, bots_in, deal_of, people_in }
import /src/history { seats }
import /src/refusal { Refusal }
import ./helpers/draws { any_step, take_step }
import ./helpers/sample_deals { players }
import ./helpers/transcripts { words_in }

const ranks: List<Text> = ["7", "8", "9", "10", "J", "Q", "K", "A"]
const trumps_in_order: List<Text> = ["spades", "hearts", "diamonds", "clubs"]

fn any_game(edit rng: random.Rng) -> Game { Game(players[..rng.between(1, 4)]) }

// Returns what seat 0 has been told. A refused step leaves the game as it was.
fn take_any_step(edit game: Game, edit rng: random.Rng) -> Text {
  before = copy game
  take_step(edit game, any_step(game, 0, edit rng)) catch Refusal(_) { expect game == before }
  for seat in 1..4 { _ = game.take_mail(seat) }
  game.take_mail(0)
}

data Played { name: Text, suit: u8, rank: Int }

// Keeps score as an onlooker would, from the README's rules and what one player is told. It shares
// no code with the server.
type Scorekeeper {
  names: List<Text>,
  scores: List<Int> = [0, 0, 0, 0],
  deals: Size = 0,
  plays: List<Played> = [],
  convicted: List<(Size, Text)> = [],
  // The accuser, the accused and the index of the trick.
  charge: (Text, Text, Size) = ("", "", 0),
  // These have to be announced before the next card is played.
  due: List<Text> = [],
}

fn Scorekeeper.hear(edit self, line: Str) {
  if @due.first() == copy line {
    _ = @due.remove(0)
    return
  }

  words = words_in(line)
  match words {
    ["You're", "dealt", ..] => @start_deal()
    ["==", "Deal", number, "of", "4", suit, ..] =>
      expect trumps_in_order.find(suit) == (number.to_int() else 0) - 1
    [name, "plays", card, ..] => @hear_play(name, card)
    ["", accuser, "accuses", accused, "of", "playing", _, "in", "trick", number, ..] =>
      @charge = (accuser, accused, (number.to_int() else 0) - 1)
    ["GUILTY", ..] => @convict()
    ["NOT", "PROVED", ..] => @fine(@charge.0, @charge.1, 2)
    ["Deal", _, "is", "over", ..] => expect @plays.size == 32 and line.ends_with(@score_line())
    ["Scores", ..] => expect line == @score_line()
    [_, "takes", "trick", ..] | ["Trick", _, "is", "rewound", ..] | [_, "pays", ..] =>
      panic("unexpected: {line}")
    else => {}
  }
}

fn Scorekeeper.start_deal(edit self) {
  @deals += 1
  @plays.clear()
  @convicted.clear()
}

fn Scorekeeper.hear_play(edit self, name: Str, card: Str) {
  expect @due.is_empty() and name == @next_to_play()
  rank = ranks.find(card[..card.size - 1]) else panic("not a card")
  @plays.push(Played { name, suit: card[card.size - 1], rank })
  if @plays.size % 4 != 0 { return }

  trick = @plays.size / 4 - 1
  @add(@best_in(trick, []), @worth(trick))
  @due.push(
    "{@best_in(trick, [])} takes trick {trick + 1} for {@worth(trick).with_noun("point", "points")}."
  )
}

fn Scorekeeper.next_to_play(self) -> Text {
  last = @plays.last() else return @names[@deals - 1]
  if @plays.size % 4 == 0 { return @best_in(@plays.size / 4 - 1, []) }
  @names[(@seat_of(last.name) + 1) % 4]
}

fn Scorekeeper.convict(edit self) {
  (accuser, accused, trick) = copy @charge
  expect not @convicted.has((trick, accused))
  @convicted.push((trick, accused))
  if accused == @best_in(trick, []) {
    heir = @best_in(trick, @convicted.filter(fib => fib.0 == trick).map(fib => fib.1))
    @add(accused, -@worth(trick))
    @add(heir, @worth(trick))
    @due.push(
      "Trick {trick + 1} is rewound, and {heir} gets its {@worth(trick).with_noun("point", "points")}."
    )
  }

  @fine(accused, accuser, 3)
}

fn Scorekeeper.fine(edit self, payer: Str, payee: Str, amount: Int) {
  @add(payer, -amount)
  @add(payee, amount)
  @due.push("{payer} pays {payee} a fine of {amount}. {@score_line()}")
}

fn Scorekeeper.best_in(self, trick: Size, fibbers: [Text]) -> Text {
  plays = @plays[4 * trick..4 * trick + 4]
  trumps = "SHDC"[@deals - 1]
  best = plays
    .filter(play => not fibbers.has(play.name))
    .max_by(play => (play.suit == trumps, play.suit == plays[0].suit, play.rank))
  best?.name else panic("the leader can't fib")
}

fn Scorekeeper.worth(self, trick: Size) -> Int {
  1 + @plays[4 * trick..4 * trick + 4].sum(play => [0, 0, 0, 0, 1, 2, 3, 4][play.rank])
}

fn Scorekeeper.seat_of(self, name: Str) -> Size { @names.find(name) else panic("not a player") }

fn Scorekeeper.add(edit self, name: Str, points: Int) { @scores[@seat_of(name)] += points }

fn Scorekeeper.score_line(self) -> Text {
  "Scores: {List.filled_by(4, seat => "{@names[seat]} {@scores[seat]}").join(", ")}."
}

test "an onlooker agrees about every lead, trick, rewind, fine and total" (seed: u32) {
  var rng = random.new(seed), game = any_game(edit rng)
  names = players.first_items(people_in(game).size).map(name => "{name}") + ["fox", "owl", "rook"]
  var keeper = Scorekeeper { names: names[..4] }
  var heard = ""
  while not game.is_over() { heard.add(take_any_step(edit game, edit rng)) }
  for line in heard.lines() { keeper.hear(line) }

  winners = keeper.names.filter(name => keeper.scores[keeper.seat_of(name)] == keeper.scores.max())
  expect keeper.deals == 4 and keeper.due.is_empty()
  expect heard.ends_with("The game goes to {winners.join(" and ")}!\n")
  expect game.act(0, :look) fails :game_over
}

test "wherever the players fall silent, time alone ends the game" (seed: u32) {
  var rng = random.new(seed), game = any_game(edit rng)
  while not game.is_over() and rng.chance(0.99) { _ = take_any_step(edit game, edit rng) }
  if people_in(game).size < 2 { return }

  // A deal has at most 40 moves, and a last call.
  for _ in 0..4 * 41 {
    if not game.is_over() { take_step(edit game, :run_out_of_time) }
  }

  expect game.is_over()
}

test "the server never fibs, starts a pass or accuses in a person's name" (seed: u32) {
  var rng = random.new(seed), game = Game(players[..rng.between(3, 4)])
  loop {
    before = deal_of(game)
    step = any_step(game, 0, edit rng)
    take_step(edit game, step) catch Refusal(_) { continue }
    after = deal_of(game)
    if after.trumps != :spades { return }

    stood_in_for = seats.filter(
      seat => not bots_in(game).has(seat) and not (step is :act(actor, _) and actor == seat)
    )
    expect after.passes[before.passes.size..].all(pass => not stood_in_for.has(pass.from))
    expect after.rulings[before.rulings.size..].all(ruling => not stood_in_for.has(ruling.accuser))
    for plays in after.tricks.map(trick => trick.plays) + [after.open_trick] {
      for play in plays {
        if play.time < truth_of(before).now() or not stood_in_for.has(play.seat) { continue }
        led = suit_of(plays[0].card)
        expect suit_of(play.card) == led
          or not truth_of(after).holds_suit(play.time, play.seat, led)
      }
    }
  }
}
