import random
import ./command { Action }
import ./tests/helpers/draws { any_layout, any_move }
import ./tests/helpers/sample_deals { card, cards_named, players, usual_layout }

// Spades are trumps, and seat 0 leads.
fn usual_deal() -> Deal { Deal(usual_layout(), :spades, 0) }

fn Deal.play_in_turn(edit self, names: Str) {
  for each_card in cards_named(names) { @play(@turn() else panic("it's over"), each_card) }
}

fn Deal.scores(self) -> List<Int> { history.seats.map(seat => @score(seat)) }

test "the highest card of the led suit wins, and its player leads next" {
  var deal = usual_deal()
  deal.play_in_turn("7D 9D KD AC")
  expect deal.scores() == [0, 0, 8, 0]
  expect deal.turn() == 2
}

test "the highest trump wins, even from a player who could have followed suit" {
  var deal = usual_deal()
  deal.play_in_turn("AH 9S JS AS")
  expect deal.scores() == [0, 0, 0, 10]
}

test "a player has to wait their turn, and hold the card" {
  var deal = usual_deal()
  expect deal.play(1, card("9S")) fails :not_your_turn
  expect deal.play(0, card("9S")) fails :not_in_hand
  deal.play_in_turn("AH 9H JC 7H")
  expect deal.play(0, card("AH")) fails :not_in_hand
}

test "a deal ends after eight tricks, which are worth 48 points" {
  var deal = usual_deal()
  while deal.turn() is some(seat) { deal.play(seat, deal.hand(seat)[0]) }
  expect deal.tricks.size == 8 and deal.scores().sum() == 48
}

test "a pass waits for a card to come back, and then the passer plays" {
  var deal = usual_deal()
  deal.play_in_turn("AH")
  deal.pass(1, card("9H"), 0)
  expect deal.play(1, card("9S")) fails :not_your_turn
  expect deal.play(0, card("KH")) fails :must_pass_back
  expect deal.pass(0, card("KH"), 2) fails :must_pass_back
  expect deal.pass_back(0, card("9S")) fails :not_in_hand

  deal.pass_back(0, card("7C"))
  expect deal.turn() == 1
  expect deal.hand(0) == cards_named("7S 8S 9H QH KH 7D 8D")
  expect deal.hand(1) == cards_named("9S 10S 9D 10D 7C 8C 9C 10C")
}

test "a player starts one pass in a deal, on their own turn, to someone else" {
  var deal = usual_deal()
  expect deal.pass(1, card("9H"), 0) fails :not_your_turn
  expect deal.pass(0, card("AH"), 0) fails :pass_to_self
  expect deal.pass_back(0, card("AH")) fails :bad_pass

  deal.pass(0, card("AH"), 1)
  deal.pass_back(1, card("AH"))
  expect deal.pass(0, card("AH"), 2) fails :pass_used
}

// Accuses a play in the first trick, and returns whether it was proved to be a fib.
fn Deal.convicts(edit self, accuser: Seat, accused: Seat, played: Str, held: Str = "") -> Bool {
  citations = cards_named(played).map(card => Citation.play(card))
    + cards_named(held).map(card => Citation.held(card))
  @accuse(Accusation { accuser, accused, trick: 0, citations }).1 is not :alibi(_)
}

test "a proved fib is fined, and its trick goes to the best card that's left" {
  var deal = usual_deal()
  deal.play_in_turn("AH 9S JC 7H  9H")
  expect deal.scores() == [0, 6, 0, 0]
  expect deal.convicts(3, 1, played: "9H")
  expect deal.scores() == [6, -3, 0, 3]
  expect deal.convicts(0, 1, played: "9H") fails :already_convicted
}

test "a real fib goes free if the proof isn't cited, and only someone else can try again" {
  var deal = usual_deal()
  deal.play_in_turn("AH 9S JC 7H  9H")
  expect not deal.convicts(0, 1, played: "7H", held: "KH QH")
  expect deal.scores() == [-2, 8, 0, 0]
  expect deal.convicts(0, 1, played: "9H") fails :already_accused
  expect deal.convicts(2, 1, played: "9H")
}

test "a fib that lost its trick is only fined" {
  var deal = usual_deal()
  deal.play_in_turn("AH 8C JS 7H  JC 10H 7C 9H")
  expect deal.convicts(0, 1, played: "9H")
  expect deal.tricks[0].owner == 2 and deal.scores() == [3, -3, 8, 0]
}

test "a trick's points move once, even if they go to a second fibber" {
  var deal = usual_deal()
  deal.play_in_turn("AH 9S JC AS  7H QH 9H")
  if each(true, false) {
    expect deal.convicts(2, 3, played: "7H") and deal.convicts(2, 1, played: "9H")
    expect deal.scores() == [0, 7, 6, -3]
  } else {
    expect deal.convicts(2, 1, played: "9H") and deal.convicts(2, 3, played: "7H")
    expect deal.scores() == [10, -3, 6, -3]
  }
}

test "an accusation has to name a real suspect, and cite what its accuser knows" {
  var deal = usual_deal()
  deal.play_in_turn("AH 9S JC")
  expect deal.convicts(0, 1, played: "JC") fails :trick_not_finished
  deal.play_in_turn("7H")
  expect deal.convicts(1, 1, played: "JC") fails :accuse_self
  expect deal.convicts(0, 3, played: "JC") fails :followed_suit
  expect deal.convicts(0, 1, played: "") fails :nothing_cited
  expect deal.convicts(0, 1, played: "9H") fails :not_played
  expect deal.convicts(0, 1, played: "", held: "9H") fails :never_held
  expect deal.rulings.is_empty()
}

// Only a higher trump could have beaten 8S, and seat 1 went on to lead. See README.md.
test "winning a trick is no evidence, until the winning card is cited" {
  var deal = usual_deal()
  deal.play_in_turn("7S 9D JS AS  AD 8S 9S JD  8C")
  expect not deal.convicts(0, 1, played: "8S")
  expect deal.convicts(2, 1, played: "9S")
}

test "a player who is handed the telltale card can cite it" {
  var deal = usual_deal()
  deal.play_in_turn("AH 9S JC 7H")
  deal.pass(1, card("9H"), 2)
  deal.pass_back(2, card("QC"))
  expect deal.convicts(0, 1, played: "", held: "9H") fails :never_held
  expect deal.convicts(2, 1, played: "", held: "9H")
}

// These let other modules' tests see what only the server knows.
pub fn truth_of(deal: Deal) -> History { deal.history }

pub fn make_move(edit deal: Deal, seat: Seat, action: Action) {
  match action {
    :play(card) => deal.play(seat, card)
    :pass(card, some(name)) => deal.pass(seat, card, players.find(name) else panic("not a player"))
    :pass(card, none) => deal.pass_back(seat, card)
    else => panic("not a move")
  }
}

// A deal that stops anywhere after the first trick, and most often at its end.
pub fn any_deal(edit rng: random.Rng) -> Deal {
  var deal = Deal(any_layout(edit rng), Suit.all[rng.below(4)], rng.below(4))
  while deal.turn() is some(seat) and (deal.tricks.is_empty() or rng.chance(0.98)) {
    make_move(edit deal, seat, any_move(deal, seat, edit rng))
  }

  deal
}

// Another deal of which these viewers have seen just the same. The cards that they haven't seen are
// in other hands, or got there in other ways, apart from those that are `kept`.
pub fn twin_of(deal: Deal, viewers: [Seat], kept: [Card], edit rng: random.Rng) -> Deal {
  var twin = deal
  for _ in 0..12 {
    time = if rng.chance(0.5) { deal.history.now() } else { rng.between(0, deal.history.now()) }
    layouts = twin.history.layouts[..=time]
    unseen = cards.deck.filter(card => {
      not kept.has(card)
        and layouts.all(layout => layout[card] is :hand(seat) and not viewers.has(seat))
    })

    // Later moves still have to be possible, so two cards can only trade pasts within one hand.
    a = rng.choice(unseen) else continue
    partners =
      unseen.filter(card => time == deal.history.now() or layouts[time][card] == layouts[time][a])
    traded = with_pasts_traded(twin.history, a, rng.choice(partners) else a, time)
    keeps_convictions = deal.rulings.all(ruling => {
      trick = deal.tricks[ruling.trick]
      not ruling.is_guilty
        or traded.holds_suit(trick.play_by(ruling.accused).time, ruling.accused, trick.led_suit())
    })

    if keeps_convictions { twin.history = traded }
  }

  twin
}

fn with_pasts_traded(truth: History, a: Card, b: Card, until: Size) -> History {
  var dealt = truth.layouts[0]
  dealt.swap(a, b)
  var traded = History(dealt)
  for time, moved in truth.moved_cards {
    other = if moved == a { b } else if moved == b { a } else { moved }
    traded.add(truth.moves[time], if time < until { other } else { moved })
  }

  traded
}

test "a twin shows its viewer the same hand, and has the other cards elsewhere" {
  var rng = random.new(1), deal = usual_deal()
  deal.play_in_turn("AH 9S JC 7H")
  twin = twin_of(deal, [0], [card("9H")], edit rng)
  expect twin.hand(0) == deal.hand(0) and twin.hand(1).has(card("9H"))
  expect [1, 2, 3].all(seat => twin.hand(seat) != deal.hand(seat))
}
