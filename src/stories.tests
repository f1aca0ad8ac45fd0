// Plays drawn deals that are full of accusations, and holds each story against all that the deal's
// earlier convictions said. It goes by the words that the table heard, and uses no search.
import random
import ./accusation { Citation }
import ./cards { Card }
import ./deal { Deal, truth_of }
import ./game { Game, awaited_in, deal_of }
import ./history { History, Place, Seat, seats }
import ./refusal { Refusal }
import ./tests/helpers/draws { any_citations, any_due_action }
import ./tests/helpers/sample_deals { players }
import ./tests/helpers/transcripts { cards_in }

// The table has been told whether the seat had the card, at each time up to a conviction.
data Holding { card: Card, seat: Seat, times: List<Bool> }

// The table has been told that the seat had one of these cards at this time.
data Conclusion { suspects: List<Card>, seat: Seat, time: Size }

type Listener { holdings: List<Holding> = [], conclusions: List<Conclusion> = [] }

fn Listener.hear_conviction(edit self, truth: History, accused: Seat, time: Size, lines: [Str]) {
  for line in lines {
    if line.contains("must have held") {
      @conclusions.push(Conclusion { suspects: cards_in(line), seat: accused, time })
    } else if players.find_where(name => line.starts_with("  {name} ")) is some(seat) {
      card = cards_in(line)[0]
      @holdings.push(Holding {
        card,
        seat,
        times: truth.layouts.map(layout => layout[card] == :hand(seat)),
      })
    }
  }
}

// Whether the card has any way through the deal that fits the plays, the holdings and `fits`.
fn Listener.has_way(self, truth: History, card: Card, fits: fn(Size, Place) -> Bool) -> Bool {
  var places = seats.map(seat => Place.hand(seat))
  for time, layout in truth.layouts {
    places.retain(place => {
      (place == :played) == (layout[card] == :played)
        and fits(time, place)
        and @holdings.all(told => {
          told.card != card or told.times.get(time) != (place != :hand(told.seat))
        })
    })

    if truth.moves.get(time) is some(move) and places.has(:hand(move.from)) {
      places.push_unique(move.to)
    }
  }

  not places.is_empty()
}

fn Listener.check_story(self, truth: History, accused: Seat, time: Size, hand: [Card]) {
  for Holding { card, .. } in @holdings {
    expect @has_way(
      truth,
      card,
      (at, place) => at != time or (place == :hand(accused)) == hand.has(card),
    )
  }

  for told in @conclusions {
    expect told.suspects.any(card => {
      @has_way(truth, card, (at, place) => {
        (at != time or (place == :hand(accused)) == hand.has(card))
          and (at != told.time or place == :hand(told.seat))
      })
    })
  }
}

// A card that has been in a pass is the kind that a conviction lists as held.
fn any_evidence(deal: Deal, seat: Seat, edit rng: random.Rng) -> List<Citation> {
  if rng.chance(0.3) { return any_citations(deal, seat, edit rng) }
  passed = deal.passes.flat_map(pass => {
    [pass.time, pass.time + 1].filter_map(time => deal.passed_card(time, seat))
  })

  passed.map(card => Citation.held(card)) + [Citation.whole_trick(0)]
}

fn Listener.accuse_someone(edit self, edit game: Game, edit rng: random.Rng) {
  deal = deal_of(game)
  if deal.tricks.is_empty() { return }
  (accuser, accused, index) = (rng.below(4), rng.below(4), rng.below(deal.tricks.size))
  _ = game.take_mail(0)
  game.act(
    accuser,
    :accuse(players[accused], index, any_evidence(deal, accuser, edit rng)),
  ) catch Refusal(_) {
    return
  }

  heard = game.take_mail(0)
  lines = heard.lines().filter(line => line.starts_with("  "))
  truth = truth_of(deal)
  time = deal.tricks[index].play_by(accused).time
  if heard.contains("GUILTY") {
    @hear_conviction(truth, accused, time, lines)
  } else if lines.first() is some(line) {
    @check_story(truth, accused, time, cards_in(line))
  } else {
    // What really happened is a story for any honest play.
    expect truth.holds_suit(time, accused, deal.tricks[index].led_suit())
  }
}

test "no story contradicts a conviction in its deal, and an honest play always has one" (
  seed: u32,
) {
  var rng = random.new(seed), game = Game(players)
  for trumps in [cards.Suit.spades, cards.Suit.hearts] {
    var listener = Listener {}
    while deal_of(game).trumps == trumps {
      for _ in 0..2 { listener.accuse_someone(edit game, edit rng) }
      seat = awaited_in(game)[0]
      game.act(seat, any_due_action(game, seat, edit rng))
    }
  }
}
