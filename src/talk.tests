// People type lines, return and run out of time at random, through the first deal and into the
// next.
import random
import ./cards
import ./club { game_in }
import ./game { Game, awaited_in, deal_of }
import ./tests/helpers/sample_deals { players }
import ./tests/helpers/transcripts { key_in, too_late }

data Person { name: Text, id: PlayerId, key: Text = "", prompt: Text = "", is_late: Bool = false }

// Returns what has been sent since the last call.
fn Person.listen(edit self) -> Text {
  heard = shared_state.change(Shared, (state, _) => state.take_outbox(@id)).text
  for line in heard.lines() {
    if line.starts_with(">") or line.starts_with("Waiting for") { @prompt = line }
    if line.starts_with("{@name} is out of time") { @is_late = true }
  }

  heard
}

fn the_game() -> Game {
  shared_state.read(Shared, state => game_in(state)) else panic("the game is gone")
}

fn let_time_pass(time: Duration) {
  _ = tasks.sleep(time)
  now = Clock.monotonic()
  shared_state.change(Shared, (state, tx) => {
    for room_id in state.rooms_with_expired_clocks(now) {
      state.enforce_clocks(edit tx, room_id, now)
    }
  })
}

// The card is usually one that the seat holds.
fn any_card_line(seat: Size, edit rng: random.Rng) -> Text {
  held = rng.choice(deal_of(the_game()).hand(seat))
  card = cards.name(if rng.chance(0.9) and held is some(one) { one } else { rng.below(32) })
  lines: List<Text> = [card, "play {card}", "pass {card}", "pass {card} {players[rng.below(4)]}"]
  lines[rng.below(lines.size)]
}

fn any_other_line(edit rng: random.Rng) -> Text {
  lines: List<Text> = ["", "look", "help", "ready", "bots", "play 6S", "accuse bob 1 played 1"]
  lines[rng.below(lines.size)]
}

fn check_line(edit people: List<Person>, seat: Size, edit rng: random.Rng) {
  is_card = rng.chance(0.7)
  line = if is_card { any_card_line(seat, edit rng) } else { any_other_line(edit rng) }
  Person { id, prompt, is_late, .. } = copy people[seat]
  before = deal_of(the_game())
  _ = handle_line(id, line)
  people[seat].is_late = false
  for listener, edit person in people {
    heard = person.listen()
    if is_late and is_card {
      expect deal_of(the_game()) == before
      expect heard == if listener == seat { "{too_late}{prompt}\n" } else { "" }
    } else {
      expect not heard.contains(too_late)
    }
  }
}

test "a card is held back just when it's the first line since its player ran out of time" (
  seed: u32,
) with Shared = club.new() {
  var rng = random.new(seed)
  var people = players[..rng.between(2, 4)].map(name => {
    Person {
      name,
      id: shared_state.change(Shared, (state, tx) => state.join(edit tx, name, "main")),
    }
  })

  _ = handle_line(people[0].id, "bots")
  for edit person in people { person.key = key_in(person.listen()) }
  while deal_of(the_game()).trumps == :spades or deal_of(the_game()).tricks.is_empty() {
    for edit person in people { _ = person.listen() }
    seat = if rng.chance(0.5) { awaited_in(the_game())[0] } else { rng.below(people.size) }
    match rng.below(10) {
      0..=2 => let_time_pass(if rng.chance(0.5) { 10s } else { 2m })
      3 => {
        edit person = people[seat]
        person.id = shared_state.change(Shared, (state, tx) => state.rejoin(edit tx, person.key))
        person.is_late = false
      }
      else => check_line(edit people, seat, edit rng)
    }
  }
}
