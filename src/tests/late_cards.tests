// A card is held back if it's the first line since its player ran out of time.
import random
import shared_state
import tasks
import server/scenarios { wait }
import /src/cards
import /src/club { Shared, game_in, replace_deal }
import /src/deal { Deal }
import /src/game { Game, awaited_in, deal_of }
import /src/ids { PlayerId }
import /src/main { with_server, with_server_on_shared_club }
import /src/talk { type_line }
import ./helpers/sample_deals { layout_without_diamonds_for_bob, players }
import ./helpers/scenes { play, receive, seat_four, send }
import ./helpers/transcripts { key_in, last_hand, prompted_seat, too_late }

const di_to_follow_hearts =
  "> Your turn to follow hearts, or fib (spades are trumps). You hold AS | QH KH | QD KD | QC KC\n"

// The server plays JC for di at the end of the first trick, which ann wins.
fn let_di_run_out_of_time() {
  _ = seat_four()
  deal = Deal(layout_without_diamonds_for_bob(), :spades, 0)
  shared_state.change(Shared, (state, _) => replace_deal(edit state, deal))
  for seat, card in ["AC", "7C", "10C"] { _ = play(seat, card) }
  wait(2m)
  for name in players {
    expect receive(name).contains("honest move.\ndi plays JC.\n")
  }
}

fn lead_hearts_round_to_di() {
  for seat, card in ["AH", "8H", "10H"] { _ = play(seat, card) }
}

test "a card that comes after its turn ran out isn't played in the next trick"
    with scenarios, Shared = club.new() {
  with_server_on_shared_club(() => {
    let_di_run_out_of_time()
    lead_hearts_round_to_di()
    expect play(3, each("KC", "play QH", "7S")) == ["", "", "", "{too_late}{di_to_follow_hearts}"]
    wait(30s)
    expect play(3, "QH").all(heard => heard.starts_with("di plays QH.\n"))
  })
}

test "a late pass is refused once" with scenarios, Shared = club.new() {
  with_server_on_shared_club(() => {
    let_di_run_out_of_time()
    lead_hearts_round_to_di()
    expect play(3, "pass QD ann") == ["", "", "", "{too_late}{di_to_follow_hearts}"]
    expect send("di", "pass QD ann\n") == "di passes QD face down to ann.\nWaiting for ann.\n"
  })
}

test "after any other first line, a card is played at the first try"
    with scenarios, Shared = club.new() {
  with_server_on_shared_club(() => {
    let_di_run_out_of_time()
    lead_hearts_round_to_di()
    (line, answer) = each(
      ("look", "== Deal 1 of 4"),
      ("ready", "Sorry, the last trick"),
      ("play 6S", "Sorry, a card is written"),
      ("", "di plays"),
    )
    heard = send("di", "{line}\nQH\n")
    expect heard.starts_with(answer) and heard.contains("di plays QH.\n")
  })
}

test "a late card is refused as late on someone else's turn too"
    with scenarios, Shared = club.new() {
  with_server_on_shared_club(() => {
    let_di_run_out_of_time()
    expect play(3, "KC") == ["", "", "", "{too_late}Waiting for ann.\n"]
    expect send("di", "KC\n") == "Sorry, it isn't your turn.\n"
  })
}

test "a card is held back after a last call's time has run out too" with scenarios {
  with_server(() => {
    var heard = seat_four()
    for _ in 0..32 {
      seat = prompted_seat(heard)
      heard = play(seat, last_hand(heard[seat])[0])
    }

    wait(2m)
    told = receive("bob")
    prompt = told.lines().last() else ""
    expect told.contains("== Deal 2 of 4") and prompt.starts_with("> Your turn to lead")
    card = last_hand(told)[0]
    expect send("bob", "{card}\n") == "{too_late}{prompt}\n"
    expect send("bob", "{card}\n") == "bob plays {card}.\nWaiting for cy.\n"
  })
}

test "a player whose card came too late has two minutes for their next turn" with scenarios {
  with_server(() => {
    card = last_hand(seat_four()[0])[0]
    wait(125s)
    expect send("ann", "{card}\n").ends_with("{too_late}Waiting for bob.\n")

    var heard = players.map(receive)
    while prompted_seat(heard) != 0 {
      seat = prompted_seat(heard)
      heard = play(seat, last_hand(heard[seat])[0])
    }

    wait(115s)
    expect receive("ann") == ""
    wait(10s)
    expect receive("ann").starts_with("ann is out of time")
  })
}

// In the last test, people type lines, return and run out of time at random, through the first deal
// and into the next.
data Person { name: Text, id: PlayerId, key: Text = "", prompt: Text = "", is_late: Bool = false }

// Returns what has been sent since the last call.
fn Person.listen(edit self) -> Text {
  heard = shared_state.change(Shared, (state, _) => state.take_outbox(@id)).text
  for line in heard.lines() {
    if line.starts_with(">") or line.starts_with("Waiting for") { @prompt = line }
    if line.starts_with("{@name} is out of time") { @is_late = true }
  }

  heard
}

fn the_game() -> Game {
  shared_state.read(Shared, state => game_in(state)) else panic("the game is gone")
}

fn let_time_pass(time: Duration) {
  _ = tasks.sleep(time)
  now = Clock.monotonic()
  shared_state.change(Shared, (state, tx) => {
    for room_id in state.rooms_with_expired_clocks(now) {
      state.enforce_clocks(edit tx, room_id, now)
    }
  })
}

// The card is usually one that the seat holds.
fn any_card_line(seat: Size, edit rng: random.Rng) -> Text {
  held = rng.choice(deal_of(the_game()).hand(seat))
  card = cards.name(if rng.chance(0.9) and held is some(one) { one } else { rng.below(32) })
  lines: List<Text> = [card, "play {card}", "pass {card}", "pass {card} {players[rng.below(4)]}"]
  lines[rng.below(lines.size)]
}

fn any_other_line(edit rng: random.Rng) -> Text {
  lines: List<Text> = ["", "look", "help", "ready", "bots", "play 6S", "accuse bob 1 played 1"]
  lines[rng.below(lines.size)]
}

fn check_line(edit people: List<Person>, seat: Size, edit rng: random.Rng) {
  is_card = rng.chance(0.7)
  line = if is_card { any_card_line(seat, edit rng) } else { any_other_line(edit rng) }
  Person { id, prompt, is_late, .. } = copy people[seat]
  before = deal_of(the_game())
  type_line(id, line)
  people[seat].is_late = false
  for listener, edit person in people {
    heard = person.listen()
    if is_late and is_card {
      expect deal_of(the_game()) == before
      expect heard == if listener == seat { "{too_late}{prompt}\n" } else { "" }
    } else {
      expect not heard.contains(too_late)
    }
  }
}

test "a card is held back just when it's the first line since its player ran out of time" (
  seed: u32,
) with Shared = club.new() {
  var rng = random.new(seed)
  var people = players[..rng.between(2, 4)].map(name => {
    Person {
      name,
      id: shared_state.change(Shared, (state, tx) => state.join(edit tx, name, "main")),
    }
  })

  type_line(people[0].id, "bots")
  for edit person in people { person.key = key_in(person.listen()) }
  while deal_of(the_game()).trumps == :spades or deal_of(the_game()).tricks.is_empty() {
    for edit person in people { _ = person.listen() }
    seat = if rng.chance(0.5) { awaited_in(the_game())[0] } else { rng.below(people.size) }
    match rng.below(10) {
      0..=2 => let_time_pass(if rng.chance(0.5) { 10s } else { 2m })
      3 => {
        edit person = people[seat]
        person.id = shared_state.change(Shared, (state, tx) => state.rejoin(edit tx, person.key))
        person.is_late = false
      }
      else => check_line(edit people, seat, edit rng)
    }
  }
}
