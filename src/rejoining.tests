// People drop, quit and return at random at one table, while time passes a second at a time. A
// plain model of the rules in NOTES.md says what each connection has to be told.
import random
import shared_state { Tx }
import tasks
import ./club { Club, PlayerId, empty_club, game_in }
import ./examples { players }
import ./game { Game, any_due_action, awaited_in, deal_of }
import ./view

type Presence = connected(PlayerId) | dropped(seconds: Int) | replaced | quit

data Person {
  name: Text,
  key: Text,
  presence: Presence,
  is_silent: Bool = false,
  // How long they've been connected and waiting for someone else to move.
  seconds_held_up: Int = 0,
}

fn Person.connection(self) -> PlayerId? {
  if @presence is :connected(id) { id } else { none }
}

fn Person.counts(self) -> Bool { @presence is :connected(_) | :dropped(_) }

type Model {
  club: Club = empty_club(),
  people: List<Person> = [],
  old_connections: List<PlayerId> = [],
  turn_seconds: Int = 0,
  paused_seconds: Int = 0,
}

fn start_game(person_count: Size, edit tx: Tx) -> Model {
  var model = Model {}
  ids = players[..person_count].map(name => model.club.join(edit tx, name, "main"))
  if person_count < 4 { model.club.start_with_bots(edit tx, ids[0]) }
  for seat, id in ids {
    key = model.club.take_outbox(id).text.cut_text("type: rejoin ").1 else panic("no key")
    model.people.push(Person { name: players[seat], key: key[..12], presence: :connected(id) })
  }

  model
}

fn Model.game(self) -> Game { game_in(@club) else panic("the game is gone") }

fn Model.is_paused(self) -> Bool { @people.all(person => person.connection() is none) }

fn Model.is_discarded(self) -> Bool {
  @paused_seconds >= 30 * 60 or @people.all(person => person.presence == :quit)
}

// Each of these steps returns what everyone who is connected has to be told about people.
fn Model.pass_a_second(edit self, edit tx: Tx) -> List<Text> {
  awaited = awaited_in(@game())
  _ = tasks.sleep(1s)
  now = Clock.monotonic()
  for room_id in @club.overdue_rooms(now) { @club.move_for_overdue(edit tx, room_id, now) }
  @club.discard_abandoned_games(now)
  if @is_paused() {
    @paused_seconds += 1
    return []
  }

  var news = List<Text>()
  for seat, edit person in @people {
    is_held_up = person.connection() is not none and not awaited.has(seat)
    person.seconds_held_up = if is_held_up { person.seconds_held_up + 1 } else { 0 }
    expect person.seconds_held_up <= 120  // Nobody could hold them up longer by staying.

    :dropped(seconds) = person.presence else continue
    person.presence = if seconds + 1 < 60 { :dropped(seconds + 1) } else { :replaced }
    if person.presence == :replaced {
      news.push("An honest stand-in takes over for {person.name}.")
    }
  }

  @turn_seconds += 1
  if @people.count(person => person.counts()) < 2 { return news }
  for seat, edit person in @people {
    limit = if person.is_silent { 10 } else { 120 }
    if awaited.has(seat) and person.counts() and @turn_seconds >= limit {
      person.is_silent = true
      news.push("{person.name} is out of time, so the server makes an honest move.")
    }
  }

  news
}

fn Model.disconnect(edit self, edit tx: Tx, seat: Size, is_quitting: Bool) -> List<Text> {
  edit person = @people[seat]
  id = person.connection() else return []
  @club.leave(edit tx, id, if is_quitting { :quit } else { :drop })
  person.presence = if is_quitting { :quit } else { :dropped(0) }
  person.seconds_held_up = 0
  if not is_quitting { return ["{person.name} lost the connection."] }
  ["{person.name} leaves.", "An honest stand-in takes over for {person.name}."]
}

fn Model.rejoin(edit self, edit tx: Tx, seat: Size) -> List<Text> {
  was_one_left = @people.count(person => person.counts()) == 1
  edit person = @people[seat]
  if person.presence == :quit {
    expect @club.rejoin(edit tx, person.key) fails :unknown_key
    return []
  }

  if person.connection() is some(id) { @old_connections.push(id) }
  if was_one_left and not person.counts() { @turn_seconds = 0 }
  person.presence = :connected(@club.rejoin(edit tx, person.key))
  person.is_silent = false
  @paused_seconds = 0
  ["{person.name} is back."]
}

fn Model.move(edit self, edit tx: Tx, seat: Size, edit rng: random.Rng) -> List<Text> {
  id = @people[seat].connection() else return []
  @club.mark_present(id)
  @people[seat].is_silent = false
  game = @game()
  if awaited_in(game).has(seat) { @club.act(edit tx, id, any_due_action(game, seat, edit rng)) }
  []
}

// Whatever a connection does after its seat was taken, it changes nothing and learns nothing.
fn Model.use_old_connection(edit self, edit tx: Tx, edit rng: random.Rng) -> List<Text> {
  id = rng.choice(@old_connections) else return []
  before = @game()
  @club.mark_present(id)
  for seat in awaited_in(before) {
    @club.act(edit tx, id, any_due_action(before, seat, edit rng))
  }

  @club.act(edit tx, id, :look)
  @club.start_with_bots(edit tx, id)
  @club.tell(edit tx, id, "a reply\n")
  @club.repeat_prompt(edit tx, id)
  expect @club.has_output(id)
  outbox = @club.take_outbox(id)
  expect outbox.text == "Your seat was taken by another connection.\n" and outbox.is_last
  @club.leave(edit tx, id, if rng.chance(0.5) { :quit } else { :drop })
  expect @game() == before
  []
}

const news_phrases: List<Text> = ["lost the", " leaves.", "takes over", "is back", "out of time"]

fn Model.check_step(edit self, before: Game, news: [Text]) {
  expect (game_in(@club) is none) == @is_discarded()
  game = game_in(@club) else return
  if deal_of(game) != deal_of(before) {
    expect not @is_paused()
    @turn_seconds = 0
    for edit person in @people { person.seconds_held_up = 0 }
  }

  for seat, person in @people {
    heard = @club.take_outbox(person.connection() else continue).text
    heard_news = heard.lines().filter(line => news_phrases.any(phrase => line.contains(phrase)))
    expect heard_news.join("\n") == news.join("\n")
    expect not @people.any(other => heard.contains(other.key))
    if heard.lines().last()?.cut_text("You hold ").1 is some(hand) {
      expect hand == view.hand(deal_of(game), seat)
    }
  }
}

fn check_drawn_game(edit rng: random.Rng) {
  var tx = Tx.for_test()
  var model = start_game(rng.between(1, 4), edit tx), seconds_to_pass = 0
  while not model.is_discarded() and deal_of(model.game()).trumps != :diamonds {
    before = model.game()
    seat = rng.below(model.people.size)
    news = if seconds_to_pass > 0 {
      seconds_to_pass -= 1
      model.pass_a_second(edit tx)
    } else {
      match rng.below(200) {
        0..=2 => model.disconnect(edit tx, seat, true)
        3..=45 => model.disconnect(edit tx, seat, false)
        46..=80 => model.rejoin(edit tx, seat)
        81..=90 => model.use_old_connection(edit tx, edit rng)
        91..=130 => {
          longest = if model.is_paused() and rng.chance(0.05) { 40 * 60 } else { 130 }
          seconds_to_pass = rng.below(longest)
          []
        }
        else => model.move(edit tx, seat, edit rng)
      }
    }

    model.check_step(before, news)
  }

  if model.is_discarded() {
    for person in model.people {
      expect model.club.rejoin(edit tx, person.key) fails :unknown_key
    }
  }
}

test "drops, pauses and returns go as a plain model of their rules says" (seed: u32) {
  set_time_limit(120s)
  var rng = random.new(seed)
  for _ in 0..10 { check_drawn_game(edit rng) }
}
