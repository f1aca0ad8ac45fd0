// People join, drop, quit and return at random at one table, at times hundreds of times a minute. A
// plain model of the rules in README.md and NOTES.md says what each connection has to be told.
import random
import shared_state { Tx }
import tasks
import /src/club { Club, empty_club, game_in }
import /src/command { Name }
import /src/game { Game, awaited_in, deal_of }
import /src/ids { PlayerId }
import /src/view
import ./helpers/draws { any_due_action }
import ./helpers/sample_deals { players }
import ./helpers/transcripts { key_in }

type Presence = connected(PlayerId) | dropped(seconds: Int) | replaced | quit

data Person {
  name: Text,
  key: Text = "",
  presence: Presence,
  is_silent: Bool = false,
  // How long they've been connected and waiting for someone else to move.
  seconds_held_up: Int = 0,
  // When they were told that someone else had come or gone, on any connection.
  times_told: List<MonotonicTime> = [],
}

fn Person.connection(self) -> PlayerId? {
  if @presence is :connected(id) { id } else { none }
}

fn Person.counts(self) -> Bool { @presence is :connected(_) | :dropped(_) }

const comings_and_goings: List<Text> = ["sits down at", " leaves.", "lost the", "is back"]
const news_phrases: List<Text> = comings_and_goings + ["takes over", "out of time"]
const last_arrival = "di sits down at table main (4 of 4: ann, bob, cy, di)."

fn Person.is_about_another_coming_or_going(self, line: Str) -> Bool {
  not line.starts_with("{@name} ") and comings_and_goings.any(phrase => line.contains(phrase))
}

// Returns all that the person has been sent since the last call, and checks the news in it.
fn Person.listen(edit self, edit club: Club, news: [Text]) -> Text {
  now = Clock.monotonic()
  var due = List<Text>()
  for line in news {
    if @is_about_another_coming_or_going(line) {
      if @times_told.count(time => now - time < 60s) >= 60 { continue }
      @times_told.push(now)
    }

    due.push(line)
  }

  heard = club.take_outbox(@connection() else panic("nobody is listening")).text
  heard_news = heard.lines().filter(line => news_phrases.any(phrase => line.contains(phrase)))
  expect heard_news.join("\n") == due.join("\n")

  // Anything that came with such a line would be a way round the limit.
  if news is [line] and @is_about_another_coming_or_going(line) and line != last_arrival {
    expect heard.lines().size == due.size
  }

  heard
}

type Model {
  club: Club = empty_club(),
  people: List<Person> = [],
  old_connections: List<PlayerId> = [],
  turn_seconds: Int = 0,
  paused_seconds: Int = 0,
}

fn start_game(person_count: Size, edit tx: Tx, edit rng: random.Rng) -> Model {
  var model = Model {}
  for name in players[..person_count] {
    // A stranger would start the game if three were waiting.
    if model.people.size < 3 and rng.chance(0.3) { model.let_strangers_visit(edit tx, edit rng) }
    arrival = model.arrival_of(name)
    id = model.club.join(edit tx, name, "main")
    model.people.push(Person { name, presence: :connected(id) })
    if model.people.size < 4 { model.check_waiting_table(arrival) }
  }

  if person_count < 4 {
    model.club.start_with_bots(edit tx, model.people[0].connection() else 0)
  }

  news: List<Text> = if person_count < 4 { [] } else { [last_arrival] }
  for edit person in model.people { person.key = key_in(person.listen(edit model.club, news)) }
  model
}

fn Model.arrival_of(self, name: Str) -> Text {
  seated = @people.map(person => person.name) + [name]
  "{name} sits down at table main ({seated.size} of 4: {seated.join(", ")})."
}

fn Model.let_strangers_visit(edit self, edit tx: Tx, edit rng: random.Rng) {
  for _ in 0..rng.below(100) {
    name: Name = if rng.chance(0.5) { "x" } else { "y" }
    id = @club.join(edit tx, name, "main")
    expect @club.take_outbox(id).text.starts_with(@arrival_of(name))
    @check_waiting_table(@arrival_of(name))
    _ = tasks.sleep(1s * rng.below(3))
    @club.leave(edit tx, id, none, if rng.chance(0.5) { :quit } else { :drop })
    @check_waiting_table("{name} leaves.")
  }
}

fn Model.check_waiting_table(edit self, news: Text) {
  for edit person in @people { _ = person.listen(edit @club, [news]) }
}

fn Model.game(self) -> Game { game_in(@club) else panic("the game is gone") }

fn Model.is_paused(self) -> Bool { @people.all(person => person.connection() is none) }

fn Model.is_discarded(self) -> Bool {
  @paused_seconds >= 30 * 60 or @people.all(person => person.presence == :quit)
}

// Each of these steps returns what everyone who is connected has to be told about people.
fn Model.pass_a_second(edit self, edit tx: Tx) -> List<Text> {
  awaited = awaited_in(@game())
  _ = tasks.sleep(1s)
  now = Clock.monotonic()
  for room_id in @club.rooms_with_expired_clocks(now) {
    @club.enforce_clocks(edit tx, room_id, now)
  }

  @club.discard_abandoned_games(now)
  if @is_paused() {
    @paused_seconds += 1
    return []
  }

  var news = List<Text>()
  for seat, edit person in @people {
    is_held_up = person.connection() is not none and not awaited.has(seat)
    person.seconds_held_up = if is_held_up { person.seconds_held_up + 1 } else { 0 }
    expect person.seconds_held_up <= 120  // Nobody could hold them up longer by staying.

    :dropped(seconds) = person.presence else continue
    person.presence = if seconds + 1 < 60 { :dropped(seconds + 1) } else { :replaced }
    if person.presence == :replaced {
      news.push("An honest stand-in takes over for {person.name}.")
    }
  }

  @turn_seconds += 1
  if @people.count(person => person.counts()) < 2 { return news }
  for seat, edit person in @people {
    limit = if person.is_silent { 10 } else { 120 }
    if awaited.has(seat) and person.counts() and @turn_seconds >= limit {
      person.is_silent = true
      news.push("{person.name} is out of time, so the server makes an honest move.")
    }
  }

  news
}

fn Model.disconnect(edit self, edit tx: Tx, seat: Size, is_quitting: Bool) -> List<Text> {
  edit person = @people[seat]
  id = person.connection() else return []
  @club.leave(edit tx, id, none, if is_quitting { :quit } else { :drop })
  person.presence = if is_quitting { :quit } else { :dropped(0) }
  person.seconds_held_up = 0
  if not is_quitting { return ["{person.name} lost the connection."] }
  ["{person.name} leaves.", "An honest stand-in takes over for {person.name}."]
}

fn Model.rejoin(edit self, edit tx: Tx, seat: Size) -> List<Text> {
  was_one_left = @people.count(person => person.counts()) == 1
  edit person = @people[seat]
  if person.presence == :quit {
    expect @club.rejoin(edit tx, person.key) fails :unknown_key
    return []
  }

  if person.connection() is some(id) { @old_connections.push(id) }
  if was_one_left and not person.counts() { @turn_seconds = 0 }
  person.presence = :connected(@club.rejoin(edit tx, person.key))
  person.is_silent = false
  @paused_seconds = 0
  ["{person.name} is back."]
}

fn Model.move(edit self, edit tx: Tx, seat: Size, edit rng: random.Rng) -> List<Text> {
  id = @people[seat].connection() else return []
  @club.reply(edit tx, id, "")
  @people[seat].is_silent = false
  game = @game()
  if awaited_in(game).has(seat) { @club.act(edit tx, id, any_due_action(game, seat, edit rng)) }
  []
}

// Whatever a connection does after its seat was taken, it changes nothing and learns nothing.
fn Model.use_old_connection(edit self, edit tx: Tx, edit rng: random.Rng) -> List<Text> {
  id = rng.choice(@old_connections) else return []
  before = @game()
  @club.reply(edit tx, id, "")
  for seat in awaited_in(before) {
    @club.act(edit tx, id, any_due_action(before, seat, edit rng))
  }

  @club.act(edit tx, id, :look)
  @club.start_with_bots(edit tx, id)
  @club.reply(edit tx, id, "a reply\n")
  expect @club.has_output(id)
  outbox = @club.take_outbox(id)
  expect outbox.text == "Your seat was taken by another connection.\n" and outbox.is_last
  @club.leave(edit tx, id, none, if rng.chance(0.5) { :quit } else { :drop })
  expect @game() == before
  []
}

fn Model.check_step(edit self, before: Game, news: [Text]) {
  expect (game_in(@club) is none) == @is_discarded()
  game = game_in(@club) else return
  if deal_of(game) != deal_of(before) {
    expect not @is_paused()
    @turn_seconds = 0
    for edit person in @people { person.seconds_held_up = 0 }
  }

  keys = @people.map(person => person.key)
  for seat, edit person in @people {
    if person.connection() is none { continue }
    heard = person.listen(edit @club, news)
    expect not keys.any(key => heard.contains(key))
    if heard.lines().last()?.cut_text("You hold ").1 is some(hand) {
      expect hand == view.hand(deal_of(game), seat)
    }
  }
}

// How often each kind of step is drawn, relative to the others. Drops outnumber returns, so that
// games get paused. Quitting is rare because it's for good, and a restless spell because it lasts
// for hundreds of steps.
table StepKind       | weight: F64 {
  move               | 69.0
  drop               | 43.0
  let_time_pass      | 40.0
  rejoin             | 35.0
  use_old_connection | 10.0
  quit               | 3.0
  restless_spell     | 2.0
}

fn check_drawn_game(edit rng: random.Rng) {
  var tx = Tx.for_test()
  var model = start_game(rng.between(1, 4), edit tx, edit rng)
  var seconds_to_pass = 0, restless_steps = 0
  while not model.is_discarded() and deal_of(model.game()).trumps != :diamonds {
    before = model.game()
    seat = rng.below(model.people.size)
    news = if seconds_to_pass > 0 {
      seconds_to_pass -= 1
      model.pass_a_second(edit tx)
    } else if restless_steps > 0 {
      restless_steps -= 1
      match rng.below(10) {
        0..=1 => model.pass_a_second(edit tx)
        2..=3 => model.disconnect(edit tx, seat, false)
        else => model.rejoin(edit tx, seat)
      }
    } else {
      drawn = rng.weighted(StepKind.all.map(kind => kind.weight)) else panic("no weights")
      match StepKind.all[drawn] {
        :move => model.move(edit tx, seat, edit rng)
        :drop => model.disconnect(edit tx, seat, false)
        :let_time_pass => {
          longest = if model.is_paused() and rng.chance(0.05) { 40 * 60 } else { 130 }
          seconds_to_pass = rng.below(longest)
          []
        }
        :rejoin => model.rejoin(edit tx, seat)
        :use_old_connection => model.use_old_connection(edit tx, edit rng)
        :quit => model.disconnect(edit tx, seat, true)
        :restless_spell => {
          restless_steps = rng.below(500)
          []
        }
      }
    }

    model.check_step(before, news)
  }

  if model.is_discarded() {
    for person in model.people {
      expect model.club.rejoin(edit tx, person.key) fails :unknown_key
    }
  }
}

test "drops, pauses and returns go as a plain model of their rules says" (seed: u32) {
  set_time_limit(120s)
  var rng = random.new(seed)
  for _ in 0..10 { check_drawn_game(edit rng) }
}
