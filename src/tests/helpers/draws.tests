// Draws deals, moves and the steps of a game at random.
import random
import /src/accusation { Citation }
import /src/command { Action }
import /src/deal { Deal }
import /src/game { Game, bots_in, deal_of, has_timed_out, people_awaited_in, people_in }
import /src/history { Layout, Seat, seat_count }
import ./sample_deals { players, usual_layout }

pub fn any_layout(edit rng: random.Rng) -> Layout {
  var layout = usual_layout()
  rng.shuffle(edit layout)
  layout
}

// A legal play or pass for the seat whose turn it is, with no regard for suits.
pub fn any_move(deal: Deal, seat: Seat, edit rng: random.Rng) -> Action {
  chosen = rng.choice(deal.hand(seat)) else panic("an empty hand")
  if deal.open_pass() is not none { return :pass(chosen, none) }
  if deal.has_used_pass(seat) or rng.chance(0.85) { return :play(chosen) }
  :pass(chosen, players[(seat + rng.between(1, 3)) % 4])
}

// Some of what the seat could cite, in any order. That may be very little, or all of it.
pub fn any_citations(deal: Deal, seat: Seat, edit rng: random.Rng) -> List<Citation> {
  plays = deal.tricks.flat_map(trick => trick.plays) + deal.open_trick
  var known = plays.map(play => Citation.play(play.card))
    + deal.ever_held(seat).map(card => Citation.held(card))
    + List.filled_by(deal.tricks.size, index => Citation.whole_trick(index))
  rng.shuffle(edit known)
  known.truncate(rng.between(1, known.size))
  known
}

pub type Step =
  | act(Seat, Action)
  | type_a_line(Seat)
  | run_out_of_time
  | wait_briefly
  | leave(Seat)
  | drop(Seat)
  | rejoin(Seat)

pub fn take_step(edit game: Game, step: Step) {
  match step {
    :act(seat, action) => game.act(seat, action)
    :type_a_line(seat) => game.note_line(seat)
    :run_out_of_time => game.enforce_clocks(Clock.monotonic() + 2m)
    :wait_briefly => game.enforce_clocks(Clock.monotonic() + 10s)
    :leave(seat) => game.hand_to_stand_in(seat)
    :drop(seat) => game.lose_connection(seat)
    :rejoin(seat) => game.rejoin(seat)
  }
}

// How often each kind of step is drawn, relative to the others. Nearly half are moves, so that a
// game gets to its end. Departures are rare, so that most steps have several people at the table.
table StepKind    | weight: F64 {
  due_move        | 49.0
  accusation      | 20.0
  wild_command    | 20.0
  look            | 5.0
  run_out_of_time | 5.0
  wait_briefly    | 3.0
  drop            | 2.0
  rejoin          | 2.0
  leave           | 1.0
}

// Anything that could happen next, including a command that will be refused. Seat `staying` never
// leaves or drops.
pub fn any_step(game: Game, staying: Seat, edit rng: random.Rng) -> Step {
  seat = rng.choice(people_in(game)) else panic("an empty table")
  drawn = rng.weighted(StepKind.all.map(kind => kind.weight)) else panic("no weights")
  match StepKind.all[drawn] {
    :accusation if not deal_of(game).tricks.is_empty() => {
      trick = rng.below(deal_of(game).tricks.size)
      citations = any_citations(deal_of(game), seat, edit rng)
      :act(seat, :accuse(game.name_of(rng.below(4)), trick, citations))
    }
    :wild_command => :act(seat, wild_action(game, edit rng))
    :look => :act(seat, :look)
    :run_out_of_time => :run_out_of_time
    :wait_briefly => :wait_briefly
    :drop if seat != staying => :drop(seat)
    :rejoin => :rejoin(rng.below(seat_count - bots_in(game).size))
    :leave if seat != staying => :leave(seat)
    :due_move | :accusation | :drop | :leave => step_towards_a_move(game, edit rng)
  }
}

fn step_towards_a_move(game: Game, edit rng: random.Rng) -> Step {
  awaited = rng.choice(people_awaited_in(game)) else panic("the game waits for nobody")
  if not people_in(game).has(awaited) {
    return if rng.chance(0.5) { :rejoin(awaited) } else { :wait_briefly }
  }

  if has_timed_out(game, awaited) and rng.chance(0.8) { return :type_a_line(awaited) }
  :act(awaited, any_due_action(game, awaited, edit rng))
}

// A legal play, pass or `ready` for a seat that the game is waiting for.
pub fn any_due_action(game: Game, seat: Seat, edit rng: random.Rng) -> Action {
  if deal_of(game).turn() is none { return :ready }
  move = any_move(deal_of(game), seat, edit rng)
  :pass(card, some(name)) = move else return move
  :pass(card, game.name_of(players.find(name) else panic("not a player")))
}

// A command that takes no account of whose turn it is, or of where the cards are.
fn wild_action(game: Game, edit rng: random.Rng) -> Action {
  chosen = rng.below(32)
  name = game.name_of(rng.below(4))
  match rng.below(7) {
    0 | 1 => :play(chosen)
    2 => :pass(chosen, name)
    3 => :pass(chosen, none)
    4 => :accuse(name, rng.below(8), [:held(chosen)])
    5 => :accuse(name, rng.below(8), [:play(chosen), :whole_trick(rng.below(8))])
    else => :ready
  }
}
