// A game of four deals. It carries out the players' actions, and decides who is told what.
part absence

import ./accusation { Accusation }
import ./attendance { Attendance }
import ./bot
import ./cards { Card, Suit, suit_of }
import ./command { Action, Name }
import ./commentary
import ./deal { Deal }
import ./evidence { Clue }
import ./explanation
import ./history { Seat, seat_count, seats }
import ./refusal { Refusal }
import ./verdict
import ./view

// Each suit is trumps once, and each player leads once.
const deal_count = 4

const bot_names: List<Name> = ["fox", "owl", "rook", "stoat"]

pub type Game {
  names: List<Name>,
  attendance: Attendance,
  deal: Deal,
  // The facts that this deal's convictions have told the table.
  listed_facts: List<Clue> = [],
  // After the last trick, these players may still want to accuse someone.
  not_ready: List<Seat> = copy seats,
  deals_finished: Size = 0,
  earlier_scores: [Int; seat_count] = [0; seat_count],
  mail: List<Text> = List.filled(seat_count, ""),
}
  // A bot may fib and accuse, so it's never given a person's seat.
  claim every method {
    every seat in 0..seat_count {
      @attendance.controls[seat] != :bot or (old @attendance).controls[seat] == :bot
    }
  }
  // No fact is forgotten until the deal is over.
  claim every method {
    @deals_finished > old @deals_finished
      or (@deals_finished == old @deals_finished
        and (old @listed_facts).is_prefix_of(@listed_facts))
  }
  // Only a line or a return clears a timeout.
  claim every method except [act, note_line, rejoin] {
    every seat in 0..seat_count {
      @attendance.has_timed_out[seat] or not (old @attendance).has_timed_out[seat]
    }
  }

// Bots take the seats that are left over. Each key is told to the person at the same position.
pub fn Game.new(people: [Name], keys: [Text] = []) -> Game {
  require 1 <= people.size <= seat_count

  names = copy people
    + bot_names.filter(name => not people.has(name)).first_items(seat_count - people.size)
  var game = Game { names, attendance: Attendance(people.size), deal: shuffled_deal(0) }
  for name in names[people.size..] { game.tell_all(commentary.bot_sits_down(name)) }
  for seat, key in keys { game.tell(seat, commentary.key_notice(key)) }
  game.announce_deal()
  game.advance()
  game
}

fn shuffled_deal(number: Size) -> Deal { Deal(history.shuffled_layout(), Suit.all[number], number) }

pub fn Game.is_over(self) -> Bool { @deals_finished == deal_count }

fn Game.is_running(self) -> Bool { not @is_over() and not @attendance.is_paused() }

pub fn Game.name_of(self, seat: Seat) -> Name { @names[seat] }

// Returns what this seat has been told since the last call.
pub fn Game.take_mail(edit self, seat: Seat) -> Text { replace(edit @mail[seat], "") }

// A card that's the first line since its player ran out of time may have been meant for the turn
// that's gone, so it's held back. That isn't a failure, which would undo clearing the timeout.
pub fn Game.act(edit self, seat: Seat, action: Action) {
  // Such a card is never played or passed, and nobody else hears of it.
  claim if (old @attendance).has_timed_out[seat] and action is :play(_) | :pass(_, _) {
    @has_only_answered(seat, old self)
  }

  // Nobody else's timeout is cleared.
  claim every other in 0..seat_count {
    other == seat or @attendance.has_timed_out[other] == (old @attendance).has_timed_out[other]
  }

  if @is_over() { fail Refusal.game_over }
  if @attendance.has_timed_out[seat] and action is :play(_) | :pass(_, _) {
    @tell(seat, commentary.card_too_late)
    @prompt(seat)
  } else {
    @carry_out(seat, action)
    if action != :look { @advance() }
  }

  @attendance.clear_timeout(seat)
}

// Whether nothing has changed since `before` but this seat's mail, and who has timed out.
spec fn Game.has_only_answered(self, seat: Seat, before: Game) -> Bool {
  identical(self, Game { ..before, attendance: @attendance, mail: @mail })
    and @attendance.controls == before.attendance.controls
    and @attendance.turn_started_at == before.attendance.turn_started_at
    and @attendance.paused_at == before.attendance.paused_at
    and every other in 0..seat_count { other == seat or @mail.get(other) == before.mail.get(other) }
}

fn Game.act_for(edit self, seat: Seat, action: Action) {
  proved require @attendance.controls[seat] == :bot or is_blameless(@deal, seat, action)

  @carry_out(seat, action) catch Refusal(_) { panic("the server only chooses legal moves") }
}

// Only an accuser or a fibber can be fined. A move made in a person's name mustn't use up their
// pass either.
spec fn is_blameless(deal: Deal, seat: Seat, action: Action) -> Bool {
  match action {
    :accuse(_, _, _) | :pass(_, some(_)) => false
    :play(card) => {
      lead = deal.open_trick.first() else return true
      suit_of(card) == suit_of(lead.card)
        or every held in deal.hand(seat) { suit_of(held) != suit_of(lead.card) }
    }
    :look | :ready | :pass(_, none) => true
  }
}

fn Game.carry_out(edit self, seat: Seat, action: Action) {
  match action {
    :look => @tell(seat, @overview(seat))
    :play(card) => @play(seat, card)
    :pass(card, some(name)) => @pass(seat, card, @seat_of(name))
    :pass(card, none) => @pass_back(seat, card)
    :accuse(name, trick, citations) =>
      @accuse(Accusation { accuser: seat, accused: @seat_of(name), trick, citations })
    :ready => @mark_ready(seat)
  }

  // Looking doesn't restart the clock, and everyone shares the time for a last call.
  if action is not :look | :ready { @attendance.restart_turn() }
}

// Moves on to the next decision that a person has to make.
fn Game.advance(edit self) {
  claim if (old @attendance).paused_at is not none { identical(self, old self) }

  while @is_running() {
    if not @awaited_people().is_empty() { return @prompt_all() }
    if @awaited().first() is some(seat) {
      is_bot = @attendance.controls[seat] == :bot
      @act_for(
        seat,
        if is_bot { bot.action(@deal, seat, @names) } else { bot.honest_action(@deal, seat) },
      )
    } else {
      @finish_deal()
    }
  }
}

fn Game.awaited(self) -> List<Seat> {
  if @deal.turn() is some(seat) { [seat] } else { copy @not_ready }
}

fn Game.awaited_people(self) -> List<Seat> {
  @awaited().filter(seat => @attendance.has_person(seat))
}

fn Game.play(edit self, seat: Seat, card: Card) {
  led = suit_of(@deal.open_trick.first()?.card else card)
  @deal.play(seat, card)
  @tell_all(commentary.play(@names[seat], card, led))
  if @deal.open_trick.is_empty() and @deal.tricks.last() is some(trick) {
    @tell_all(commentary.trick_taken(@names[trick.winner], @deal.tricks.size, trick.points()))
  }
}

fn Game.pass(edit self, seat: Seat, card: Card, to: Seat) {
  @deal.pass(seat, card, to)
  @announce_pass(seat, card, to)
}

fn Game.pass_back(edit self, seat: Seat, card: Card) {
  pass = @deal.open_pass() else fail Refusal.bad_pass
  @deal.pass_back(seat, card)
  @announce_pass(seat, card, pass.from)
}

fn Game.announce_pass(edit self, from: Seat, card: Card, to: Seat) {
  for viewer in seats {
    shown = if viewer == from or viewer == to { card } else { none }
    @tell(viewer, commentary.pass(@names[from], shown, @names[to]))
  }
}

fn Game.accuse(edit self, accusation: Accusation) {
  // A conviction is explained from the case that was heard.
  claim before explanation.of_conviction(case, _) {
    last Deal.accuse returned (heard, finding) and finding is not :alibi(_) and case == heard
  }

  // An acquittal also goes by every play so far, and every fact that a conviction has listed.
  claim before explanation.of_acquittal(case, public_facts, _) {
    last Deal.accuse returned (heard, :alibi(_))
      and case == heard
      and last Deal.plays_so_far returned plays
      and public_facts == plays + old @listed_facts
  }

  // Every verdict is explained, and only a conviction adds to the listed facts.
  claim if succeeds {
    (last explanation.of_conviction returned conviction
        and @listed_facts == old @listed_facts + conviction.listed_facts)
      or (explanation.of_acquittal called and @listed_facts == old @listed_facts)
  }

  owner_before = @deal.tricks.get(accusation.trick)?.owner
  (case, finding) = @deal.accuse(accusation)
  @tell_all(verdict.charge(@deal, @names, accusation))
  if finding is :alibi(_) {
    @tell_all(explanation.of_acquittal(case, @deal.plays_so_far() + @listed_facts, @names))
  } else {
    conviction = explanation.of_conviction(case, @names)
    @tell_all(conviction.text)
    @listed_facts.extend(conviction.listed_facts)
  }

  trick = @deal.tricks[accusation.trick]
  if trick.owner != owner_before {
    @tell_all(verdict.rewind(accusation.trick + 1, @names[trick.owner], trick.points()))
  }

  @tell_all(verdict.fine(@deal.rulings[@deal.rulings.size - 1], @names, @scores()))
}

fn Game.mark_ready(edit self, seat: Seat) {
  if @deal.turn() is not none { fail Refusal.still_playing }
  if not @not_ready.has(seat) { fail Refusal.already_ready }
  @not_ready.retain(other => other != seat)
}

fn Game.seat_of(self, name: Name) -> Seat { @names.find(name) else fail Refusal.unknown_player }

fn Game.finish_deal(edit self) {
  @tell_all(commentary.deal_over(@deals_finished + 1, @names, @scores()))
  for index in 0..@deal.tricks.size {
    for seat in @deal.unproved_fibbers(index) {
      @tell_all(commentary.fib_got_away(@names[seat], index + 1))
    }
  }

  @deals_finished += 1
  if @is_over() { return @announce_winners() }

  for seat in seats { @earlier_scores[seat] = @score(seat) }
  @deal = shuffled_deal(@deals_finished)
  @listed_facts.clear()
  @not_ready = copy seats
  @attendance.restart_turn()
  @announce_deal()
}

fn Game.score(self, seat: Seat) -> Int { @earlier_scores[seat] + @deal.score(seat) }

fn Game.scores(self) -> List<Int> { seats.map(seat => @score(seat)) }

fn Game.deal_title(self) -> Text {
  commentary.deal_title(@deals_finished + 1, deal_count, @deal.trumps)
}

fn Game.overview(self, seat: Seat) -> Text {
  lines = [@deal_title(), commentary.score_line(@names, @scores())]
    + view.deal_so_far(@deal, @names, seat)
  lines.join("\n")
}

fn Game.announce_deal(edit self) {
  @tell_all("\n{@deal_title()}")
  for seat in seats { @tell(seat, commentary.dealt(view.hand(@deal, seat))) }
}

fn Game.announce_winners(edit self) {
  winners = seats.filter(seat => seats.all(other => @score(other) <= @score(seat)))
  @tell_all(commentary.game_over(winners.map(seat => @names[seat])))
}

fn Game.prompt(edit self, seat: Seat) {
  if @deal.turn() is some(turn) {
    @tell(seat, view.prompt(@deal, @names, turn, seat))
  } else {
    @tell(seat, view.last_call(@awaited_people(), @names, seat))
  }
}

fn Game.prompt_all(edit self) {
  for seat in seats { @prompt(seat) }
}

fn Game.tell(edit self, seat: Seat, line: Str) {
  if @attendance.controls[seat] == :connected { @mail[seat].add("{line}\n") }
}

fn Game.tell_all(edit self, line: Str) {
  for seat in seats { @tell(seat, line) }
}
