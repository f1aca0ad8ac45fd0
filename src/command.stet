// Reads the lines that players type.
import ./accusation { Citation }
import ./cards { Card }
import ./history { hand_size }
import ./refusal { Refusal }

const max_name_size = 12

// Everyone sees a name, so it's kept too plain to pass for one of the server's messages.
pub type Name = Text where 1 <= it.size <= max_name_size and it.bytes.all(c => c is 'a'..='z')

pub type Command =
  | join(name: Name, table_name: Name)
  | rejoin(key: Text)
  | add_bots
  | act(Action)
  | help
  | quit

// What a player can do during a game.
pub type Action =
  | look
  | play(Card)
  | pass(card: Card, to: Name?)
  | accuse(name: Name, trick: Size, citations: List<Citation>)
  | ready

pub fn parse(line: Str) -> Command {
  lowered = line.lower_ascii()
  words = lowered.words().list()
  match words {
    ["join", name] => :join(parse_name(name), "main")
    ["join", name, table_name] => :join(parse_name(name), parse_name(table_name))
    ["join", ..] => fail Refusal.bad_join
    ["rejoin", key] => :rejoin(key)
    ["rejoin", ..] => fail Refusal.bad_rejoin
    ["bots"] => :add_bots
    ["help"] => :help
    ["quit"] => :quit
    ["look"] => :act(:look)
    ["play", card] => :act(:play(parse_card(card)))
    ["pass", card] => :act(:pass(parse_card(card), none))
    ["pass", card, name] | ["pass", card, "to", name] =>
      :act(:pass(parse_card(card), parse_name(name)))
    ["pass", ..] => fail Refusal.bad_pass
    ["accuse", name, trick, ..] =>
      :act(:accuse(parse_name(name), parse_trick(trick), parse_citations(words[3..])))
    ["accuse", ..] => fail Refusal.bad_accusation
    ["ready"] => :act(:ready)
    [word] if cards.parse(word) is some(card) => :act(:play(card))
    else => fail Refusal.unknown_command
  }
}

fn parse_name(word: Str) -> Name { Name.of(word) else fail Refusal.bad_name }

fn parse_card(word: Str) -> Card { cards.parse(word) else fail Refusal.bad_card }

// Players count tricks from 1, and this returns an index.
fn parse_trick(word: Str) -> Size {
  number = word.to_int() else fail Refusal.bad_accusation
  if not 1 <= number <= hand_size { fail Refusal.trick_not_finished }
  number - 1
}

// Reads a list such as "played 9H 3 held QH", in which a number stands for a whole trick.
fn parse_citations(words: [Str]) -> List<Citation> {
  var citations = List<Citation>(), heading: Str = ""
  for word in words {
    match (heading, word) {
      (_, "played" | "held") => heading = word
      ("played", _) if word.to_int() is not none => citations.push(:whole_trick(parse_trick(word)))
      ("played", _) => citations.push(:play(parse_card(word)))
      ("held", _) => citations.push(:held(parse_card(word)))
      else => fail Refusal.bad_accusation
    }
  }

  citations
}

expect parse("  JOIN Ann ") == :join("ann", "main")
expect parse("join ann attic") == :join("ann", "attic")
expect parse("join ann!") fails :bad_name
expect parse("join abcdefghijklm") fails :bad_name
expect parse("Rejoin ABCdef") == :rejoin("abcdef")
expect parse(each("rejoin", "rejoin abc def")) fails :bad_rejoin
expect parse("play 7S") == :act(:play(0)) and parse("7s") == :act(:play(0))
expect parse("play 6S") fails :bad_card
expect parse("pass 7S to bob") == :act(:pass(0, "bob")) and parse("pass 7S") == :act(:pass(0, none))

expect parse("accuse bob 2 played 7S 8 held 8S")
  == :act(:accuse("bob", 1, [:play(0), :whole_trick(7), :held(1)]))

expect parse("accuse bob 2 7S") fails :bad_accusation
expect parse("accuse bob 0 played 7S") fails :trick_not_finished
expect parse("accuse bob 1 held 3") fails :bad_card
expect parse("join") fails :bad_join
expect parse("pass 7S bob cy") fails :bad_pass
expect parse("accuse bob") fails :bad_accusation
expect parse("accuse bob one played 7S") fails :bad_accusation
