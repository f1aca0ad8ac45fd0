// Reads the lines that players type.
import ./cards { Card }
import ./refusal { Refusal }

const max_name_size = 12

// Everyone sees a name, so it's kept too plain to pass for one of the server's messages.
pub type Name = Text where 1 <= it.size <= max_name_size and it.bytes.all(c => c is 'a'..='z')

pub type Command = join(name: Name, table_name: Name) | act(Action) | quit

// What a player can do during a game.
pub type Action = look | play(Card) | pass(card: Card, to: Name?)

pub fn parse(line: Str) -> Command {
  lowered = line.lower_ascii()
  match lowered.words().list() {
    ["join", name] => :join(parse_name(name), "main")
    ["join", name, table_name] => :join(parse_name(name), parse_name(table_name))
    ["join", ..] => fail Refusal.bad_join
    ["quit"] => :quit
    ["look"] => :act(:look)
    ["play", card] => :act(:play(parse_card(card)))
    ["pass", card] => :act(:pass(parse_card(card), none))
    ["pass", card, name] | ["pass", card, "to", name] =>
      :act(:pass(parse_card(card), parse_name(name)))
    ["pass", ..] => fail Refusal.bad_pass
    [word] if cards.parse(word) is some(card) => :act(:play(card))
    else => fail Refusal.unknown_command
  }
}

fn parse_name(word: Str) -> Name { Name.of(word) else fail Refusal.bad_name }

fn parse_card(word: Str) -> Card { cards.parse(word) else fail Refusal.bad_card }

expect parse("  JOIN Ann ") == :join("ann", "main")
expect parse("join ann attic") == :join("ann", "attic")
expect parse("join ann!") fails :bad_name
expect parse("join abcdefghijklm") fails :bad_name
expect parse("play 7S") == :act(:play(0)) and parse("7s") == :act(:play(0))
expect parse("play 6S") fails :bad_card
expect parse("pass 7S to bob") == :act(:pass(0, "bob")) and parse("pass 7S") == :act(:pass(0, none))
