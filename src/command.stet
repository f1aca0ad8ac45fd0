// Reads the lines that players type.

pub const max_name_size = 12

// Everyone sees a name, so it's kept too plain to pass for one of the server's messages.
pub type Name = Text where 1 <= it.size <= max_name_size and it.bytes.all(c => c is 'a'..='z')

pub type Command = join(name: Name, table_name: Name) | quit

// Why a command wasn't carried out, in words for the player. It never repeats unchecked input.
pub data Refusal { reason: Text }

pub fn refusal(reason: Str) -> Refusal { Refusal { reason } }

pub fn parse(line: Str) -> Command fails Refusal {
  lowered = line.lower_ascii()
  match lowered.words().list() {
    ["join", name] => :join(parse_name(name), "main")
    ["join", name, table_name] => :join(parse_name(name), parse_name(table_name))
    ["join", ..] => fail refusal("type join NAME, or join NAME TABLE")
    ["quit"] => :quit
    else => fail refusal("that isn't a command")
  }
}

fn parse_name(word: Str) -> Name fails Refusal {
  Name.of(word) else fail refusal("a name is 1 to {max_name_size} letters")
}

expect parse("  JOIN Ann ") == :join("ann", "main")
expect parse("join ann attic") == :join("ann", "attic")
expect parse("join ann!") fails Refusal { reason: "a name is 1 to 12 letters" }
expect parse("join abcdefghijklm") fails Refusal { reason: "a name is 1 to 12 letters" }
