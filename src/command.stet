// Reads the lines that players type.
import ./refusal { Refusal }

const max_name_size = 12

// Everyone sees a name, so it's kept too plain to pass for one of the server's messages.
pub type Name = Text where 1 <= it.size <= max_name_size and it.bytes.all(c => c is 'a'..='z')

pub type Command = join(name: Name, table_name: Name) | quit

pub fn parse(line: Str) -> Command {
  lowered = line.lower_ascii()
  match lowered.words().list() {
    ["join", name] => :join(parse_name(name), "main")
    ["join", name, table_name] => :join(parse_name(name), parse_name(table_name))
    ["join", ..] => fail Refusal.bad_join
    ["quit"] => :quit
    else => fail Refusal.unknown_command
  }
}

fn parse_name(word: Str) -> Name { Name.of(word) else fail Refusal.bad_name }

expect parse("  JOIN Ann ") == :join("ann", "main")
expect parse("join ann attic") == :join("ann", "attic")
expect parse("join ann!") fails :bad_name
expect parse("join abcdefghijklm") fails :bad_name
