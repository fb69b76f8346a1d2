// Parses a line into a request.
import ./calendar { Grain }
import ./catalog { Name, Table }
import ./rejection { Rejection }

pub type Request = query(Query) | command(Command)

// A query only reads.
pub type Query = tables

pub type Command = declare(Table)

table Verb | usage: Str {
  source   | "SOURCE name daily|monthly"
  tables   | "TABLES"
}

pub fn parse(line: [u8]) -> Request {
  words = (line.utf8() else fail unknown_command()).words().list()
  first_word = words.first() else fail unknown_command()
  verb = Verb.from_name(first_word.lower_ascii()) else fail unknown_command()
  match (verb, words[1..]) {
    (:source, [name, grain]) =>
      :command(:declare(Table { name: parse_name(name), grain: parse_grain(grain) }))
    (:tables, []) => :query(:tables)
    else => fail Rejection(:syntax, "usage: {verb.usage}")
  }
}

fn unknown_command() -> Rejection { Rejection(:unknown, "there's no such command") }

fn parse_name(word: Str) -> Name {
  Name.of(word)
    else fail Rejection(:syntax, "a name is a letter, and up to 127 letters, digits, _, . or -")
}

fn parse_grain(word: Str) -> Grain {
  Grain.from_name(word) else fail Rejection(:syntax, "a table is daily or monthly")
}
