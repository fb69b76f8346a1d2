// Parses a line into a request.
import time
import ./calendar { Dates, Day, Grain, max_days, SliceCount }
import ./catalog { Cost, Declaration, Name, NamedInput, Selection, Settings }
import ./rejection { Rejection }
import ./slice { Outcome }

const default_batch_size = 31

pub type Request = query(Query) | command(Command)

// A query only reads.
pub type Query = help | status | tables | plan | holds | batches | trust(Selection)

pub type Command =
  | loaded(day: Day, is_forced: Bool)
  | declare(Declaration)
  | drop(Name)
  | mark(Selection)
  | unmark(Selection)
  | restore(Selection)
  | expire(Selection)
  | hold(Name)
  | release(Name)
  | confirm(revision: Int)
  | next(limit: SliceCount, table: Name?)
  | report(batch: Int, outcome: Outcome)
  | pause
  | resume
  | close

pub table Verb | usage: Str                                 | purpose: Str {
  loaded       | "LOADED day [force]"                       | "set the warehouse's last day"
  source       | "SOURCE name daily|monthly since [keep=N]" | "declare a source"
  table        | "TABLE name daily|monthly since inputs [settings]" | "declare a table that reads others"
  drop         | "DROP table"                               | "forget a table"
  tables       | "TABLES"                                   | "list the tables"
  mark         | "MARK source dates"                        | "say that these dates were wrong"
  unmark       | "UNMARK source [dates]"                    | "take back marks that aren't confirmed"
  plan         | "PLAN"                                     | "show the cost and the expired inputs"
  restore      | "RESTORE table dates"                      | "say that these expired slices are back"
  expire       | "EXPIRE table dates"                       | "say that these slices are gone"
  hold         | "HOLD table"                               | "say that its purge is switched off"
  release      | "RELEASE table"                            | "say that its purge is on again"
  holds        | "HOLDS"                                    | "show the tables that are held, or need to be"
  confirm      | "CONFIRM plan-number"                      | "start, once the sources are corrected"
  next         | "NEXT [count] [table]"                     | "get a batch to rebuild"
  done         | "DONE batch"                               | "report that a batch was rebuilt"
  failed       | "FAILED batch"                             | "give a batch back"
  batches      | "BATCHES"                                  | "list the batches that are out"
  pause        | "PAUSE"                                    | "stop offering batches"
  resume       | "RESUME"                                   | "offer batches again"
  close        | "CLOSE"                                    | "end the rebuild"
  trust        | "TRUST table [dates]"                      | "show which figures can be trusted"
  status       | "STATUS"                                   | "show the progress, and what to do next"
  help         | "HELP"                                     | "list the commands"
}

pub fn parse(line: [u8]) -> Request {
  words = (line.utf8() else fail unknown_command()).words().list()
  first_word = words.first() else fail unknown_command()
  verb = Verb.from_name(first_word.lower_ascii()) else fail unknown_command()
  match (verb, words[1..]) {
    (:loaded, [day]) => :command(:loaded(parse_day(day), false))
    (:loaded, [day, "force"]) => :command(:loaded(parse_day(day), true))
    (:source, [name, grain, since]) => parse_declaration(name, grain, since, [], [])
    (:source, [name, grain, since, keep]) if keep.starts_with("keep=") =>
      parse_declaration(name, grain, since, [], [keep])
    (:table, [name, grain, since, inputs, ..]) =>
      parse_declaration(name, grain, since, inputs.split(',').list(), words[5..])
    (:drop, [name]) => :command(:drop(parse_name(name)))
    (:tables, []) => :query(:tables)
    (:mark, [name, dates]) => :command(:mark(parse_selection(name, dates)))
    (:unmark, [name] | [name, _]) => :command(:unmark(parse_selection(name, words.get(2))))
    (:plan, []) => :query(:plan)
    (:restore, [name, dates]) => :command(:restore(parse_selection(name, dates)))
    (:expire, [name, dates]) => :command(:expire(parse_selection(name, dates)))
    (:hold, [name]) => :command(:hold(parse_name(name)))
    (:release, [name]) => :command(:release(parse_name(name)))
    (:holds, []) => :query(:holds)
    (:confirm, [revision]) => :command(:confirm(parse_number(revision)))
    (:next, []) => :command(:next(default_batch_size, none))
    (:next, [count]) if count[0].is_digit() => :command(:next(parse_count(count), none))
    (:next, [name]) => :command(:next(default_batch_size, parse_name(name)))
    (:next, [count, name]) => :command(:next(parse_count(count), parse_name(name)))
    (:done, [batch]) => :command(:report(parse_number(batch), :done))
    (:failed, [batch]) => :command(:report(parse_number(batch), :failed))
    (:batches, []) => :query(:batches)
    (:pause, []) => :command(:pause)
    (:resume, []) => :command(:resume)
    (:close, []) => :command(:close)
    (:status, []) => :query(:status)
    (:help, []) => :query(:help)
    (:trust, [name] | [name, _]) => :query(:trust(parse_selection(name, words.get(2))))
    else => fail malformed("usage: {verb.usage}")
  }
}

fn unknown_command() -> Rejection {
  Rejection(:unknown, "that isn't a command, and HELP lists them")
}

fn malformed(message: Str) -> Rejection { Rejection(:syntax, message) }

fn parse_declaration(name: Str, grain: Str, since: Str, inputs: [Str], settings: [Str]) -> Request {
  :command(:declare(Declaration {
    name: parse_name(name),
    grain: Grain.from_name(grain) else fail malformed("a table is daily or monthly"),
    since: parse_dates(since).first,
    inputs: inputs.map(input => parse_input(input)),
    settings: parse_settings(settings),
  }))
}

fn parse_input(word: Str) -> NamedInput {
  (name, length) = word.cut(':')
  window = match length {
    none => 1
    some("all") => max_days
    some(digits) => parse_count(digits)
  }

  NamedInput { name: parse_name(name), window }
}

fn parse_settings(words: [Str]) -> Settings {
  var settings = Settings {}
  for word in words {
    match word.cut('=') {
      ("running", none) => settings.is_running = true
      ("cost", some(digits)) => settings.cost = parse_cost(digits)
      ("keep", some(digits)) => settings.keep = parse_count(digits)
      else => fail malformed("a table's settings are running, cost=N and keep=N")
    }
  }

  settings
}

fn parse_selection(name: Str, dates: Str?) -> Selection {
  Selection { name: parse_name(name), dates: dates.map(word => parse_dates(word)) }
}

fn parse_name(word: Str) -> Name {
  Name.of(word) else fail malformed("a name is a letter, and up to 127 letters, digits, _, . or -")
}

fn parse_day(word: Str) -> Day {
  time.Date.parse(word)?.day_number() else fail malformed("a day looks like 2026-03-02")
}

fn parse_dates(word: Str) -> Dates {
  Dates.parse(word) else fail malformed("dates look like 2026-03-02, 2026-03 or first..last")
}

fn parse_number(word: Str) -> Int {
  word.parse_digits(10) else fail malformed("a whole number was expected")
}

fn parse_count(word: Str) -> SliceCount {
  SliceCount.of(parse_number(word)) else fail malformed("a count is from 1 to {max_days}")
}

fn parse_cost(word: Str) -> Cost {
  Cost.of(parse_number(word)) else fail malformed("a cost is at most a billion")
}
