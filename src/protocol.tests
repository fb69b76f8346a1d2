import sim
import ./console { shop_rebuilding, staged_orders }

const odd_words: List<Text> = [
  "orders", "sales", "new", "daily", "monthly", "running", "keep=1", "cost=", "sales:all", ",",
  "..", "é", "0", "1", "20000", "99999999999999999999", "0000-01", "9999-12", "2026-04",
  "2026-03-02..2026-04-10", "2026-03-03", "9999-12-31", "force",
]

test "any bytes are parsed or refused" (line: List<u8>) {
  _ = parse(line) catch e { expect e.code is :unknown | :syntax }
}

test "every command answers odd arguments, and ends its reply with its only unindented line" {
  simulate(() => {
    var session = shop_rebuilding()
    for _ in 0..200 {
      arguments = List.filled_by(Sim.below(6), _ => odd_words[Sim.below(odd_words.size)])
      reply = session.send("{Verb.all[Sim.below(Verb.all.size)].name} {arguments.join(" ")}")
      lines = reply.lines()
      expect lines.find_where(line => not line.starts_with("  ")) == lines.size - 1
    }
  })
}

test "only a command can be in either case, and the last of a repeated setting counts" {
  var session = staged_orders()
  expect session.send("mark orders 2026-04-05") == "OK marked orders 2026-04-05"
  expect session.send("MARK Orders 2026-04-05") == "ERR missing"
  expect session.send("LOADED 2026-04-30 FORCE") == "ERR syntax"

  session.run(["TABLE x daily 2026-04 stg cost=1 cost=7 keep=3 keep=4"])
  expect session.send("TABLES").contains("\n  x daily 2026-04-01..2026-04-10 stg cost=7 keep=4\n")
}
