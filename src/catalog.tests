// SOURCE, TABLE, TABLES and DROP.
import server/scenarios
import ./console { Session, shop, shop_rebuilding, staged_orders, staged_setup }
import ./main { run, send, with_server }

with scenarios

test "tables are listed as they were declared, and grow as days are loaded" {
  var session = shop()
  session.run([
    "TABLE share daily 2026-02-15 sales,revenue:all cost=0 keep=9",
    "LOADED 2026-05-01 force",
  ])
  expect session.send("TABLES") == """
      orders daily 2026-01-01..2026-05-01
      sales daily 2026-01-01..2026-05-01 orders cost=4
      weekly daily 2026-01-01..2026-05-01 sales:7 cost=2
      revenue monthly 2026-01..2026-05 sales cost=30
      lifetime monthly 2026-01..2026-05 revenue running cost=1
      share daily 2026-02-15..2026-05-01 sales,revenue:all cost=0 keep=9
    OK 6 tables
    """
}

test "a bad declaration is told why" {
  var session = shop()
  for (request, code) in [
    ("SOURCE orders daily 2026-01", "exists"),
    ("SOURCE 9lives daily 2026-01", "syntax"),
    ("SOURCE a hourly 2026-01", "syntax"),
    ("SOURCE a daily 2026-01 running", "syntax"),
    ("SOURCE a daily 2026-04-11", "dates"),
    ("SOURCE a daily 1970-01", "limit"),
    ("SOURCE a daily 2026-01 keep=0", "syntax"),
    ("TABLE a daily 2026-01", "syntax"),
    ("TABLE a daily 2026-01 a", "missing"),
    ("TABLE a daily 2026-01 orders,", "syntax"),
    ("TABLE a daily 2026-01 orders:0", "syntax"),
    ("TABLE a daily 2026-01 orders:20001", "syntax"),
    ("TABLE a daily 2026-01 orders cost=-1", "syntax"),
    ("TABLE a daily 2026-01 orders cost=1000000001", "syntax"),
    ("TABLE a daily 2026-01 orders fast", "syntax"),
    ("LOADED 2025-12-31 force", "dates"),
    ("LOADED 2126-04-10", "dates"),
    ("LOADED 2126-04-10 force", "limit"),
  ] {
    expect session.send(request) == "ERR {code}"
  }
}

test "nothing can be declared until a day is loaded" {
  var session = Session([])
  expect session.send("SOURCE orders daily 2026-01") == "ERR dates"
}

test "there are quotas on tables and inputs" {
  var session = shop()
  expect session.send("TABLE a daily 2026-04 {"orders,".repeat(16)}sales") == "ERR limit"
  session.run(["TABLE a daily 2026-04 {"orders,".repeat(15)}sales"])
  for number in 6..max_tables { session.run(["SOURCE s{number} monthly 2026-04"]) }
  expect session.send("SOURCE extra monthly 2026-04") == "ERR limit"
}

test "a table can be dropped unless it's in use, and the others keep their inputs" {
  var session = shop_rebuilding()
  session.run(["NEXT", "DONE 1", "NEXT"])
  expect session.send("DROP revenue") == "ERR used"
  expect session.send("DROP weekly") == "ERR used"

  session.run(["FAILED 2", "NEXT", "FAILED 3", "NEXT revenue", "DROP weekly", "DONE 4"])
  expect session.send("DROP weekly") == "ERR missing"
  expect session.send("TABLES").ends_with(" revenue running cost=1\nOK 4 tables")
  expect session.rebuild() == ["lifetime 2026-03", "lifetime 2026-04"]
}

test "a corrected source can't be dropped until CLOSE forgets its correction" {
  var session = staged_orders()
  session.run(["MARK orders 2026-03-10"])
  session.confirm()
  if each(false, true) {
    expect session.send("CLOSE") == "OK closed, with slices still stale"
  }

  is_marked_again = each(false, true)
  if is_marked_again { session.run(["MARK orders 2026-03-10"]) }
  session.run(["DROP avg3", "DROP stg"])
  expect session.send("DROP orders") == "ERR used"
  expect session.send("CLOSE") == "OK closed"
  if is_marked_again {
    expect session.send("DROP orders") == "ERR used"
    session.run(["UNMARK orders"])
  }

  expect session.send("DROP orders") == "OK dropped orders"
}

test "a source can't be dropped while it has a mark" {
  var session = staged_orders()
  session.run(["MARK orders 2026-04-05", "DROP avg3", "DROP stg"])
  expect session.send("DROP orders") == "ERR used"
  expect session.send("TRUST orders 2026-04-05").starts_with("  2026-04-05 wrong\n")

  session.run(["UNMARK orders"])
  expect session.send("DROP orders") == "OK dropped orders"
}

test "a refused DROP names a reader first, then a correction, and then a mark" {
  with_server(() => {
    run(staged_setup)
    run(["MARK orders 2026-04-05", "CONFIRM 5", "MARK orders 2026-04-07"])
    expect send("analyst", "DROP orders") == "ERR used stg reads orders"
    run(["DROP avg3", "DROP stg"])
    expect send("analyst", "DROP orders")
      == "ERR used orders has been corrected, so finish and CLOSE the rebuild first"
    run(["CLOSE"])
    expect send("analyst", "DROP orders")
      == "ERR used orders has a marked slice, so CONFIRM or UNMARK that first"
  })
}

test "a monthly table can begin with the current month, given as a day that's still to come" {
  var session = shop()
  expect session.send("SOURCE budget monthly 2026-04-30") == "OK declared budget"
}

test "in every request about a monthly table, a day means its month" {
  request = each(
    "SOURCE new monthly ?",
    "TABLE new monthly ? orders",
    "MARK budget ?",
    "UNMARK budget ?",
    "RESTORE budget ?",
    "TRUST budget ?",
  )

  // These are on each side of the longest history, of budget's start, and of the last loaded day.
  month = each("1971-07", "1971-08", "2025-12", "2026-01", "2026-04", "2026-05")
  day = each("01", "10", "11", "30")
  outcomes = ["{month}", "{month}-{day}"].map(dates => {
    var session = shop()
    session.run(["SOURCE budget monthly 2026-01"])
    (session.send(request.replace("?", dates)), session.send("TABLES"))
  })

  expect outcomes[0] == outcomes[1]
}
