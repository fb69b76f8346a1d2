// HELP and STATUS.
import server/scenarios
import ./console { Session, shop }
import ./main { send, with_server }

with scenarios

test "HELP lists the commands" {
  with_server(() => {
    help = send("analyst", each("HELP", "help"))
    expect help.starts_with("  LOADED day [force] - ")
    expect help.contains("\n  MARK source dates - say that these dates were wrong\n")
    for usage in ["EXPIRE table dates", "HOLD table", "RELEASE table", "HOLDS"] {
      expect help.contains("\n  {usage} - ")
    }
  })
}

test "STATUS leads an analyst from start to finish" {
  var empty = Session([]), session = shop()
  expect empty.send("STATUS") == "OK idle: 0 slices untrusted; begin with LOADED, SOURCE and TABLE"
  expect session.send(each("PAUSE", "RESUME", "CLOSE")) == "ERR mode"
  session.run(["MARK orders 2026-04-10"])
  expect session.send("STATUS")
    .ends_with("OK planning: 5 slices untrusted; look at the PLAN, and CONFIRM it")

  session.confirm()
  session.run(["NEXT", "DONE 1", "NEXT", "PAUSE"])
  expect session.send("STATUS") == """
      orders 1 redone
      sales 1 redone
      weekly 1 rebuilding
      revenue 1 stale
      lifetime 1 stale
    OK paused: 3 slices untrusted; RESUME to go on
    """
  expect session.send("CLOSE") == "ERR mode"

  session.run(["RESUME", "DONE 2"])
  _ = session.rebuild()
  expect session.send("STATUS").ends_with("OK finished: 0 slices untrusted; CLOSE the rebuild")
  expect session.send("CLOSE") == "OK closed"
  session.run(["LOADED 2026-05-31 force"])
  expect session.send("STATUS") == "OK idle: 0 slices untrusted; MARK any dates that were wrong"
}
