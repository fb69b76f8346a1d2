// These tests run the real main on a simulated network, disk and clock.
import server/scenarios { checkpoint, power_loss, send_sigterm, start, write_bytes }

with scenarios

fn with_server(scenario: fn()) { scenarios.run(main, settings: ["--port", "8090"], scenario) }

// Sends a request on the named connection, which stays open. The reply is empty if none came.
fn send(connection: Str, request: Str) -> Text {
  write_bytes(connection, "{request}\n", 10s).bytes().utf8_lossy().trim_end()
}

test "a declared table survives a power failure" {
  with_server(() => {
    expect send("before", "LOADED 2026-04-30") == "OK loaded through 2026-04-30"
    expect send("before", "SOURCE orders daily 2026-01") == "OK declared orders"
    power_loss()
    start([])
    expect send("after", "TABLES") == "  orders daily 2026-01-01..2026-04-30\nOK 1 table"
    expect send("after", "SOURCE orders monthly 2026-01").starts_with("ERR exists ")
  })
}

test "a stranger's first line closes the connection, but an analyst's typo doesn't" {
  with_server(() => {
    reply = write_bytes("stranger", "EHLO there\nLOADED 2026-04-30\n", 1s)
    expect reply.bytes().starts_with("ERR unknown ")
    expect reply.is_closed()

    expect send("analyst", "\r\ntables\r") == "OK 0 tables"
    expect send("analyst", "TABELS").starts_with("ERR unknown ")
    expect send("analyst", "TABLES") == "OK 0 tables"
  })
}

test "a line that's too long is refused" {
  with_server(() => {
    expect send("analyst", "x".repeat(5_000)) == "ERR limit a line can have 4096 bytes"
  })
}

test "a shutdown doesn't wait for an idle client" {
  with_server(() => {
    expect send("analyst", "TABLES") == "OK 0 tables"
    since = checkpoint()
    send_sigterm()
    expect since.exit_codes() == [0]
    expect checkpoint().at - since.at < 1000
  })
}
