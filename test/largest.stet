// Runs the built server at its quotas: 500 tables of 20,000 days, each with up to 16 inputs.
import exec
import net
import settings

type Client { socket: net.Conn, unread: List<u8> = [] }

fn server_port() -> net.Port { settings.port("PORT") else panic("PORT isn't set") }

fn Client.new() -> Client { Client { socket: net.connect("127.0.0.1", server_port()) } }

fn Client.check(edit self, request: Str, expected: Str) {
  @send(request)
  @check_reply(request, expected)
}

fn Client.send(edit self, request: Str) { @socket.add("{request}\n".bytes) }

// Checks how the last line of the reply begins.
fn Client.check_reply(edit self, request: Str, expected: Str) {
  var line = @read_line()
  while line.starts_with("  ") { line = @read_line() }
  if not line.starts_with(expected) { panic("{request} got {line}") }
}

fn Client.read_line(edit self) -> Text {
  loop {
    if @unread.find('\n') is some(end) {
      line = @unread[..end].utf8_lossy()
      @unread.remove_range(0, end + 1)
      return line
    }

    @unread.extend(@socket.next() else panic("the server closed the connection"))
  }
}

// Each table reads those just before it.
fn Client.declare_tables(edit self, table_settings: Str) {
  for t in 1..500 {
    inputs = List.filled_by(min(t, 16), back => "t{t - 1 - back}:7").join(",")
    @check("TABLE t{t} daily 2000-01 {inputs} {table_settings}", "OK")
  }
}

// Sixty analysts ask at once.
fn check_crowd(request: Str, expected: Str) {
  var crowd = List.filled_by(60, _ => Client())
  for edit client in crowd { client.send(request) }
  for edit client in crowd { client.check_reply(request, expected) }
}

fn with_server<E>(session: fn(edit Client) fails E) {
  program = Env.get("PROGRAM") else panic("PROGRAM isn't set")
  command = exec.any_program(program, ["--port", "{server_port()}"])
  memory = exec.EnvVar { name: "STET_MEMORY", value: "1G" }
  :started(server) = exec.start(command, exec.Start {
    output: :pipe,
    error: :inherit,
    settings: [memory],
  }) else panic("the server didn't start")

  if Exec.stream(server, :output)?.next() is none { panic("the server didn't start") }

  var client = Client()
  session(edit client)
  if exec.stop(server, :term, 30s) is not :exited(0) { panic("the server didn't stop cleanly") }
}

fn main() {
  with_server(client => {
    client.check("LOADED 2000-01-01", "OK")
    client.check("SOURCE t0 daily 2000-01 keep=10", "OK")
    client.declare_tables("cost=1000000000")
    client.check("LOADED 2054-10-03 force", "OK")
    client.check("MARK t0 2000-01-01..2054-10-03", "OK")

    // Only t1's last four days have their whole window among the ten that t0 keeps.
    client.check("PLAN", "OK plan 503: 9980000 slices, cost 9980000000000000, 9979996 blocked")
    client.check("RESTORE t0 2000-01-01..2054-10-03", "OK")
    client.check("CONFIRM 504", "OK")
    client.check("NEXT 20000", "OK batch 1 t1 2000-01-01..2054-10-03 (20000 slices")
  })

  with_server(client => {
    client.check("DONE 1", "OK batch 1 done: 20000 trusted, 0 stale")
    check_crowd("TRUST t499", "OK untrusted: 20000 of 20000 slices")
    check_crowd("STATUS", "OK rebuilding: 9960000 slices untrusted")
    client.check("TABLES", "OK 500 tables")
    client.check("DROP t499", "OK")
    client.check("CLOSE", "OK closed, with slices still stale")
    client.check("TABLE t499 daily 2000-01 t1:all", "OK")
    client.check("TRUST t499", "OK untrusted: 20000 of 20000 slices")

    client.check("CONFIRM 507", "OK")
    client.check("NEXT 10 t2", "OK batch 2 t2 2000-01-01..2000-01-10")
    client.check("LOADED 2000-01-09 force", "ERR used")
    client.check("FAILED 2", "OK")
    client.check("LOADED 2000-01-09 force", "OK")

    // The new days purge the inputs of the batch that's out.
    client.check("MARK t0 2000-01-01", "OK")
    client.check("CONFIRM 509", "OK")
    client.check("NEXT", "OK batch 3 t1 2000-01-01..2000-01-07")
    client.check("LOADED 2054-10-03 force", "OK")
    client.check("DONE 3", "OK batch 3 done: 0 trusted, 7 stale")
  })

  with_server(client => {
    client.check("LOADED 2000-01-01 force", "OK")
    for t in reverse 1..500 { client.check("DROP t{t}", "OK") }
    client.check("CLOSE", "OK closed")

    // These running totals keep one day, so correcting the last day refills all of the others.
    client.declare_tables("running keep=1")
    client.check("LOADED 2054-10-03 force", "OK")
    client.check("RESTORE t0 2000-01-01..2054-10-03", "OK")
    client.check("MARK t0 2054-10-03", "OK")
    client.check("PLAN", "OK plan 1513: 499 slices, cost 499; 9979501 to refill, cost 9979501")
    client.check("HOLD t1", "OK")
    client.check("HOLDS", "OK 1 held, 499 needed")
    client.check("CONFIRM 1513", "OK")
    client.check("NEXT", "OK batch 4 t1 2000-01-01 (1 slice, cost 1) refill")
    check_crowd("STATUS", "OK rebuilding: 499 slices untrusted")
    client.check("RESTORE t1 2000-01-01..2054-10-03", "ERR used")
    client.check("DONE 4", "OK batch 4 done: 1 refilled, 0 expired")

    // With the source gone, none of what the rebuild reads can be refilled.
    client.check("NEXT", "OK batch 5 t1 2000-01-02 (1 slice, cost 1) refill")
    client.check("EXPIRE t0 2000-01-01..2054-10-03", "OK expired t0 2000-01-01..2054-10-03")
    client.check("DONE 5", "OK batch 5 done: 0 refilled, 1 expired")
    client.check("PLAN", "OK plan 1514: 499 slices, cost 499, 499 blocked")
    client.check("UNMARK t0", "ERR used")

    // While two whole tables are out, one is restored, and the other's last month gains a day.
    client.check("LOADED 2054-10-02 force", "OK")
    for t in [499, 498] { client.check("DROP t{t}", "OK") }
    client.check("TABLE days daily 2000-01 t0 keep=1", "OK")
    client.check("TABLE months monthly 2000-01 t0", "OK")
    client.check("HOLD t0", "OK")
    client.check("RESTORE t0 2000-01-01..2054-10-02", "OK")
    client.check("MARK t0 2000-01-01..2054-10-02", "OK")
    client.check("CONFIRM 1521", "OK")
    client.check("NEXT 20000 days", "OK batch 6 days 2000-01-01..2054-10-02")
    client.check("NEXT 20000 months", "OK batch 7 months 2000-01..2054-10")
    client.check("RESTORE days 2000-01-01..2054-10-02", "OK")
    client.check("LOADED 2054-10-03", "OK")
    client.check("DONE 6", "OK batch 6 done: 1 trusted, 19998 stale")
    client.check("DONE 7", "OK batch 7 done: 657 trusted, 1 stale")
  })
}
