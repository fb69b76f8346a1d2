// Handles one connection. A command gets its reply only once its change is on disk.
import cores
import error
import net
import semaphore { Semaphore }
import tasks
import server/listener
import server/rules
import server/saved_state
import ./commands
import ./protocol
import ./rejection { Rejection }
import ./reports
import ./state { database, State }

const max_line_size = 4_096

// A query works on its own copy of the state, so only a few run at once, and the rest wait.
pub const max_running_queries = 4
pub shared port QueryTurns = Semaphore

pub const options: listener.Options = listener.Options {
  idle_timeout: 1h,  // An analyst may wait a long time for a batch.
  request_read_timeout: 1m,
  shutdown_timeout: 4s,
}

pub fn handle_connection(edit connection: listener.Connection) {
  var has_sent_command = false
  loop {
    connection.mark_idle()  // A shutdown doesn't wait for a connection that is between requests.
    line = connection.read_line(max_line_size)
    if line.trim().is_empty() { continue }
    reply = respond(line) catch e {
      match e {
        // A stranger may be speaking another protocol, so its later lines mustn't run as commands.
        Rejection(rejection) if rejection.code is :unknown and not has_sent_command =>
          return connection.send("{refusal(rejection)}\n")
        Rejection(rejection) => refusal(rejection)
        error.Error(failure) => {
          Log.line("can't save a change: {failure}")
          return connection.send("ERR down the change may not have been saved\n")
        }
      }
    }

    has_sent_command = true
    connection.send("{reply}\n")
  }
}

fn refusal(rejection: Rejection) -> Text { "ERR {rejection.code.name} {rejection.message}" }

fn respond(line: [u8]) -> Text {
  // A query is answered from what has been saved, and so from a valid backfill.
  claim before reports.answer(shown, _) {
    any saved_state.Database<State>.state(_) returned saved {
      if saved.is_valid() { saved.holds(shown) and shown.is_valid() }
    }
  }

  match protocol.parse(line) {
    :query(query) => answer_in_turn(query) catch tasks.CancelReason(_) { fail too_busy() }
    :command(command) => database.change(rules.no_caller(), (state, _) => {
      var backfill = state.load()
      reply = commands.run(edit backfill, command)
      state.save(backfill)
      reply
    })
  }
}

fn answer_in_turn(query: protocol.Query) -> Text {
  semaphore.with_permit(QueryTurns, () => {
    // The plan for a very large warehouse takes seconds, which mustn't hold up other clients.
    backfill = database.state().load()
    cores.compute(() => reports.answer(backfill, query)) else fail too_busy()
  })
}

fn too_busy() -> Rejection { Rejection(:limit, "the server is too busy, so try again") }

pub fn send_goodbye(socket: net.Conn, reason: listener.EndReason) {
  match reason {
    :full => _ = Net.write(socket, "ERR limit the server has too many connections\n")
    :too_long => _ = Net.write(socket, "ERR limit a line can have {max_line_size} bytes\n")
    :draining | :idle | :stopped(_) | :closed | :aborted => {}
  }
}
