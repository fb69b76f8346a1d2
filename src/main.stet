// backfill --port N [--data DIR]
//
// A console that plans and tracks the rebuild of a warehouse's tables after a correction.
// README.md lists the commands.
import cli
import net
import semaphore { Semaphore }
import system
import tasks
import server/listener
import server/saved_state
import ./state { database }
import ./talk

data Options is cli.Cli {
  port: net.Port,   // where to listen, on this machine
  data: cli.File?,  // the folder that holds the saved state (data by default)
}

// There's no sign-in, so only this machine may connect.
fn serve(port: net.Port) {
  has_listened = listener.serve(
    "127.0.0.1",
    port,
    talk.options,
    bound => Console.line("listening on 127.0.0.1:{bound}"),
    connection => talk.handle_connection(edit connection),
    talk.send_goodbye,
  )
  if not has_listened { tasks.quit(1) }
}

fn main() {
  system.private_file_modes()
  options = cli.read<Options>("backfill")
  folder: Path = options.data?.path() else "data"
  with saved_state.Store = database.open_in(folder, state.options),
      talk.QueryTurns = Semaphore.new(talk.max_running_queries) {
    state.upgrade()
    database.upkeep().run(() => serve(options.port))
  }
}
