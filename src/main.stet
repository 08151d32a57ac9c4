// piecework --listen HOST:PORT
//
// A payroll server for a sewing factory. README.md describes its protocol and its settings.
import cli
import net
import system
import tasks
import server/listener
import server/saved_state
import server/saved_state_disk
import ./staff { Roster }
import ./state { database }
import ./talk

data Options is cli.Cli {
  listen: net.Address,  // where clients connect
}

fn run_listener(address: net.Address, roster: Roster) {
  has_listened = listener.serve(
    address.host,
    address.port,
    talk.options,
    port => Console.line("listening on {address.line_with_port(port)}"),
    connection => talk.handle_connection(edit connection, roster),
    talk.send_goodbye,
  )
  if not has_listened { tasks.quit(1) }
}

fn main() {
  system.private_file_modes()  // so that this machine's other users can't read the payroll
  options = cli.read<Options>("piecework")
  roster = Roster.from_environment()

  // A period's slips are saved in one change, which must never be refused for its size. The quotas
  // on loading limit it instead.
  store_options = saved_state.Options { max_change_bytes: system.no_limit }
  with saved_state.Store = saved_state_disk.open(database, store_options) {
    database.upkeep().run(() => run_listener(options.listen, roster))
  }
}
