// A console that plans a rally car's service stop. Connect to it, and type HELP.
import cli
import net
import system
import tasks
import server/listener
import server/saved_state
import ./commands
import ./countdown
import ./state { database, State }
import ./stop { Stop }
import ./talk

data Options is cli.Cli {
  listen: net.Address,  // where consoles connect
  data: cli.File?,      // the folder that the stop is saved in (data by default)
}

// The store's rules can't tell these changes from the chief's reports, so only a command that was
// typed at a console may make them.
claim never uses State.apply except [talk.Session.carry_out]
claim never uses commands.run except [State.apply]
claim never uses Stop.start_job except [commands.run]
claim never uses Stop.hand_job except [commands.run]
claim never uses Stop.fit_parts except [commands.run]
claim never uses Stop.finish_job except [commands.run]
claim never uses Stop.begin_move except [commands.run]
claim never uses Stop.end_move except [commands.run]
claim never uses Stop.set_terms except [commands.run]
claim never uses Stop.check_in except [commands.run]
claim never uses Stop.check_out except [commands.run]

fn serve(address: net.Address) {
  has_listened = listener.serve(
    address.host,
    address.port,
    talk.options,
    port => Console.line("listening on {address.line_with_port(port)}"),
    connection => talk.handle_connection(edit connection),
    talk.send_goodbye,
    background: countdown.run,
  )
  if not has_listened { tasks.quit(1) }
}

fn main() {
  system.private_file_modes()
  options = cli.read<Options>("rally-service")
  folder: Path = options.data?.path() else "data"
  with saved_state.Store = database.open_in(folder, saved_state.Options {}) {
    database.upkeep().run(() => serve(options.listen))
  }
}
