// valves --listen HOST:PORT [--data DIR]
//
// Plans water shutoffs for the repairs in one tower. TOKENS lists the plumbers, as
// `name:token,name:token`, and README.md has the protocol.
import cli
import net
import system
import tasks
import server/config
import server/listener
import server/saved_state
import ./plumbers
import ./state { State, database }
import ./talk
import ./works { Works }

// Calls, valves and the drawing change only by a signed-in plumber's request, so that the claims on
// these callers cover the whole server.
claim never uses Works.open_call except [State.run]
claim never uses Works.end_call except [State.run]
claim never uses Works.answer except [State.run]
claim never uses Works.avoid except [State.run]
claim never uses Works.narrow except [State.run]
claim never uses Works.report_passing except [State.run]
claim never uses Works.free except [State.run]
claim never uses Works.retry except [State.run]
claim never uses State.change_drawing except [talk.respond]
claim never uses State.run except [talk.respond]
claim never uses State.load except [talk.respond]
claim never uses State.replace_drawing except [talk.respond]
claim never uses State.log_in except [talk.serve]
claim never uses talk.respond except [talk.serve]
claim never uses talk.serve except [talk.handle_connection]

data Options is cli.Cli {
  listen: net.Address,  // where the plumbers' apps connect
  data: cli.File?,      // the folder that holds the saved state (data by default)
}

fn serve(address: net.Address, tokens: config.Tokens) {
  has_listened = listener.serve(
    address.host,
    address.port,
    talk.options,
    port => Console.line("listening on {address.line_with_port(port)}"),
    connection => talk.handle_connection(edit connection, tokens),
    talk.send_goodbye,
  )
  if not has_listened { tasks.quit(1) }
}

fn main() {
  system.private_file_modes()  // so that this machine's other users can't read what it saves
  options = cli.read<Options>("valves")
  tokens = plumbers.read_tokens()
  data: Path = options.data?.path() else "data"
  with saved_state.Store = database.open_in(data, saved_state.Options {}) {
    database.upkeep().run(() => serve(options.listen, tokens))
  }
}
