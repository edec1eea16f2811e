// Handles one app's connection. Nothing is sent until what it says is safely on disk.
import error
import net
import tasks
import server/auth_throttle
import server/config
import server/listener
import server/rules
import ./drawing { BadDrawing }
import ./protocol { Request }
import ./state { database }

const max_line_size = 256

pub const options: listener.Options = listener.Options {
  idle_timeout: 10s,  // This only applies until the app has signed in.
  read_timeout: 60s,
  request_read_timeout: 5m,
  shutdown_timeout: 4s,
  files_per_connection: 0,
  memory_per_connection: 4 << 20,
}

pub fn handle_connection(edit connection: listener.Connection, tokens: config.Tokens) {
  _plumber = sign_in(edit connection, tokens) else return connection.send("ERR token\n")

  // A repair can take hours. TCP keepalive drops a connection that's dead.
  connection.idle_timeout = forever
  connection.send("OK\n")
  loop {
    connection.mark_idle()
    line = connection.read_line(max_line_size)

    // After a line that isn't a request, there's no telling what the next one is.
    request = protocol.parse_request(line) else return connection.send("ERR syntax\n")
    reply = respond(edit connection, request) catch error.Error(failure) {
      Log.line("can't save a change: {failure}")
      return connection.send("ERR down\n")
    }

    connection.send("{reply}\n")
  }
}

// Returns the plumber's name.
fn sign_in(edit connection: listener.Connection, tokens: config.Tokens) -> Text? {
  connection.mark_idle()
  token = try protocol.parse_hello(connection.read_line(max_line_size))
  match auth_throttle.verify_token_text(connection.socket, token, tokens) {
    :valid(plumber) => plumber
    :invalid | :try_later => none
  }
}

fn respond(edit connection: listener.Connection, request: Request) -> Text {
  match request {
    :ping => "OK"
    :load(line_count) => load(edit connection, line_count)
  }
}

fn load(edit connection: listener.Connection, line_count: Int) -> Text {
  var lines = List<Text>()
  for _ in 0..line_count { lines.push(connection.read_line(max_line_size).utf8_lossy()) }

  pipework = drawing.parse(lines) catch e { return "ERR drawing {e.line} {e.fault.name}" }
  database.change(rules.no_caller(), (state, _) => state.load(pipework))
  "OK"
}

pub fn send_goodbye(socket: net.Conn, reason: listener.EndReason) {
  match reason {
    :full => _ = Net.write(socket, "ERR full\n")
    :too_long => _ = Net.write(socket, "ERR syntax\n")
    :draining | :idle | :stopped(_) | :closed | :aborted => {}
  }
}
