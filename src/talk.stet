// Handles one app's connection. Nothing is sent until what it says is safely on disk.
import error
import net
import tasks
import server/auth_throttle
import server/config
import server/listener
import server/rules
import server/saved_state
import ./drawing { BadDrawing }
import ./feed { Feed }
import ./protocol { Request }
import ./rejection { Rejection }
import ./state { State, database }

const max_line_size = 256

pub const options: listener.Options = listener.Options {
  idle_timeout: 10s,  // This only applies until the app has signed in.
  read_timeout: 60s,
  request_read_timeout: 5m,
  shutdown_timeout: 4s,
  files_per_connection: 0,
  memory_per_connection: 4 << 20,  // Ample for a real tower. At every limit, it's about 70 MB.
}

// `revision` is that of the state which the app was last told about.
type Session { plumber: Text, feed: Feed = Feed.new(), revision: Int? = none }

pub fn handle_connection(edit connection: listener.Connection, tokens: config.Tokens) {
  // Each request is run as it was read, for the plumber who signed in on this connection.
  claim before respond(_, sender, asked) {
    last sign_in returned some(signed_in)
      and last protocol.parse_request returned some(parsed)
      and sender == signed_in
      and asked == parsed
  }

  plumber = sign_in(edit connection, tokens) else return connection.send("ERR token\n")

  // A repair can take hours. TCP keepalive drops a connection that's dead.
  connection.idle_timeout = forever
  var session = Session { plumber }

  // News goes before each reply, so an app that has its reply is up to date.
  connection.send("{session.news()}OK\n")
  loop {
    line = session.next_line(edit connection)

    // After a line that isn't a request, there's no telling what the next one is.
    request = protocol.parse_request(line) else return connection.send("ERR syntax\n")

    // Earlier lines are held back while there's more input, and mustn't wait for this save too.
    connection.flush()
    reply = respond(edit connection, plumber, request) catch e {
      match e {
        Rejection(reason) => "ERR {reason.name}"
        BadDrawing(bad) => "ERR drawing {bad.line} {bad.fault.name}"
        listener.EndReason(reason) => fail reason
        error.Error(failure) => {
          Log.line("can't save a change: {failure}")
          return connection.send("ERR down\n")
        }
      }
    }

    connection.send("{session.news()}{reply}\n")
  }
}

// Returns the lines that the app hasn't had yet.
fn Session.news(edit self) -> Text {
  state = database.state()
  if @revision == state.revision { return "" }
  @revision = state.revision
  @feed.advance(state.notices_for(@plumber))
}

// Waits for the app's next line, and meanwhile sends any news from other connections' changes.
fn Session.next_line(edit self, edit connection: listener.Connection) -> List<u8> {
  loop {
    seen = @revision
    change = database.watch(state => seen != state.revision) catch _ {
      fail listener.EndReason.aborted
    }

    connection.mark_idle()
    if connection.read_line_or(max_line_size, change.key, () => change.is_due()) is some(line) {
      return line
    }

    connection.send(@news())
  }
}

// Returns the plumber's name.
fn sign_in(edit connection: listener.Connection, tokens: config.Tokens) -> Text? {
  claim if succeeds and result is some(plumber) {
    last auth_throttle.verify_token_text returned :valid(owner) and owner == plumber
  }

  connection.mark_idle()
  token = try protocol.parse_hello(connection.read_line(max_line_size))
  match auth_throttle.verify_token_text(connection.socket, token, tokens) {
    :valid(plumber) => plumber
    :invalid | :try_later => none
  }
}

fn respond(edit connection: listener.Connection, plumber: Str, request: Request) -> Text {
  claim before State.run(_, sender, command) { sender == plumber and request == :command(command) }
  claim before State.load(_, loaded) { drawing.parse returned loaded }

  // A request is only acknowledged once the store has run it and saved it.
  claim if succeeds and request is :command(_) { State.run returned _ }
  claim if succeeds and request is :load(_) { State.load returned _ }
  claim if succeeds and request is not :ping { saved_state.Database.change returned _ }

  // No command is turned away before it reaches the store.
  claim if fails and request is :command(_) { saved_state.Database.change failed _ }

  match request {
    :ping => {}
    :load(line_count) => {
      var lines = List<Text>()
      for _ in 0..line_count { lines.push(connection.read_line(max_line_size).utf8_lossy()) }

      pipework = drawing.parse(lines)
      database.change(rules.no_caller(), (state, _) => state.load(pipework))
    }
    :command(command) => {
      opened = database.change(rules.no_caller(), (state, _) => {
        claim if fails { State.run failed _ }

        state.run(plumber, command)
      })

      if opened is some(call) { return "OK {call}" }
    }
  }

  "OK"
}

pub fn send_goodbye(socket: net.Conn, reason: listener.EndReason) {
  match reason {
    :full => _ = Net.write(socket, "ERR full\n")
    :too_long => _ = Net.write(socket, "ERR syntax\n")
    :draining | :idle | :stopped(_) | :closed | :aborted => {}
  }
}
