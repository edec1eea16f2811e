// Handles one app's connection. Nothing is sent until what it says is safely on disk.
import error
import net
import tasks
import server/auth_throttle
import server/config
import server/listener
import server/rules
import server/saved_state
import ./drawing { BadDrawing }
import ./feed { Feed }
import ./pipework { Pipework }
import ./protocol { Request }
import ./rejection { Rejection }
import ./state { Login, Replaced, State, database }

const max_line_size = 256

pub const options: listener.Options = listener.Options {
  idle_timeout: 10s,  // This only applies until the app has signed in.
  read_timeout: 60s,
  request_read_timeout: 5m,
  shutdown_timeout: 4s,
  files_per_connection: 0,
  memory_per_connection: 4 << 20,  // Ample for a real tower. At every limit, it's about 70 MB.
}

// `revision` is that of the state which the app was last told about.
type Session { login: Login, feed: Feed = Feed.new(), revision: Int? = none }

pub fn handle_connection(edit connection: listener.Connection, tokens: config.Tokens) {
  claim before serve(_, plumber) {
    last sign_in returned some(signed_in) and plumber == signed_in
  }

  plumber = sign_in(edit connection, tokens) else return connection.send("ERR token\n")

  // A repair can take hours. TCP keepalive drops a connection that's dead.
  connection.idle_timeout = forever
  serve(edit connection, plumber) catch e {
    match e {
      Replaced(_) => connection.send("ERR replaced\n")
      listener.EndReason(reason) => fail reason
      error.Error(failure) => {
        Log.line("can't save a change: {failure}")
        connection.send("ERR down\n")
      }
    }
  }
}

fn serve(edit connection: listener.Connection, plumber: Str) {
  // Each request is run as it was read, for the plumber who signed in on this connection.
  claim before respond(_, sender, asked) {
    last protocol.parse_request returned some(parsed)
      and sender.plumber == plumber
      and asked == parsed
  }

  // A connection logs in once, so it can't take over again from the one that replaced it. It's
  // shown nothing until the store has taken that login.
  claim saved_state.Database<State>.change<Login>.calls.size <= 1
  claim before Session.news(_) { saved_state.Database<State>.change<Login> returned _ }

  // This returns once the changes ahead of it are saved, so the first news has them all. The store
  // refuses any that come after it from the plumber's earlier connections.
  login = database.change(rules.no_caller(), (state, tx) => {
    tx.allow_when_full()
    state.log_in(plumber)
  })

  var session = Session { login }

  // News goes before each reply, so an app that has its reply is up to date.
  connection.send("{session.news()}OK\n")
  loop {
    line = session.next_line(edit connection)

    // After a line that isn't a request, there's no telling what the next one is.
    request = protocol.parse_request(line) else return connection.send("ERR syntax\n")

    // Earlier lines are held back while there's more input, and mustn't wait for this save too.
    connection.flush()
    reply = respond(edit connection, login, request) catch e {
      match e {
        Rejection(reason) => "ERR {reason.name}"
        BadDrawing(bad) => "ERR drawing {bad.line} {bad.fault.name}"
        else => fail e
      }
    }

    connection.send("{session.news()}{reply}\n")
  }
}

// Returns the lines that the app hasn't had yet.
fn Session.news(edit self) -> Text {
  state = database.state()
  if @revision == state.revision { return "" }
  @revision = state.revision
  @feed.advance(state.notices_for(@login.plumber))
}

// Waits for the app's next line, and meanwhile sends any news from other connections' changes.
fn Session.next_line(edit self, edit connection: listener.Connection) -> List<u8> {
  loop {
    seen = @revision
    login = @login
    change = database.watch(
      state => seen != state.revision or not state.is_current(login)
    ) catch _ {
      fail listener.EndReason.aborted
    }

    connection.mark_idle()
    read = connection.read_line_or(max_line_size, change.key, () => change.is_due())
    database.state().check_current(login)
    if read is some(line) { return line }

    connection.send(@news())
  }
}

// `read_line_or` won't do here, since it would start the request's time limits again at each line.
fn read_drawing(edit connection: listener.Connection, login: Login, line_count: Int) -> Pipework {
  var lines = List<Text>()
  tasks.cancel_when(
    () => {
      for _ in 0..line_count { lines.push(connection.read_line(max_line_size).utf8_lossy()) }
    },
    () => wait_until_replaced(login),
  ) catch reason {
    database.state().check_current(login)
    fail reason
  }

  drawing.parse(lines)
}

fn wait_until_replaced(login: Login) {
  while database.state().is_current(login) {
    change = database.watch(state => not state.is_current(login)) catch _ { return }
    if not change.key.wait_until(forever, () => change.is_due()) { return }
  }
}

// Returns the plumber's name.
fn sign_in(edit connection: listener.Connection, tokens: config.Tokens) -> Text? {
  claim if succeeds and result is some(plumber) {
    last auth_throttle.verify_token_text returned :valid(owner) and owner == plumber
  }

  connection.mark_idle()
  token = try protocol.parse_hello(connection.read_line(max_line_size))
  match auth_throttle.verify_token_text(connection.socket, token, tokens) {
    :valid(plumber) => plumber
    :invalid | :try_later => none
  }
}

fn respond(edit connection: listener.Connection, login: Login, request: Request) -> Text {
  claim before State.run(_, sender, command) { sender == login and request == :command(command) }
  claim before State.load(_, sender, loaded) { sender == login and drawing.parse returned loaded }
  claim before State.replace_drawing(_, sender, number, loaded) {
    sender == login
      and request is :replace(named, _)
      and named == number
      and drawing.parse returned loaded
  }

  // A drawing is only replaced by a request that names its number.
  claim before State.change_drawing(state, _) {
    state.drawing_number() is none
      or (request is :replace(named, _) and state.drawing_number() == named)
  }

  // A request is only acknowledged once the store has run it and saved it.
  claim if succeeds and request is :command(_) { State.run returned _ }
  claim if succeeds and request is :load(_) { State.load returned _ }
  claim if succeeds and request is :replace(_, _) { State.replace_drawing returned _ }
  claim if succeeds and request is not :ping { saved_state.Database.change returned _ }

  // No command is turned away before it reaches the store.
  claim if fails and request is :command(_) { saved_state.Database.change failed _ }

  match request {
    :ping => {}
    :load(line_count) => {
      pipework = read_drawing(edit connection, login, line_count)
      database.change(rules.no_caller(), (state, _) => state.load(login, pipework))
    }
    :replace(number, line_count) => {
      pipework = read_drawing(edit connection, login, line_count)
      database.change(
        rules.no_caller(),
        (state, _) => state.replace_drawing(login, number, pipework),
      )
    }
    :command(command) => {
      opened = database.change(rules.no_caller(), (state, _) => {
        claim if fails { State.run failed _ }

        state.run(login, command)
      })

      if opened is some(call) { return "OK {call}" }
    }
  }

  "OK"
}

pub fn send_goodbye(socket: net.Conn, reason: listener.EndReason) {
  match reason {
    :full => _ = Net.write(socket, "ERR full\n")
    :too_long => _ = Net.write(socket, "ERR syntax\n")
    :draining | :idle | :stopped(_) | :closed | :aborted => {}
  }
}
