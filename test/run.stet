// Runs the built server at its limits: the longest drawing, with the most loops, and a plumber's
// full quota of repairs, each of which needs the same 1,001 valves and dries out every apartment.
// The server is killed partway through. At the end, the drawing and the connection are replaced.
// Then it's all done again, but one valve lets water by, and every valve jams. Next, the
// repairs are isolated behind one more valve, and are all narrowed to those 1,001. Last, those are
// all that keeps water from 31 pipes that have alarms.
//
// The test runner puts the program's path in PROGRAM, and a free port in PORT.
import exec
import net
import settings
import unix
import server/listener

const token = "0123456789abcdef"
const repairs = 32
const valves = 1_001
const apartments = 20_000 - 2 - 2 * repairs - valves

fn port() -> net.Port { settings.port("PORT") else panic("PORT isn't set") }

fn largest_drawing() -> List<Text> {
  var lines: List<Text> = ["TANK roof", "PIPE header"]
  for i in 0..repairs { lines.append(["PIPE riser{i}", "JOINT header riser{i}"]) }

  for i in 0..valves { lines.push("VALVE {i.zero_pad(32)} roof header") }

  for i in 0..apartments { lines.push("APARTMENT {i.zero_pad(32)} riser{i % repairs}") }

  lines
}

// Returns the notices that come before the reply, which has to be OK.
fn ask(edit connection: listener.Connection, request: Str) -> List<Text> {
  connection.send("{request}\n")
  var notices = List<Text>()
  loop {
    line = connection.read_line(1 << 20).utf8_lossy()
    if line.starts_with("OK") { return notices }
    if line.starts_with("ERR") { panic("a request was refused") }
    notices.push(line)
  }
}

fn starting_with(verb: Str, notices: [Text]) -> List<Text> {
  notices.filter(line => line.cut(' ').0 == verb)
}

fn answer(edit connection: listener.Connection, order: Str, position: Str) -> List<Text> {
  number = order.words().get(2) else panic("an order has a number")
  ask(edit connection, "ANSWER {number} {position}")
}

// Returns the notices that the answers lead to.
fn answer_all(edit connection: listener.Connection, orders: [Text], position: Str) -> List<Text> {
  if orders.size != valves { panic("each valve should have one order") }
  orders.flat_map(order => answer(edit connection, order, position))
}

// Starts the server, and runs `work` on a signed-in connection, with the notices that it was sent.
// Then it stops the server by `signal`.
fn with_server<E>(signal: unix.SignalKind, work: fn(edit listener.Connection, [Text]) fails E) {
  program = Env.get("PROGRAM") else panic("PROGRAM isn't set")
  command = exec.any_program(program, ["--listen", "127.0.0.1:{port()}"])
  start = exec.Start {
    output: :pipe,
    error: :inherit,
    settings: [exec.EnvVar { name: "TOKENS", value: "ann:0123456789abcdef" }],
  }

  :started(server) = exec.start(command, start) else panic("the server didn't start")
  if Exec.stream(server, :output)?.next() is none { panic("the server didn't start") }

  socket = net.connect("127.0.0.1", port())
  var connection = listener.wrap_outgoing(socket.id(), 30s)
  notices = ask(edit connection, "HELLO {token}")
  work(edit connection, notices)

  stopped = exec.stop(server, signal, 10s)
  if signal is :term and stopped is not :exited(0) { panic("the server didn't stop cleanly") }
}

fn main() {
  with_server(:kill, (edit connection, _) => {
    drawing = largest_drawing()
    _ = ask(edit connection, "LOAD {drawing.size}\n{drawing.join("\n")}")
    orders = starting_with("CLOSE", ask(edit connection, "REPAIR riser0"))
    [dry] = starting_with("DRY", answer_all(edit connection, orders, "closed"))
      else panic("the apartments should all go dry at the last valve")
    if dry.words().count() != 1 + apartments { panic("every apartment should be dry") }

    for i in 1..repairs { _ = ask(edit connection, "REPAIR riser{i}") }
  })

  with_server(:term, (edit connection, notices) => {
    if starting_with("ISOLATED", notices).size != repairs { panic("a repair was lost") }
    for call in 1..repairs {
      offers = starting_with("REOPEN", ask(edit connection, "CANCEL {call}"))
      if not offers.is_empty() { panic("a valve was offered while a repair relied on it") }
    }

    orders = starting_with("REOPEN", ask(edit connection, "END {repairs}"))
    news = answer_all(edit connection, orders, "open")
    if not news.has("DRY") or not news.has("FINISHED {repairs}") { panic("the water isn't back") }

    var drawing = largest_drawing()
    drawing[drawing.size - 1] = "APARTMENT penthouse header"
    replaced = ask(edit connection, "REPLACE 1 {drawing.size}\n{drawing.join("\n")}")
    if replaced != ["DRAWING 2"] { panic("the drawing wasn't replaced") }

    // Signing in again cuts off a drawing that lacks only its last line.
    connection.send("REPLACE 2 {drawing.size}\n{drawing[..drawing.size - 1].join("\n")}\n")
    socket = net.connect("127.0.0.1", port())
    var second = listener.wrap_outgoing(socket.id(), 30s)
    if not ask(edit second, "HELLO {token}").has("DRAWING 2") { panic("the number is wrong") }
    if connection.read_line(256) != "ERR replaced".bytes { panic("the connection is still in use") }
  })

  fail_valves()
  narrow_plans()
  keep_alarms_dry()
}

fn fail_valves() {
  with_server(:kill, (edit connection, _) => {
    orders = starting_with("CLOSE", ask(edit connection, "REPAIR riser0"))
    _ = answer_all(edit connection, orders, "closed")
    for i in 1..repairs { _ = ask(edit connection, "REPAIR riser{i}") }
    if not ask(edit connection, "PASSING {0.zero_pad(32)}").has("DRY") {
      panic("no apartment should be dry")
    }
  })

  with_server(:term, (edit connection, notices) => {
    if starting_with("ALARM", notices).size != repairs { panic("an alarm was lost") }
    for call in repairs + 1..2 * repairs {
      offers = starting_with("REOPEN", ask(edit connection, "CANCEL {call}"))
      if not offers.is_empty() { panic("a valve of a lost plan was offered") }
    }

    orders = starting_with("REOPEN", ask(edit connection, "END {2 * repairs}"))
    _ = answer_all(edit connection, orders, "jammed")
    drawing = largest_drawing()
    _ = ask(edit connection, "REPLACE 2 {drawing.size}\n{drawing.join("\n")}")

    var retried = List<Text>()
    for i in 1..=repairs {
      news = ask(edit connection, "RETRY {i.zero_pad(32)}")
      [jammed] = starting_with("JAMMED", news) else panic("a retry should change JAMMED")
      if jammed.words().count() != 1 + valves - i { panic("the other valves should stay jammed") }
      [offer] = starting_with("REOPEN", news) else panic("a retry should have one order")
      retried.push(offer)
    }

    for offer in retried { _ = answer(edit connection, offer, "open") }
  })
}

// The same tower, with one valve between the tank and all the others, and some spurs that are two
// valves below the header. Those take the place of a few apartments.
fn drawing_with_main() -> List<Text> {
  var added: List<Text> = [
    "TANK top",
    "VALVE main top roof",
    "PIPE wing",
    "VALVE zone header wing",
    "PIPE floor",
    "VALVE stop wing floor",
  ]
  for i in 1..repairs { added.append(["PIPE spur{i}", "JOINT floor spur{i}"]) }

  var lines = largest_drawing()
  lines.truncate(lines.size - added.size)
  lines[0] = "PIPE roof"
  lines + added
}

fn narrow_plans() {
  first = 3 * repairs + 1
  with_server(:kill, (edit connection, _) => {
    drawing = drawing_with_main()
    _ = ask(edit connection, "REPLACE 3 {drawing.size}\n{drawing.join("\n")}")

    // The valve that let water by is still stuck, so the plans go round it.
    [order] = starting_with("CLOSE", ask(edit connection, "REPAIR riser0"))
      else panic("the plan should be main")
    _ = answer(edit connection, order, "closed")
    for i in 1..repairs { _ = ask(edit connection, "REPAIR riser{i}") }

    _ = ask(edit connection, "FREED {0.zero_pad(32)}")
    for call in first..first + repairs {
      narrowed = ask(edit connection, "NARROW {call}")
      if starting_with("PLAN", narrowed).size != 1 { panic("a plan wasn't narrowed") }
      if not starting_with("REOPEN", narrowed).is_empty() { panic("main was offered too soon") }
    }
  })

  with_server(:term, (edit connection, notices) => {
    if starting_with("ISOLATED", notices).size != repairs { panic("an isolation was lost") }

    // All but the first are ended, since each makes every answer slower.
    for call in first + 1..first + repairs { _ = ask(edit connection, "END {call}") }
    news = answer_all(edit connection, starting_with("CLOSE", notices), "closed")
    [offer] = starting_with("REOPEN", news) else panic("just one valve should be offered")

    // Most of the valves were jammed, so only JAMMED comes after it.
    if not offer.ends_with(" main") or news.last_items(2) != [offer, "JAMMED"] {
      panic("main should be offered at the last answer")
    }
  })
}

// One repair is left, which has the 1,001 valves closed.
fn keep_alarms_dry() {
  with_server(:term, (edit connection, _) => {
    [stop] = starting_with("CLOSE", ask(edit connection, "REPAIR spur1"))
      else panic("the plan should be stop")
    _ = answer(edit connection, stop, "closed")
    for i in 2..repairs { _ = ask(edit connection, "REPAIR spur{i}") }

    offers = starting_with("REOPEN", ask(edit connection, "END {3 * repairs + 1}"))
    if offers.size != valves { panic("every valve should be offered") }

    news = ask(edit connection, "PASSING stop")
    if starting_with("ALARM", news).size != repairs - 1 { panic("each spur should have an alarm") }
    if starting_with("HALT", news).size != valves { panic("every offer should be halted") }

    [zone] = starting_with("CLOSE", news) else panic("the plan should be zone")
    if starting_with("REOPEN", answer(edit connection, zone, "closed")) != offers {
      panic("the offers should come back once the alarms are over")
    }
  })
}
