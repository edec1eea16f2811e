// Runs the built server at its limits: the longest drawing, with the most loops, and a plumber's
// full quota of repairs. Each scenario has a data folder of its own, so none depends on another.
//
// The test runner puts the program's path in PROGRAM, and a free port in PORT.
import exec
import net
import settings
import unix
import server/listener { Connection }

const token = "0123456789abcdef"
const repairs = 32
const spurs = repairs - 1
const valves = 1_001
const apartments = 20_000 - 2 - 2 * repairs - valves

fn main() {
  share_valves()
  replace_drawing_and_connection()
  fail_valves()
  narrow_plans()
  keep_alarms_dry()
}

// ## Scenarios

// Every repair needs the same 1,001 valves, and only the last to end reopens them.
fn share_valves() {
  var calls = List<Int>()
  with_server("shared", :kill, (edit connection, _) => {
    load(edit connection, largest_drawing())
    first = repair(edit connection, "riser0")
    news = answer_all(edit connection, starting_with("CLOSE", first.notices), "closed")
    [dry] =
      starting_with("DRY", news) else panic("the apartments should all go dry at the last valve")
    if dry.words().count() != 1 + apartments { panic("every apartment should be dry") }

    calls = [first.call] + repair_other_risers(edit connection)
  })

  with_server("shared", :term, (edit connection, notices) => {
    if starting_with("ISOLATED", notices).size != repairs { panic("a repair was lost") }
    news = answer_all(edit connection, end_all(edit connection, calls), "open")
    if not news.has("DRY") or not news.has("FINISHED {calls[repairs - 1]}") {
      panic("the water isn't back")
    }
  })
}

// The largest drawing is replaced, and then a new sign-in cuts off another that lacks only its last
// line. The numbers of drawings and calls carry on afterward.
fn replace_drawing_and_connection() {
  var earlier_call = 0
  with_server("replaced", :term, (edit connection, _) => {
    load(edit connection, largest_drawing())
    earlier_call = repair(edit connection, "roof").call
    _ = ask(edit connection, "END {earlier_call}")

    drawing = drawing_with_penthouse()
    if replace_drawing(edit connection, 1, drawing) != ["DRAWING 2"] {
      panic("the drawing wasn't replaced")
    }

    connection.send("REPLACE 2 {drawing.size}\n{drawing[..drawing.size - 1].join("\n")}\n")
    socket = net.connect("127.0.0.1", port())
    var second = listener.wrap_outgoing(socket.id(), 30s)
    if not ask(edit second, "HELLO {token}").has("DRAWING 2") { panic("the number is wrong") }
    if connection.read_line(256) != "ERR replaced".bytes { panic("the connection is still in use") }
  })

  with_server("replaced", :term, (edit connection, _) => {
    if replace_drawing(edit connection, 2, largest_drawing()) != ["DRAWING 3"] {
      panic("the next number is wrong")
    }

    if repair(edit connection, "roof").call != earlier_call + 1 {
      panic("the next call's number is wrong")
    }
  })
}

// One valve lets water by, so every repair has an alarm. Then every valve jams, and stays so in a
// new drawing, until a full quota of them are retried.
fn fail_valves() {
  var calls = List<Int>()
  with_server("failed", :kill, (edit connection, _) => {
    load(edit connection, drawing_with_penthouse())
    calls = [isolate_behind_every_valve(edit connection)]
    calls.append(repair_other_risers(edit connection))
    if not ask(edit connection, "PASSING {valve(0)}").has("DRY") {
      panic("no apartment should be dry")
    }
  })

  with_server("failed", :term, (edit connection, notices) => {
    if starting_with("ALARM", notices).size != repairs { panic("an alarm was lost") }
    _ = answer_all(edit connection, end_all(edit connection, calls), "jammed")
    _ = replace_drawing(edit connection, 1, largest_drawing())

    var retried = List<Text>()
    for i in 1..=repairs {
      news = ask(edit connection, "RETRY {valve(i)}")
      [jammed] = starting_with("JAMMED", news) else panic("a retry should change JAMMED")
      if jammed.words().count() != 1 + valves - i { panic("the other valves should stay jammed") }
      [offer] = starting_with("REOPEN", news) else panic("a retry should have one order")
      retried.push(offer)
    }

    for offer in retried { _ = answer(edit connection, offer, "open") }
  })
}

// The repairs are isolated behind main, since one of the 1,001 valves is stuck. Once it's freed,
// they're all narrowed to those. Every one is jammed too, so that each answer changes a long list.
fn narrow_plans() {
  with_server("narrowed", :term, (edit connection, _) => {
    load(edit connection, largest_drawing())
    call = isolate_behind_every_valve(edit connection)
    _ = ask(edit connection, "PASSING {valve(0)}")
    _ = answer_all(edit connection, end_all(edit connection, [call]), "jammed")
  })

  var calls = List<Int>()
  with_server("narrowed", :kill, (edit connection, _) => {
    _ = replace_drawing(edit connection, 1, drawing_with_main())
    calls = [isolate_behind(edit connection, "riser0", "main")]
    calls.append(repair_other_risers(edit connection))

    _ = ask(edit connection, "FREED {valve(0)}")
    for call in calls {
      narrowed = ask(edit connection, "NARROW {call}")
      if starting_with("PLAN", narrowed).size != 1 { panic("a plan wasn't narrowed") }
      if not starting_with("REOPEN", narrowed).is_empty() { panic("main was offered too soon") }
    }
  })

  with_server("narrowed", :term, (edit connection, notices) => {
    if starting_with("ISOLATED", notices).size != repairs { panic("an isolation was lost") }

    // All but the first are ended, since each makes every answer slower.
    for call in calls[1..] { _ = ask(edit connection, "END {call}") }
    news = answer_all(edit connection, starting_with("CLOSE", notices), "closed")
    [offer] = starting_with("REOPEN", news) else panic("just one valve should be offered")
    if not offer.ends_with(" main") or news.last_items(2) != [offer, "JAMMED"] {
      panic("main should be offered at the last answer")
    }
  })
}

// The 1,001 valves are on offer when 31 repairs below them lose their isolation. They're the
// nearest that keep those pipes dry, so their offers are halted. The offer for main stands.
fn keep_alarms_dry() {
  var riser_call = 0
  with_server("alarms", :term, (edit connection, _) => {
    load(edit connection, drawing_with_main())

    // This leaves one call with the 1,001 valves closed, and an offer to reopen main.
    opened = repair(edit connection, "riser0")
    riser_call = opened.call
    orders = starting_with("CLOSE", opened.notices)
    [wider] = starting_with("CLOSE", answer(edit connection, orders[0], "stuck"))
      else panic("the plan should be main")
    _ = answer(edit connection, wider, "closed")
    _ = ask(edit connection, "FREED {valve(0)}")
    narrowed = starting_with("CLOSE", ask(edit connection, "NARROW {riser_call}"))
    if starting_with("REOPEN", answer_all(edit connection, narrowed, "closed")).size != 1 {
      panic("main should be offered")
    }
  })

  with_server("alarms", :term, (edit connection, _) => {
    _ = isolate_behind(edit connection, "spur1", "stop")
    for i in 2..=spurs { _ = repair(edit connection, "spur{i}") }

    offers = end_all(edit connection, [riser_call])
    if offers.size != valves { panic("every valve should be offered") }

    news = ask(edit connection, "PASSING stop")
    if starting_with("ALARM", news).size != spurs { panic("each spur should have an alarm") }
    if starting_with("HALT", news).size != valves { panic("every offer should be halted") }

    [zone] = starting_with("CLOSE", news) else panic("the plan should be zone")
    if starting_with("REOPEN", answer(edit connection, zone, "closed")) != offers {
      panic("the offers should come back once the alarms are over")
    }
  })
}

// ## Drawings

fn valve(number: Int) -> Text { number.zero_pad(32) }

// The valves stand side by side between the tank and a header, which feeds a riser for each repair.
fn largest_drawing() -> List<Text> {
  var lines: List<Text> = ["TANK roof", "PIPE header"]
  for i in 0..repairs { lines.append(["PIPE riser{i}", "JOINT header riser{i}"]) }

  for i in 0..valves { lines.push("VALVE {valve(i)} roof header") }

  for i in 0..apartments { lines.push("APARTMENT {i.zero_pad(32)} riser{i % repairs}") }

  lines
}

// It differs only in its last line.
fn drawing_with_penthouse() -> List<Text> {
  var lines = largest_drawing()
  lines[lines.size - 1] = "APARTMENT penthouse header"
  lines
}

// The same tower, with one valve between the tank and all the others, and some spurs that are two
// valves below the header. Those take the place of a few apartments.
fn drawing_with_main() -> List<Text> {
  var added: List<Text> = [
    "TANK top",
    "VALVE main top roof",
    "PIPE wing",
    "VALVE zone header wing",
    "PIPE floor",
    "VALVE stop wing floor",
  ]
  for i in 1..=spurs { added.append(["PIPE spur{i}", "JOINT floor spur{i}"]) }

  var lines = largest_drawing()
  lines.truncate(lines.size - added.size)
  lines[0] = "PIPE roof"
  lines + added
}

// ## Requests

type Reply { notices: List<Text>, line: Text }

// The reply has to be OK.
fn exchange(edit connection: Connection, request: Str) -> Reply {
  connection.send("{request}\n")
  var notices = List<Text>()
  loop {
    line = connection.read_line(1 << 20).utf8_lossy()
    if line.starts_with("OK") { return Reply { notices, line } }
    if line.starts_with("ERR") { panic("a request was refused") }
    notices.push(line)
  }
}

// Returns the notices that come before the reply.
fn ask(edit connection: Connection, request: Str) -> List<Text> {
  exchange(edit connection, request).notices
}

fn starting_with(verb: Str, notices: [Text]) -> List<Text> {
  notices.filter(line => line.cut(' ').0 == verb)
}

fn load(edit connection: Connection, drawing: [Text]) {
  _ = ask(edit connection, "LOAD {drawing.size}\n{drawing.join("\n")}")
}

fn replace_drawing(edit connection: Connection, number: Int, drawing: [Text]) -> List<Text> {
  ask(edit connection, "REPLACE {number} {drawing.size}\n{drawing.join("\n")}")
}

type Repair { call: Int, notices: List<Text> }

fn repair(edit connection: Connection, pipe: Str) -> Repair {
  reply = exchange(edit connection, "REPAIR {pipe}")
  call = reply.line.trim_prefix("OK ").to_int() else panic("a repair has a number")
  Repair { call, notices: reply.notices }
}

// Fills the quota, after a repair of riser0. Returns the new calls.
fn repair_other_risers(edit connection: Connection) -> List<Int> {
  var calls = List<Int>()
  for i in 1..repairs { calls.push(repair(edit connection, "riser{i}").call) }
  calls
}

fn answer(edit connection: Connection, order: Str, position: Str) -> List<Text> {
  number = order.words().get(2) else panic("an order has a number")
  ask(edit connection, "ANSWER {number} {position}")
}

// Returns the notices that the answers lead to.
fn answer_all(edit connection: Connection, orders: [Text], position: Str) -> List<Text> {
  if orders.size != valves { panic("each valve should have one order") }
  orders.flat_map(order => answer(edit connection, order, position))
}

// Isolates riser0, and returns its call.
fn isolate_behind_every_valve(edit connection: Connection) -> Int {
  opened = repair(edit connection, "riser0")
  _ = answer_all(edit connection, starting_with("CLOSE", opened.notices), "closed")
  opened.call
}

// Isolates a pipe whose plan is just this valve, and returns its call.
fn isolate_behind(edit connection: Connection, pipe: Str, name: Str) -> Int {
  opened = repair(edit connection, pipe)
  [order] = starting_with("CLOSE", opened.notices) else panic("the plan should have one valve")
  if not order.ends_with(" {name}") { panic("the plan has the wrong valve") }
  _ = answer(edit connection, order, "closed")
  opened.call
}

// Ends calls that rely on the same valves. Returns the offers to reopen, which only the last gets.
fn end_all(edit connection: Connection, calls: [Int]) -> List<Text> {
  for call in calls[..calls.size - 1] {
    offers = starting_with("REOPEN", ask(edit connection, "CANCEL {call}"))
    if not offers.is_empty() { panic("a valve was offered while a repair relied on it") }
  }

  starting_with("REOPEN", ask(edit connection, "END {calls[calls.size - 1]}"))
}

// ## The server

fn port() -> net.Port { settings.port("PORT") else panic("PORT isn't set") }

// Starts the server on this data folder, and runs `work` on a signed-in connection, with the
// notices that it was sent. Then it stops the server by `signal`.
fn with_server<E>(
  folder: Literal,
  signal: unix.SignalKind,
  work: fn(edit Connection, [Text]) fails E,
) {
  program = Env.get("PROGRAM") else panic("PROGRAM isn't set")
  command = exec.any_program(program, ["--listen", "127.0.0.1:{port()}", "--data", folder])
  start = exec.Start {
    output: :pipe,
    error: :inherit,
    settings: [exec.EnvVar { name: "TOKENS", value: "ann:0123456789abcdef" }],
  }

  :started(server) = exec.start(command, start) else panic("the server didn't start")
  if Exec.stream(server, :output)?.next() is none { panic("the server didn't start") }

  socket = net.connect("127.0.0.1", port())
  var connection = listener.wrap_outgoing(socket.id(), 30s)
  notices = ask(edit connection, "HELLO {token}")
  work(edit connection, notices)

  stopped = exec.stop(server, signal, 10s)
  if signal is :term and stopped is not :exited(0) { panic("the server didn't stop cleanly") }
}
