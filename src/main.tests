// A scene runs the real main on a simulated network, disk and clock. This file has the helpers that
// all scenes share, and the scenes about the server's edges. The rest are in scenes/, by subject.
import random
import server/scenarios {
  checkpoint, close, kill, power_loss, send_sigterm, start, start_command, wait, write_bytes,
  write_bytes_until,
}
import ./samples { ring, tower_a }

with scenarios

// ## Starting a scene

pub fn token_of(plumber: Str) -> Text { "{plumber}-0123456789abcdef" }

pub fn with_server(scenario: fn()) { with_server_on([], scenario) }

pub fn with_server_on(files: [(Str, [u8])], scenario: fn()) {
  tokens = ["ann", "bo", "cy"].map(plumber => "{plumber}:{token_of(plumber)}").join(",")
  settings: List<Str> = ["--listen", "127.0.0.1:8090", "TOKENS={tokens}"]
  scenarios.run(main, settings: settings, files: files, scenario)
}

// Starts a server on the drawing, with everyone signed in.
pub fn with_tower(drawing: [Text], scenario: fn()) {
  with_server(() => {
    _ = sign_in("ann")
    expect load("ann", drawing) == ["DRAWING 1", "OK"]
    for who in ["bo", "cy"] { _ = sign_in(who) }
    scenario()
  })
}

// ## Talking to the server

// Sends the text as it is, which may be only part of a line.
pub fn send_raw(connection: Str, sent: Str) -> List<Text> {
  write_bytes(connection, sent, 2s).bytes().utf8_lossy().lines().map(line => "{line}")
}

// Sends a request on the named connection, which stays open. Returns every line that has arrived
// since it was last read, so any earlier news comes first.
pub fn send(connection: Str, request: Str) -> List<Text> { send_raw(connection, "{request}\n") }

// Sends each request in turn, and expects it to be accepted.
pub fn send_all(connection: Str, requests: [Text]) {
  for request in requests {
    expect send(connection, request).last()?.starts_with("OK") == true
  }
}

pub fn receive(connection: Str) -> List<Text> { send_raw(connection, "") }

// Drops the lines that have arrived, so that the next `send` returns only what it leads to.
pub fn skip_news(connection: Str) { _ = receive(connection) }

// Sends a request that should end the connection, and returns the last thing that the server said.
pub fn last_words(connection: Str, request: Str) -> Text {
  reply = write_bytes(connection, "{request}\nPING\n", 5s)
  expect reply.is_closed()
  reply.bytes().utf8_lossy()
}

// A connection is named after its plumber, with a suffix such as "/2" if it isn't their first.
pub fn hello(connection: Str) -> Text { "HELLO {token_of(connection.cut('/').0)}" }

// Returns the notices and the OK. Nothing may follow the OK.
pub fn sign_in(connection: Str, patience: Duration = 2s) -> List<Text> {
  reply = write_bytes_until(
    connection,
    "{hello(connection)}\n",
    patience,
    reply => reply.bytes().contains("OK\n"),
  )
  lines = reply.bytes().utf8_lossy().lines().map(line => "{line}")
  expect lines.last() == "OK"
  lines
}

pub fn load(connection: Str, drawing: [Text]) -> List<Text> {
  send(connection, (["LOAD {drawing.size}"] + drawing).join("\n"))
}

pub fn replace_drawing(connection: Str, number: Int, drawing: [Text]) -> List<Text> {
  send(connection, (["REPLACE {number} {drawing.size}"] + drawing).join("\n"))
}

// Opens a repair, and answers each of its orders with `closed`.
pub fn isolate(connection: Str, pipe: Str) {
  skip_news(connection)
  var heard = send(connection, "REPAIR {pipe}")
  for line in copy heard {
    if line.words().list() is ["CLOSE", _, order, _] {
      heard.append(send(connection, "ANSWER {order} closed"))
    }
  }

  expect heard.any(line => line.starts_with("ISOLATED ") and line.ends_with(" {pipe}"))
}

// ## Faults

// A scene that calls this is run twice: with a power cut, and with the server killed.
pub fn crash_and_restart() {
  if each(false, true) { power_loss() } else { kill() }
  start([])
}

// Sends ann's request many times over, with a crash, a power cut or a bad disk at each step in
// turn. If she hears nothing it may still be being saved, so this waits for that to end.
pub fn send_despite_faults(request: Str) -> List<Text> {
  heard = simulate(() => send("ann", request))
  if heard.is_empty() { wait(30s) }
  heard
}

// ## Tests of starting, signing in and stopping

// Starts the server with this TOKENS. Returns what it said if it refuses, or none if it listens.
fn refusal_of(listed: Str) -> Text? {
  var refusal: Text? = none
  scenarios.run(main, autostart: false, settings: ["TOKENS={listed}"], () => {
    server = start_command("--listen 127.0.0.1:8090")
    exit_code = server.wait_for_exit(5s)
    expect server.stdout().contains("listening") == (exit_code is none)
    if exit_code is not none {
      expect exit_code == 2
      refusal = server.stdout() + server.stderr()
    }
  })

  refusal
}

test "the server doesn't start if two plumbers have one name" {
  third = each("ann", "ann2")
  listed = each(
    "ann:0123456789abcdef,bo:fedcba9876543210,{third}:00112233445566778899",
    `{"0123456789abcdef":"ann","fedcba9876543210":"bo","00112233445566778899":"` + "{third}\"}",
  )
  refusal = refusal_of(listed)
  expect (refusal is none) == (third == "ann2")
  if refusal is some(message) {
    expect message.contains("ann")
    for token in ["0123456789abcdef", "fedcba9876543210", "00112233445566778899"] {
      expect not message.contains(token)
    }
  }
}

test "however TOKENS is written, the server starts only if each token is a different plumber's" (
  seed: u32,
) {
  var rng = random.new(seed)
  choices: List<Text> = ["Zed", "zed", "Zed Lee", "Zoë"]
  names = List.filled_by(1 + rng.below(4), _ => copy choices[rng.below(choices.size)])
  tokens =
    List.filled_by(names.size, i => "{i}{["", ":", "\{", ":Zed:"][rng.below(4)]}-secret-0123456789")

  // In JSON, a name can be spelled in more than one way.
  is_json = rng.below(2) == 0
  entries = List.filled_by(names.size, i => {
    name = if rng.below(2) == 0 { names[i].replace("Z", `\u005a`) } else { copy names[i] }
    if is_json { "\"{tokens[i]}\": \"{name}\"" } else { "{names[i]}:{tokens[i]}" }
  })

  refusal = refusal_of(if is_json { " \{{entries.join(", ")}}" } else { entries.join(",") })
  repeated = names.filter(name => names.count(other => other == name) > 1)
  expect (refusal is none) == repeated.is_empty()
  if refusal is some(message) {
    expect repeated.any(name => message.contains(name)) and not message.contains("secret")
  }
}

test "a plumber's name is one word in a notice, even if it has spaces" {
  with_server(() => {
    send_sigterm()
    start(["TOKENS=Ann Lee:{token_of("ann")},bo:{token_of("bo")}"])
    _ = sign_in("ann")
    _ = load("ann", ring)
    _ = send("ann", "REPAIR spur")
    _ = sign_in("bo")
    expect send("bo", "REPAIR spur")
      == ["CLOSING 2 spur", "PLAN 2 ds", "AFFECTS 2 1S", "WAITING 2 ds Ann_Lee", "OK 2"]
  })
}

test "nothing can be done without a plumber's token" {
  with_server(() => {
    expect last_words("stranger", hello("eve")) == "ERR token\n"
    expect last_words("hasty", "LOAD 0") == "ERR token\n"
  })
}

test "a plumber's name, or a token that's nearly theirs, gets the same refusal as any other" {
  token = token_of("ann")
  guess = each("ann", "{token[..token.size - 1]}", "{token}0", token.upper_ascii(), "ann:{token}")
  with_server(() => {
    expect last_words("stranger", "HELLO {guess}") == "ERR token\n"
  })
}

test "a plumber may be silent for hours, but doesn't hold up a shutdown" {
  with_server(() => {
    _ = sign_in("ann")
    wait(3h)
    expect send("ann", "PING") == ["OK"]

    since = checkpoint()
    send_sigterm()
    expect since.exit_codes() == [0]
    expect checkpoint().at - since.at < 1000
  })
}

const readme: [u8] = embed "../README.md"

test "README.md's example runs as shown" {
  page = readme.utf8_lossy()
  example = (try page.cut_text("```text\n> ").1).cut_text("```").0
  expect example.ends_with("  OK\n")
  scenarios.run(
    main,
    settings: ["--listen", "127.0.0.1:8090", "TOKENS=ann:0123456789abcdef"],
    () => {
      for exchange in example.split_text("\n> ") {
        lines = exchange.lines()
        expect send("ann", lines[0]) == lines[1..].map(line => "{line.trim()}")
      }
    },
  )
}

// ## Tests of reading requests

test "a line that isn't a request closes the connection" {
  line = each("FLOOD", "", "LOAD -1", "LOAD 20001", "LOAD 18446744073709551615", "x".repeat(257))
  with_server(() => {
    _ = sign_in("ann")
    expect last_words("ann", line) == "ERR syntax\n"
  })
}

test "a request may end with CR LF and have extra white space, but has to be in capitals" {
  with_server(() => {
    expect write_bytes("ann", "HELLO {token_of("ann")}\r\n", 2s).bytes().utf8_lossy()
      == "STUCK\nJAMMED\nDRY\nFORECAST\nOK\n"
    expect write_bytes("ann", "LOAD 7\r\n{tower_a.join("\r\n")}\r\n", 2s).bytes().utf8_lossy()
      == "DRAWING 1\nOK\n"
    expect write_bytes("ann", "  REPAIR\tbranch \r\n", 2s).bytes().utf8_lossy()
      == "CLOSING 1 branch\nPLAN 1 floor3\nAFFECTS 1 3A\nCLOSE 1 1 floor3\nFORECAST 3A\nOK 1\n"
    expect last_words("ann", "ping\r") == "ERR syntax\n"
  })
}

// It could be the start of "END 12".
test "a request that's cut off isn't run" {
  with_tower(ring, () => {
    send_all("ann", ["REPAIR spur", "ANSWER 1 closed"])
    expect send_raw("ann", "END 1") == []
    close("ann")
    expect sign_in("ann").has("ISOLATED 1 spur")
  })
}

test "news that comes in the middle of a request doesn't lose either" {
  with_tower(ring, () => {
    send_all("ann", ["REPAIR spur", "ANSWER 1 closed", "END 1"])
    expect send_raw("ann", "ANSWER 2 cl") == []
    _ = send("bo", "REPAIR spur")
    expect receive("ann") == ["HALT 1 2 ds", "FORECAST 1S"]
    expect send("ann", "osed") == ["FINISHED 1", "ANSWERED 1 2", "OK"]
  })
}
