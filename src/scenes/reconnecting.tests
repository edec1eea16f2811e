// Signing in again, which replaces the plumber's earlier connection.
import tasks
import server/scenarios { close, power_loss, set_disk_fault, start, wait, write_bytes }
import ../main {
  crash_and_restart, hello, isolate, last_words, load, receive, send, send_all, send_raw, sign_in,
  skip_news, token_of, with_server, with_tower,
}
import ../samples { ring, tower_a }

with scenarios

test "an app that reconnects is told its calls and orders again" {
  with_tower(ring, () => {
    _ = send("ann", "REPAIR b")
    _ = send("ann", "ANSWER 1 closed")
    close("ann")
    expect sign_in("ann") == [
      "DRAWING 1", "CLOSING 1 b", "PLAN 1 ab bc", "AFFECTS 1 1B", "CLOSE 1 2 bc", "STUCK", "JAMMED",
      "DRY", "FORECAST 1B", "OK",
    ]
  })
}

test "only a plumber's own successful sign-in replaces their connection, and the last one stays" {
  with_server(() => {
    _ = sign_in("ann")
    expect last_words("stranger", "HELLO {token_of("ann")}0") == "ERR token\n"
    _ = sign_in("bo")
    expect send("ann", "PING") == ["OK"]

    _ = simulate(only: [], () => tasks.map(["ann/2", "ann/3"], app => send(app, hello(app))))
    expect last_words("ann", "PING") == "ERR replaced\n"
    expect ["ann/2", "ann/3"].count(app => send(app, "PING").has("OK")) == 1
    expect send("bo", "PING") == ["OK"]
  })
}

test "a connection is closed as soon as it's replaced, whatever it's in the middle of" {
  unfinished = each("", "PIN", "LOAD 7\n", "LOAD 7\nTANK roof\n", "LOAD 7\nTANK roof\nPIPE ri")
  with_server(() => {
    _ = sign_in("ann")
    expect send_raw("ann", unfinished) == []
    expect sign_in("ann/2") == ["STUCK", "JAMMED", "DRY", "FORECAST", "OK"]
    to_old = write_bytes("ann", "", 1s)
    expect to_old.bytes().utf8_lossy() == "ERR replaced\n" and to_old.is_closed()
  })
}

test "signing in doesn't wait for an app that has stopped reading" {
  apartments = List.filled_by(1_000, i => "APARTMENT {i.zero_pad(32)} branch")
  with_server(() => {
    _ = sign_in("ann")
    _ = load("ann", tower_a + apartments)

    // Ann is sent far more than her connection can hold.
    _ = sign_in("bo")
    for call in 1..=8 {
      send_all("bo", ["REPAIR branch", "END {call}", "ANSWER {call} open"])
    }

    expect sign_in("ann/2") == ["DRAWING 1", "STUCK", "JAMMED", "DRY", "FORECAST", "OK"]
    expect last_words("ann", "REPAIR branch").ends_with("\nERR replaced\n")
    expect send("ann/2", "PING") == ["OK"]
  })
}

// ## Requests from the earlier connection

test "an answer from an old connection doesn't isolate a pipe whose valve has been opened" {
  with_tower(tower_a, () => {
    isolate("ann", "branch")
    _ = send("ann", "END 1")
    expect sign_in("ann/2") == [
      "DRAWING 1", "ENDED 1 branch", "REOPEN 1 2 floor3", "STUCK", "JAMMED", "DRY 3A", "FORECAST",
      "OK",
    ]
    skip_news("cy")
    expect send("cy", "REPAIR branch") == [
      "CLOSING 2 branch",
      "PLAN 2 floor3",
      "AFFECTS 2 3A",
      "WAITING 2 floor3 ann",
      "FORECAST 3A",
      "OK 2",
    ]

    to_old = write_bytes("ann", "ANSWER 2 closed\n", 2s)
    expect receive("cy") == []
    expect to_old.bytes().utf8_lossy() == "ERR replaced\n" and to_old.is_closed()

    expect send("ann/2", "ANSWER 2 open").last() == "OK"
    expect receive("cy") == ["CLEARED 2 floor3", "CLOSE 2 3 floor3", "DRY"]
    expect send("cy", "ANSWER 3 closed") == ["ANSWERED 2 3", "ISOLATED 2 branch", "DRY 3A", "OK"]
  })
}

test "once an answer has been sent again, the one from the old connection changes nothing" {
  with_tower(ring, () => {
    send_all("ann", ["REPAIR spur", "ANSWER 1 closed", "END 1"])
    expect send_raw("ann", "ANSWER 2 closed") == []  // The end of the line is held up.

    expect sign_in("ann/2").has("REOPEN 1 2 ds")
    expect send("ann/2", "ANSWER 2 closed") == ["ANSWERED 1 2", "REOPEN 1 3 ds", "OK"]
    _ = send("bo", "REPAIR spur")
    expect send("ann", "") == ["ERR replaced"]
    expect send("bo", "PING") == ["OK"]
  })
}

test "an answer that's sent on two connections at once counts only once" {
  with_tower(ring, () => {
    _ = send("ann", "REPAIR spur")
    _ = sign_in("ann/2")
    heard = simulate(only: [], () => tasks.map(["ann", "ann/2"], app => send(app, "ANSWER 1 open")))
    replies = heard.flat_map(lines => lines.filter(line => line.cut(' ').0 is "OK" | "ERR"))
    expect replies.sorted() == ["ERR replaced", "OK"]
    expect sign_in("ann/3").has("CLOSE 1 2 ds")
  })
}

test "an answer that's still being saved when its app reconnects is shown before the OK" {
  with_tower(ring, () => {
    _ = send("ann", "REPAIR spur")
    set_disk_fault(:slow(5s))
    expect send("ann", "ANSWER 1 closed") == []
    close("ann")
    expect send("ann", hello("ann")) == []

    set_disk_fault(:ok)
    wait(5s)
    expect receive("ann") == [
      "DRAWING 1", "ISOLATED 1 spur", "PLAN 1 ds", "AFFECTS 1 1S", "STUCK", "JAMMED", "DRY 1S",
      "FORECAST 1S", "OK",
    ]
  })
}

test "an END that races a new sign-in either shows at once, or leaves the pipe isolated" {
  with_tower(tower_a, () => {
    isolate("ann", "branch")
    (to_old, shown) = simulate(only: [], () => {
      tasks.all(() => send("ann", "END 1"), () => sign_in("ann/2", patience: 30s))
    })

    is_ended = shown.has("ENDED 1 branch")
    expect is_ended != shown.has("ISOLATED 1 branch")

    // A request that took effect still gets its own reply.
    expect to_old.has("OK") == is_ended and to_old.last() == "ERR replaced"
    wait(1m)
    expect send("ann/2", "END 1")
      == if is_ended { ["OK"] } else { ["ENDED 1 branch", "REOPEN 1 2 floor3", "FORECAST", "OK"] }
  })
}

// Each kind of request that changes something, and what has to be sent before it.
const changes: List<(List<Text>, Text)> = [
  ([], "REPAIR b"),
  (["REPAIR b"], "ANSWER 1 closed"),
  (["REPAIR b"], "ANSWER 1 open"),
  (["REPAIR b"], "ANSWER 1 stuck"),
  (["REPAIR b", "ANSWER 1 closed"], "PASSING ab"),
  (["REPAIR spur", "ANSWER 1 closed", "END 1"], "ANSWER 2 jammed"),
  (["REPAIR spur", "ANSWER 1 closed", "END 1", "ANSWER 2 jammed"], "RETRY ds"),
  (["REPAIR b"], "AVOID 1 ab"),
  (["REPAIR b"], "CANCEL 1"),
  (["REPAIR b", "ANSWER 1 stuck"], "FREED ab"),
  (["REPAIR b", "ANSWER 1 stuck", "FREED ab"], "NARROW 1"),
  (["REPAIR spur", "ANSWER 1 closed"], "END 1\nANSWER 2 closed\nREPAIR a"),
  (
    ["REPAIR spur", "ANSWER 1 stuck", "END 1", "ANSWER 2 open", "ANSWER 3 open"],
    "REPLACE 1 3\nTANK t\nPIPE p\nVALVE ds t p",
  ),
]

// Looks again after any save has ended, and after a power cut.
fn expect_no_change_from(shown: [Text], connection: Str) {
  wait(30s)
  expect send(connection, "PING") == ["OK"]
  power_loss()
  start([])
  expect sign_in("ann/last") == shown
}

test "once a plumber has been shown their notices, their old connection changes nothing" {
  set_time_limit(120s)
  (earlier, request) = each(changes)
  bytes = "{request}\n"
  sent = each(0, bytes.size / 2, bytes.size - 1, bytes.size)
  with_tower(ring, () => {
    send_all("ann", earlier)

    if each(false, true) { set_disk_fault(:slow(3s), optional: true) }
    _ = send_raw("ann", bytes[..sent])
    shown = sign_in("ann/2", patience: 30s)
    _ = send_raw("ann", bytes[sent..])
    set_disk_fault(:ok)
    expect_no_change_from(shown, "ann/2")
  })
}

test "a request that races a new sign-in is shown before its OK, or never takes effect" {
  set_time_limit(120s)
  (earlier, request) = each(changes)
  with_tower(ring, () => {
    send_all("ann", earlier)

    (_, shown) = simulate(only: [], () => {
      tasks.all(() => send("ann", request), () => sign_in("ann/2", patience: 30s))
    })

    expect_no_change_from(shown, "ann/2")
  })
}

test "a first drawing that races a new sign-in is shown before its OK, or is never loaded" {
  with_server(() => {
    _ = sign_in("ann")
    (_, shown) = simulate(only: [], () => {
      tasks.all(() => load("ann", ring), () => sign_in("ann/2", patience: 30s))
    })

    expect_no_change_from(shown, "ann/2")
  })
}

// ## While the disk is failing

test "a plumber can sign in while the disk is full, and that still replaces their connection" {
  with_tower(tower_a, () => {
    isolate("ann", "branch")
    skip_news("bo")
    set_disk_fault(:full)
    expect last_words("bo", "REPAIR riser") == "ERR down\n"
    expect sign_in("ann/2").has("ISOLATED 1 branch")

    set_disk_fault(:ok)
    expect last_words("ann", "END 1") == "ERR replaced\n"
  })
}

test "a request whose save failed doesn't come back after its plumber has been shown that it didn't" {
  with_tower(tower_a, () => {
    isolate("ann", "branch")
    set_disk_fault(:error)
    expect last_words("ann", "END 1") == "ERR down\n"

    // Until the disk works again, there's no telling whether the END was saved.
    if each(false, true) { expect last_words("ann/early", hello("ann")) == "ERR down\n" }

    set_disk_fault(:ok)
    shown = sign_in("ann/2", patience: 30s)

    crash_and_restart()
    expect sign_in("ann/3") == shown
  })
}

test "a sign-in that a failing disk turns away replaces nothing, and revives no old connection" {
  with_tower(tower_a, () => {
    isolate("ann", "branch")
    _ = sign_in("ann/2")
    skip_news("bo")

    set_disk_fault(:error)
    expect last_words("bo", "REPAIR riser") == "ERR down\n"
    expect last_words("ann/3", hello("ann")) == "ERR down\n"

    set_disk_fault(:ok)
    expect last_words("ann", "END 1") == "ERR replaced\n"
    expect send("ann/2", "END 1") == ["ENDED 1 branch", "REOPEN 1 2 floor3", "FORECAST", "OK"]
  })
}

test "whatever fails, what a plumber is shown at sign-in stays true" {
  with_tower(tower_a, () => {
    isolate("ann", "branch")
    (_, shown) = simulate(() => {
      tasks.all(() => send("ann", "END 1"), () => send("ann/2", hello("ann")))
    })

    wait(30s)
    crash_and_restart()
    if shown.has("OK") { expect sign_in("ann/3") == shown }
  })
}
