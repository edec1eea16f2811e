// NARROW, which moves a repair back to the nearest valves that work.
import tasks
import server/scenarios
import ../main {
  crash_and_restart, isolate, receive, send, send_all, sign_in, skip_news, with_tower,
}
import ../samples { tower_a, tower_c }

with scenarios

test "only a call's own plumber can narrow it, and only while it has a plan" {
  with_tower(tower_a, () => {
    expect send("ann", "NARROW 1") == ["ERR no_call"]
    _ = send("ann", "REPAIR riser")
    expect send("ann", "ANSWER 1 stuck").has("BLOCKED 1 riser")
    skip_news("bo")
    expect send("bo", "NARROW 1") == ["ERR not_yours"]
    expect send("ann", "NARROW 1") == ["ERR no_plan"]

    send_all("ann", ["REPAIR branch", "CANCEL 2"])
    expect send("ann", "NARROW 2") == ["ERR no_plan"]
  })
}

test "a narrowed plan still goes round an avoided valve" {
  with_tower(tower_c, () => {
    send_all("ann", ["REPAIR b", "AVOID 1 ab"])
    expect send("ann", "ANSWER 2 stuck").has("PLAN 1 ea cw")
    _ = send("ann", "FREED bc")
    expect send("ann", "NARROW 1")
      == ["PLAN 1 ea bc", "AFFECTS 1 1A 1B", "HALT 1 4 cw", "CLOSE 1 5 bc", "FORECAST 1A 1B", "OK"]
    expect sign_in("ann/2").has("HALT 1 1 ab")
  })
}

test "narrowing gives up a spare valve even if the plan comes out the same" {
  with_tower(tower_c, () => {
    send_all("ann", [
      "REPAIR b", "ANSWER 1 stuck", "ANSWER 3 closed", "ANSWER 2 stuck", "ANSWER 4 stuck",
      "FREED ab", "FREED bc", "ANSWER 5 closed",
    ])

    expect send("ann", "ANSWER 6 closed").has("ISOLATED 1 b")
    expect send("ann", "NARROW 1") == ["REOPEN 1 7 ea", "FORECAST 1B", "OK"]
    expect send("ann", "NARROW 1") == ["OK"]
    expect send("ann", "ANSWER 7 open") == ["ANSWERED 1 7", "DRY 1B", "OK"]
  })
}

// ## Before the repair is isolated

// Starts a server on tower A, where ann's plan has gone from floor3 to main, and back.
fn with_branch_narrowed(scenario: fn()) {
  with_tower(tower_a, () => {
    send_all("ann", ["REPAIR branch", "ANSWER 1 stuck"])
    skip_news("bo")
    expect send("bo", "FREED floor3") == ["STUCK", "OK"]
    expect receive("ann") == ["STUCK"]
    expect send("ann", "NARROW 1")
      == ["PLAN 1 floor3", "AFFECTS 1 3A", "HALT 1 2 main", "CLOSE 1 3 floor3", "FORECAST 3A", "OK"]
    scenario()
  })
}

test "a plan moves back to a mended valve when its plumber narrows it" {
  with_branch_narrowed(() => {
    expect send("ann", "ANSWER 2 open") == ["ANSWERED 1 2", "OK"]
    expect send("ann", "ANSWER 3 closed") == ["ANSWERED 1 3", "ISOLATED 1 branch", "DRY 3A", "OK"]
    expect send("ann", "END 1") == ["ENDED 1 branch", "REOPEN 1 4 floor3", "FORECAST", "OK"]
  })
}

test "a valve that was closed before its order was halted is reopened, and the repair goes on" {
  with_branch_narrowed(() => {
    expect send("ann", "ANSWER 2 closed") == ["ANSWERED 1 2", "REOPEN 1 4 main", "DRY 4A 3A", "OK"]

    crash_and_restart()
    expect sign_in("ann/2") == [
      "DRAWING 1", "CLOSING 1 branch", "PLAN 1 floor3", "AFFECTS 1 3A", "REOPEN 1 4 main",
      "CLOSE 1 3 floor3", "STUCK", "JAMMED", "DRY 4A 3A", "FORECAST 3A", "OK",
    ]
    expect send("ann/2", "ANSWER 4 closed") == ["ANSWERED 1 4", "REOPEN 1 5 main", "OK"]
    expect send("ann/2", "ANSWER 5 open") == ["ANSWERED 1 5", "DRY", "OK"]
  })
}

// Starts a server on tower C, where ann's plan has gone back from ea, which is closed, to ab.
fn with_ea_offered(scenario: fn()) {
  with_tower(tower_c, () => {
    send_all("ann", ["REPAIR b", "ANSWER 1 stuck", "ANSWER 3 closed", "FREED ab"])

    expect send("ann", "NARROW 1")
      == ["PLAN 1 ab bc", "AFFECTS 1 1B", "REOPEN 1 5 ea", "CLOSE 1 4 ab", "FORECAST 1B", "OK"]
    scenario()
  })
}

test "narrowing offers a closed valve for reopening at once, and is safe to send twice" {
  with_ea_offered(() => {
    expect send("ann", "NARROW 1") == ["OK"]
    expect sign_in("ann/2").has("CLOSE 1 2 bc")
  })
}

test "a valve that jams after a plan is narrowed leaves the call, which goes on" {
  with_ea_offered(() => {
    expect send("ann", "ANSWER 5 jammed") == ["ANSWERED 1 5", "JAMMED ea", "FORECAST 1A 1B", "OK"]
    expect send("ann", "ANSWER 4 closed") == ["ANSWERED 1 4", "DRY 1A", "OK"]
    expect send("ann", "ANSWER 2 closed") == ["ANSWERED 1 2", "ISOLATED 1 b", "DRY 1A 1B", "OK"]
    expect send("ann", "END 1") == ["ENDED 1 b", "REOPEN 1 6 bc", "REOPEN 1 7 ab", "FORECAST", "OK"]
  })
}

test "an offer to reopen is halted if the narrowed plan has to widen again" {
  with_ea_offered(() => {
    expect send("ann", "ANSWER 4 stuck") == [
      "ANSWERED 1 4", "PLAN 1 ea bc", "AFFECTS 1 1A 1B", "HALT 1 5 ea", "STUCK ab",
      "FORECAST 1A 1B", "OK",
    ]
  })
}

// ## Once it's isolated

// Starts a server on tower A, where ann was isolated behind main, and has narrowed her plan.
fn with_isolation_narrowed(scenario: fn()) {
  with_tower(tower_a, () => {
    send_all("ann", ["REPAIR branch", "ANSWER 1 stuck", "ANSWER 2 closed", "FREED floor3"])

    expect send("ann", "NARROW 1")
      == ["PLAN 1 floor3", "AFFECTS 1 3A", "CLOSE 1 3 floor3", "FORECAST 3A", "OK"]
    scenario()
  })
}

test "an isolated repair stays behind its old valves until its new ones are closed" {
  with_isolation_narrowed(() => {
    expect send("ann", "NARROW 1") == ["OK"]
    expect send("ann", "ANSWER 3 open") == ["ANSWERED 1 3", "CLOSE 1 4 floor3", "OK"]

    crash_and_restart()
    expect sign_in("ann/2") == [
      "DRAWING 1", "ISOLATED 1 branch", "PLAN 1 floor3", "AFFECTS 1 3A", "CLOSE 1 4 floor3",
      "STUCK", "JAMMED", "DRY 4A 3A", "FORECAST 3A", "OK",
    ]
    expect send("ann/2", "ANSWER 4 closed") == ["ANSWERED 1 4", "REOPEN 1 5 main", "OK"]
    expect send("ann/2", "ANSWER 5 open") == ["ANSWERED 1 5", "DRY 3A", "OK"]
  })
}

test "an isolated repair goes back to its outgoing plan if the new one can't be closed" {
  request = each("ANSWER 3 stuck", "ANSWER 3 passing", "AVOID 1 floor3")
  with_isolation_narrowed(() => {
    news = send("ann", request)
    expect news.has("PLAN 1 main") and news.has("FORECAST 4A 3A")
    expect not news.any(line => line.cut(' ').0 is "CLOSING" | "ALARM" | "CLOSE" | "REOPEN")
  })
}

test "if an old valve fails before the new ones are closed, there's an alarm and it stays shut" {
  with_isolation_narrowed(() => {
    expect send("ann", "PASSING main")
      == ["CLOSING 1 branch", "ALARM 1 branch", "STUCK main", "DRY", "OK"]
    expect send("ann", "ANSWER 3 closed") == ["ANSWERED 1 3", "ISOLATED 1 branch", "DRY 3A", "OK"]
    expect send("ann", "END 1")
      == ["ENDED 1 branch", "REOPEN 1 4 main", "REOPEN 1 5 floor3", "FORECAST", "OK"]
  })
}

test "a repair that ends before its new valves are closed gives up its old ones" {
  with_isolation_narrowed(() => {
    expect send("ann", "END 1")
      == ["ENDED 1 branch", "REOPEN 1 4 main", "HALT 1 3 floor3", "FORECAST", "OK"]
  })
}

test "when repairs behind one valve are narrowed and ended at once, it isn't reopened" {
  with_tower(tower_a, () => {
    send_all("ann", ["REPAIR branch", "ANSWER 1 stuck", "ANSWER 2 closed"])

    for who in ["bo", "cy"] { isolate(who, "branch") }
    _ = send("cy", "FREED floor3")

    requests = [("ann", "END 1"), ("bo", "NARROW 2"), ("cy", "NARROW 3")]
    news = simulate(only: [], () => tasks.map(requests, ((who, request)) => send(who, request)))
    verbs = news.flat_map(lines => lines.map(line => "{line.cut(' ').0}"))
    expect not verbs.any(verb => verb is "CLOSING" | "REOPEN" | "ERR")
    expect verbs.count(verb => verb == "CLOSE") == 1
  })
}
