// Repairs that were isolated, and now aren't.
import tasks
import server/scenarios
import ../main {
  crash_and_restart, isolate, receive, send, send_all, send_despite_faults, sign_in, skip_news,
  with_tower,
}
import ../samples { tower_a, tower_c, tower_d }

with scenarios

// ## Raising an alarm, and ending it

test "a repair that loses its isolation has an alarm until it's isolated again" {
  with_tower(tower_a, () => {
    isolate("ann", "branch")
    lists: List<Text> = ["STUCK floor3", "DRY", "FORECAST 4A 3A"]
    own: List<Text> = [
      "CLOSING 1 branch", "ALARM 1 branch", "PLAN 1 main", "AFFECTS 1 4A 3A", "CLOSE 1 2 main",
    ]
    skip_news("bo")
    expect send("bo", "PASSING floor3") == lists + ["OK"]
    expect receive("ann") == own + lists

    crash_and_restart()
    expect sign_in("ann/2")
      == ["DRAWING 1"] + own + ["STUCK floor3", "JAMMED", "DRY", "FORECAST 4A 3A", "OK"]
    expect send("ann/2", "ANSWER 2 closed")
      == ["ANSWERED 1 2", "ISOLATED 1 branch", "DRY 4A 3A", "OK"]
    expect not sign_in("ann/3").has("ALARM 1 branch")

    expect send("ann/3", "END 1")
      == ["ENDED 1 branch", "REOPEN 1 3 floor3", "REOPEN 1 4 main", "FORECAST", "OK"]
    expect send("ann/3", "ANSWER 4 open") == ["ANSWERED 1 4", "DRY", "OK"]
    expect send("ann/3", "ANSWER 3 open") == ["FINISHED 1", "ANSWERED 1 3", "OK"]
    expect sign_in("ann/4").has("STUCK floor3")
  })
}

test "an alarm ends with its repair" {
  with_tower(tower_a, () => {
    isolate("ann", "riser")
    send_all("ann", ["PASSING main", "END 1"])
    expect sign_in("ann/2") == [
      "DRAWING 1", "ENDED 1 riser", "REOPEN 1 2 main", "STUCK main", "JAMMED", "DRY", "FORECAST",
      "OK",
    ]
  })
}

test "whatever fails, a passing valve and its alarm are saved together" {
  with_tower(tower_a, () => {
    isolate("ann", "branch")
    was_told = send_despite_faults("PASSING floor3").any(line => line != "ERR down")
    shown = sign_in("ann/2")
    is_saved = shown.has("STUCK floor3")
    expect is_saved or not was_told
    expect shown.has("ALARM 1 branch") == is_saved and shown.has("ISOLATED 1 branch") != is_saved
  })
}

test "an alarm waits while its app is sending a drawing, and comes before the reply" {
  with_tower(tower_a, () => {
    isolate("ann", "branch")
    expect send("ann", "LOAD 7\n{tower_a[..2].join("\n")}") == []
    skip_news("bo")
    expect send("bo", "PASSING floor3").last() == "OK"
    expect receive("ann") == []
    expect send("ann", tower_a[2..].join("\n")) == [
      "CLOSING 1 branch", "ALARM 1 branch", "PLAN 1 main", "AFFECTS 1 4A 3A", "CLOSE 1 2 main",
      "STUCK floor3", "DRY", "FORECAST 4A 3A", "OK",
    ]
  })
}

// ## The valves that keep its pipe dry

// Starts a server on tower D, where ann has an alarm, and only bo's main keeps her branch dry.
fn with_alarm_behind_main(scenario: fn()) {
  with_tower(tower_d, () => {
    isolate("ann", "branch")
    isolate("bo", "top")
    skip_news("ann")
    news = send("ann", "PASSING floor3")
    expect news.has("ALARM 1 branch") and news.has("CLOSE 1 3 zone")
    scenario()
  })
}

test "a valve that keeps an alarm's pipe dry passes to that repair when its own ends" {
  with_alarm_behind_main(() => {
    skip_news("bo")
    expect send("bo", "END 2") == ["FINISHED 2", "OK"]
    expect receive("ann") == []
    expect sign_in("cy/2")
      == ["DRAWING 1", "STUCK floor3", "JAMMED", "DRY 5A 4A 3A", "FORECAST 5A 4A 3A", "OK"]
    expect send("ann", "ANSWER 3 closed") == ["ANSWERED 1 3", "ISOLATED 1 branch", "OK"]
    expect send("ann", "NARROW 1") == ["REOPEN 1 4 main", "FORECAST 4A 3A", "OK"]
  })
}

test "an offer to reopen is halted for as long as its valve keeps an alarm's pipe dry" {
  with_tower(tower_d, () => {
    isolate("ann", "branch")
    isolate("bo", "top")
    expect send("bo", "END 2").has("REOPEN 2 3 main")

    own: List<Text> = [
      "CLOSING 1 branch", "ALARM 1 branch", "PLAN 1 zone", "AFFECTS 1 4A 3A", "CLOSE 1 4 zone",
    ]
    skip_news("ann")
    expect send("ann", "PASSING floor3") == own + ["STUCK floor3", "FORECAST 5A 4A 3A", "OK"]
    expect receive("bo") == ["HALT 2 3 main", "STUCK floor3", "FORECAST 5A 4A 3A"]

    crash_and_restart()
    lists: List<Text> = ["STUCK floor3", "JAMMED", "DRY 5A 4A 3A", "FORECAST 5A 4A 3A", "OK"]
    expect sign_in("ann/2") == ["DRAWING 1"] + own + lists
    expect sign_in("bo/2") == ["DRAWING 1", "ENDED 2 top", "HALT 2 3 main"] + lists

    _ = send("ann/2", "ANSWER 4 closed")
    expect receive("bo/2") == ["REOPEN 2 3 main", "FORECAST 4A 3A"]
  })
}

test "when a valve fails just as the repair above it ends, the valve above isn't left on offer" {
  with_tower(tower_d, () => {
    isolate("ann", "branch")
    isolate("bo", "top")
    _ = simulate(only: [], () => {
      tasks.all(() => send("bo", "END 2"), () => send("cy", "PASSING floor3"))
    })

    shown = sign_in("ann/2") + sign_in("bo/2")
    expect shown.has("ALARM 1 branch") and shown.has("FORECAST 5A 4A 3A")
    expect not shown.any(line => line.starts_with("REOPEN"))
  })
}

test "a retry's order is halted for as long as its jammed valve keeps an alarm's pipe dry" {
  with_tower(tower_d, () => {
    isolate("bo", "top")
    send_all("bo", ["END 1", "ANSWER 2 jammed"])
    isolate("ann", "branch")
    news = send("ann", "PASSING floor3")
    expect news.has("ALARM 2 branch") and news.has("CLOSE 2 4 zone")

    skip_news("cy")
    expect send("cy", "RETRY main") == ["ENDED 3 roof", "HALT 3 5 main", "JAMMED", "OK 3"]
    expect receive("ann") == ["JAMMED"]  // She gets no WAITING.
    _ = send("ann", "ANSWER 4 closed")
    expect receive("cy") == ["REOPEN 3 5 main", "FORECAST 4A 3A"]
  })
}

test "when the valve that keeps an alarm's pipe dry is opened, the next one's offer is halted" {
  with_tower(tower_d, () => {
    for (who, pipe) in [("ann", "branch"), ("bo", "riser"), ("cy", "top")] { isolate(who, pipe) }
    _ = send("bo", "END 2")
    expect send("cy", "END 3").has("REOPEN 3 5 main")
    skip_news("bo")

    skip_news("ann")
    news = send("ann", "PASSING floor3")
    expect news.has("ALARM 1 branch") and news.has("WAITING 1 zone bo")
    expect receive("bo") == ["HALT 2 4 zone", "STUCK floor3", "FORECAST 4A 3A"]
    expect receive("cy") == ["STUCK floor3", "FORECAST 4A 3A"]  // Cy's REOPEN stands.

    _ = send("bo", "ANSWER 4 open")
    expect receive("cy") == ["HALT 3 5 main", "FORECAST 5A 4A 3A"]
    expect receive("ann") == ["CLEARED 1 zone", "CLOSE 1 6 zone", "FORECAST 5A 4A 3A"]
  })
}

test "other calls' valves reopen as usual if water already reaches an alarm's pipe" {
  with_tower(tower_d, () => {
    for (who, pipe) in [("ann", "riser"), ("bo", "branch"), ("cy", "top")] { isolate(who, pipe) }
    skip_news("ann")
    expect send("ann", "PASSING zone") == ["PLAN 1 main", "AFFECTS 1 5A 4A 3A", "STUCK zone", "OK"]
    skip_news("cy")
    expect send("cy", "END 3") == ["FINISHED 3", "OK"]
    expect send("ann", "PASSING main")
      == ["BLOCKED 1 riser", "ALARM 1 riser", "STUCK zone main", "DRY 3A", "FORECAST 3A", "OK"]
    skip_news("bo")
    expect send("bo", "END 2") == ["ENDED 2 branch", "REOPEN 2 4 floor3", "FORECAST", "OK"]
  })
}

// ## The valves in its call's charge

// Starts a server on tower C, where ann has an alarm, and has narrowed her plan from cw to bc.
fn with_alarm_narrowed(scenario: fn()) {
  with_tower(tower_c, () => {
    isolate("ann", "b")
    send_all("ann", ["PASSING ab", "PASSING bc", "ANSWER 4 closed", "FREED bc"])

    expect send("ann", "NARROW 1") == ["PLAN 1 ea bc", "AFFECTS 1 1A 1B", "CLOSE 1 5 bc", "OK"]
    expect sign_in("cy/2") == ["DRAWING 1", "STUCK ab", "JAMMED", "DRY", "FORECAST 1A 1B 1C", "OK"]
    scenario()
  })
}

test "a narrowed call keeps all its valves until its alarm is over" {
  with_alarm_narrowed(() => {
    expect send("ann", "ANSWER 5 closed") == ["ANSWERED 1 5", "DRY 1C", "OK"]
    expect send("ann", "ANSWER 3 closed")
      == ["ANSWERED 1 3", "ISOLATED 1 b", "REOPEN 1 6 cw", "DRY 1A 1B 1C", "FORECAST 1A 1B", "OK"]
  })
}

test "a narrowed call that's blocked during its alarm keeps all its valves until it ends" {
  with_alarm_narrowed(() => {
    expect send("ann", "ANSWER 3 stuck")
      == ["ANSWERED 1 3", "BLOCKED 1 b", "HALT 1 5 bc", "STUCK ab ea", "FORECAST", "OK"]
    expect send("ann", "END 1") == ["ENDED 1 b", "REOPEN 1 6 ab", "REOPEN 1 7 cw", "OK"]
  })
}
