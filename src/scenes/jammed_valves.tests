// Valves that are shut and won't reopen, and RETRY.
import tasks
import server/scenarios
import ../main { crash_and_restart, isolate, replace_drawing, send, sign_in, skip_news, with_tower }
import ../samples { tower_a }

with scenarios

// Starts a server on tower A, where floor3 is jammed and no call is open.
pub fn with_floor3_jammed(scenario: fn()) {
  with_tower(tower_a, () => {
    isolate("ann", "branch")
    _ = send("ann", "END 1")
    expect send("ann", "ANSWER 2 jammed")
      == ["FINISHED 1", "ANSWERED 1 2", "JAMMED floor3", "FORECAST 3A", "OK"]
    scenario()
  })
}

test "a jammed valve isolates nothing until somebody has looked at it again" {
  with_floor3_jammed(() => {
    skip_news("cy")
    expect send("cy", "REPAIR branch")
      == ["CLOSING 2 branch", "PLAN 2 floor3", "AFFECTS 2 3A", "CLOSE 2 3 floor3", "OK 2"]
    skip_news("bo")
    expect send("bo", "RETRY floor3") == ["ERR busy"]
    expect send("cy", "ANSWER 3 jammed") == ["ERR not_reopening"]
    expect send("cy", "ANSWER 3 closed") == ["ANSWERED 2 3", "ISOLATED 2 branch", "JAMMED", "OK"]
    expect send("cy", "END 2") == ["ENDED 2 branch", "REOPEN 2 4 floor3", "FORECAST", "OK"]
  })
}

test "when a retry races a repair and another retry, just one plumber is sent to the valve" {
  with_floor3_jammed(() => {
    requests = [("ann", "RETRY floor3"), ("bo", "RETRY floor3"), ("cy", "REPAIR branch")]
    _ = simulate(only: [], () => tasks.map(requests, ((who, request)) => send(who, request)))

    shown = ["ann/2", "bo/2", "cy/2"].flat_map(app => sign_in(app))
    verbs = shown.map(line => "{line.cut(' ').0}")
    orders = verbs.filter(verb => verb is "CLOSE" | "REOPEN" | "HALT" | "WAITING")
    expect orders == ["CLOSE"] or orders == ["HALT", "WAITING"]
    expect not verbs.has("ISOLATED")
  })
}

// ## A jammed valve that also lets water by

test "a jammed valve's leak can be reported, and it stays jammed" {
  with_floor3_jammed(() => {
    skip_news("bo")
    expect send("bo", "PASSING floor3") == ["STUCK floor3", "DRY", "FORECAST", "OK"]

    crash_and_restart()
    expect sign_in("cy/2")
      == ["DRAWING 1", "STUCK floor3", "JAMMED floor3", "DRY", "FORECAST", "OK"]
    expect send("cy/2", "REPAIR branch").has("PLAN 2 main")
  })
}

test "an order to close a jammed valve is halted once its leak is reported" {
  with_floor3_jammed(() => {
    skip_news("cy")
    expect send("cy", "REPAIR branch").has("CLOSE 2 3 floor3")
    expect send("cy", "PASSING floor3") == [
      "PLAN 2 main", "AFFECTS 2 4A 3A", "HALT 2 3 floor3", "CLOSE 2 4 main", "STUCK floor3", "DRY",
      "FORECAST 4A 3A", "OK",
    ]
    expect send("cy", "ANSWER 3 closed") == ["ANSWERED 2 3", "JAMMED", "OK"]
  })
}

// ## New drawings

test "a jammed valve lets its call finish, and stays shut in a new drawing until it's retried" {
  with_floor3_jammed(() => {
    drawing = tower_a + ["APARTMENT 3B branch"]
    expect send("ann", "REPLACE 1 8\n{drawing.join("\n")}")
      == ["DRAWING 2", "DRY 3A 3B", "FORECAST 3A 3B", "OK"]

    crash_and_restart()
    expect sign_in("bo/2")
      == ["DRAWING 2", "STUCK", "JAMMED floor3", "DRY 3A 3B", "FORECAST 3A 3B", "OK"]
    expect send("bo/2", "RETRY floor3")
      == ["ENDED 2 riser", "REOPEN 2 3 floor3", "JAMMED", "FORECAST", "OK 2"]
    expect send("bo/2", "ANSWER 3 open") == ["FINISHED 2", "ANSWERED 2 3", "DRY", "OK"]
    expect send("bo/2", "RETRY floor3") == ["ERR not_jammed"]
  })
}

test "a drawing that lacks a bad valve is refused, until the valve has been reopened and freed" {
  renamed = tower_a.map(line => line.replace("floor3", "f3"))
  with_floor3_jammed(() => {
    expect replace_drawing("ann", 1, []) == ["ERR missing_valve"]
    expect replace_drawing("ann", 5, []) == ["ERR outdated"]
    expect send("ann", "PASSING floor3") == ["STUCK floor3", "DRY", "FORECAST", "OK"]
    expect sign_in("ann/2")
      == ["DRAWING 1", "STUCK floor3", "JAMMED floor3", "DRY", "FORECAST", "OK"]

    expect send("ann/2", "RETRY floor3").last() == "OK 2"
    expect replace_drawing("ann/2", 1, []) == ["ERR busy"]
    expect send("ann/2", "ANSWER 3 open").has("FINISHED 2")
    expect replace_drawing("ann/2", 1, renamed) == ["ERR missing_valve"]

    _ = send("ann/2", "FREED floor3")
    expect replace_drawing("ann/2", 1, renamed) == ["DRAWING 2", "OK"]
  })
}

test "a pipe or an apartment with a bad valve's name doesn't stand in for it" {
  with_floor3_jammed(() => {
    drawing: List<Text> = ["TANK t", "PIPE floor3", "JOINT t floor3", "APARTMENT floor3 floor3"]
    expect replace_drawing("ann", 1, drawing) == ["ERR missing_valve"]
  })
}
