// Valves that are wound shut but let water by. The alarms that they raise are in alarms.tests.
import tasks
import server/scenarios
import ../main { isolate, receive, send, sign_in, skip_news, with_tower }
import ../samples { tower_a, tower_c }

with scenarios

// ## Reporting one

test "a valve that passes as it's closed widens the plan, and is still reopened in the end" {
  with_tower(tower_a, () => {
    _ = send("ann", "REPAIR branch")
    for valve in ["floor3", "main", "nope"] {
      expect send("ann", "PASSING {valve}") == ["ERR not_closed"]
    }

    expect send("ann", "ANSWER 1 passing") == [
      "ANSWERED 1 1", "PLAN 1 main", "AFFECTS 1 4A 3A", "CLOSE 1 2 main", "STUCK floor3",
      "FORECAST 4A 3A", "OK",
    ]
    expect send("ann", "PASSING floor3") == ["ERR not_closed"]
    expect send("ann", "CANCEL 1")
      == ["ENDED 1 branch", "REOPEN 1 3 floor3", "HALT 1 2 main", "FORECAST", "OK"]
    expect send("ann", "FREED floor3") == ["ERR busy"]
    expect send("ann", "ANSWER 3 closed") == ["ANSWERED 1 3", "REOPEN 1 4 floor3", "OK"]

    // It's jammed as well as stuck, and dries nothing out.
    expect send("ann", "ANSWER 4 jammed") == ["ANSWERED 1 4", "JAMMED floor3", "OK"]
  })
}

test "a leak can be reported while its valve is on offer, and no repair is isolated behind it" {
  with_tower(tower_a, () => {
    isolate("ann", "branch")
    _ = send("ann", "END 1")
    skip_news("bo")
    expect send("bo", "PASSING floor3") == ["STUCK floor3", "DRY", "OK"]
    expect sign_in("ann/2").has("REOPEN 1 2 floor3")
    expect send("bo", "PASSING floor3") == ["ERR not_closed"]

    skip_news("cy")
    expect send("cy", "REPAIR branch") == [
      "CLOSING 2 branch", "PLAN 2 main", "AFFECTS 2 4A 3A", "CLOSE 2 3 main", "FORECAST 4A 3A",
      "OK 2",
    ]
    expect send("cy", "PASSING main") == ["ERR not_closed"]
    skip_news("ann/2")
    expect send("ann/2", "ANSWER 2 closed") == ["ANSWERED 1 2", "REOPEN 1 4 floor3", "OK"]
    expect receive("cy") == []
  })
}

test "a repair that waits at a halted offer goes round the valve once its leak is reported" {
  with_tower(tower_a, () => {
    isolate("ann", "branch")
    _ = send("ann", "END 1")
    skip_news("cy")
    expect send("cy", "REPAIR branch").has("WAITING 2 floor3 ann")
    expect receive("ann") == ["HALT 1 2 floor3", "FORECAST 3A"]

    skip_news("bo")
    expect send("bo", "PASSING floor3").last() == "OK"
    expect receive("cy") == [
      "CLEARED 2 floor3", "PLAN 2 main", "AFFECTS 2 4A 3A", "CLOSE 2 3 main", "STUCK floor3", "DRY",
      "FORECAST 4A 3A",
    ]
    expect receive("ann") == ["REOPEN 1 2 floor3", "STUCK floor3", "DRY", "FORECAST 4A 3A"]
  })
}

test "when a leak is reported just as its halted offer is answered, nobody is left behind it" {
  with_tower(tower_a, () => {
    isolate("ann", "branch")
    _ = send("ann", "END 1")
    _ = send("cy", "REPAIR branch")
    (_, to_bo) = simulate(only: [], () => {
      tasks.all(() => send("ann", "ANSWER 2 closed"), () => send("bo", "PASSING floor3"))
    })

    shown = sign_in("cy/2")
    expect to_bo.has("OK") and shown.has("CLOSING 2 branch") and shown.has("PLAN 2 main")
  })
}

// ## Freeing one

test "a passing valve that's freed isolates nothing until it's confirmed closed again" {
  with_tower(tower_a, () => {
    isolate("ann", "riser")
    expect send("ann", "PASSING main")
      == ["BLOCKED 1 riser", "ALARM 1 riser", "STUCK main", "DRY", "FORECAST", "OK"]
    skip_news("bo")
    expect send("bo", "FREED main") == ["STUCK", "FORECAST 4A 3A", "OK"]
    expect receive("ann") == [
      "CLOSING 1 riser", "PLAN 1 main", "AFFECTS 1 4A 3A", "CLOSE 1 2 main", "STUCK",
      "FORECAST 4A 3A",
    ]
    expect sign_in("ann/2").has("ALARM 1 riser")
    expect send("ann/2", "ANSWER 2 passing")
      == ["ANSWERED 1 2", "BLOCKED 1 riser", "STUCK main", "FORECAST", "OK"]

    _ = send("bo", "FREED main")
    skip_news("ann/2")
    expect send("ann/2", "ANSWER 3 closed")
      == ["ANSWERED 1 3", "ISOLATED 1 riser", "DRY 4A 3A", "OK"]
  })
}

test "a passing valve that's freed gets a halted order, if no plan has it" {
  with_tower(tower_a, () => {
    isolate("ann", "branch")
    _ = send("ann", "PASSING floor3")
    expect send("ann", "FREED floor3") == ["HALT 1 3 floor3", "STUCK", "OK"]
    expect send("ann", "ANSWER 3 closed") == ["ANSWERED 1 3", "DRY 3A", "OK"]
  })
}

// ## The plans that repairs lose to one

test "a repair that's blocked by a passing valve still relies on the plan that it lost" {
  with_tower(tower_c, () => {
    isolate("ann", "b")
    isolate("bo", "c")
    skip_news("ann")
    expect send("bo", "PASSING cw")
      == ["BLOCKED 2 c", "ALARM 2 c", "STUCK cw", "DRY 1B", "FORECAST 1B", "OK"]
    expect receive("ann") == ["STUCK cw", "DRY 1B", "FORECAST 1B"]
    expect send("ann", "END 1") == ["ENDED 1 b", "REOPEN 1 4 ab", "FORECAST", "OK"]
    expect send("ann", "ANSWER 4 open") == ["FINISHED 1", "ANSWERED 1 4", "DRY", "OK"]
    skip_news("bo")
    expect send("bo", "END 2") == ["ENDED 2 c", "REOPEN 2 5 bc", "REOPEN 2 6 cw", "OK"]
  })
}

test "repairs whose wider plan is closed already stay isolated, and still rely on the old one" {
  with_tower(tower_c, () => {
    isolate("ann", "b")
    isolate("bo", "a")
    expect receive("ann").last() == "DRY 1A 1B"
    expect send("bo", "PASSING ab") == ["PLAN 2 ea bc", "AFFECTS 2 1A 1B", "STUCK ab", "OK"]
    expect receive("ann") == ["PLAN 1 ea bc", "AFFECTS 1 1A 1B", "STUCK ab"]
    expect send("ann", "END 1") == ["FINISHED 1", "OK"]
    expect send("bo", "END 2")
      == ["ENDED 2 a", "REOPEN 2 4 ab", "REOPEN 2 5 bc", "REOPEN 2 6 ea", "FORECAST", "OK"]
  })
}

test "when a valve is reported as passing just as another repair ends, it isn't reopened" {
  with_tower(tower_a, () => {
    for who in ["ann", "bo"] { isolate(who, "branch") }
    (to_ann, to_bo, to_cy) = simulate(only: [], () => {
      tasks.all(
        () => send("ann", "END 1"),
        () => send("bo", "PASSING floor3"),
        () => send("cy", "PASSING floor3"),
      )
    })

    replies = (to_bo + to_cy).filter(line => line.cut(' ').0 is "OK" | "ERR")
    expect replies.sorted() == ["ERR not_closed", "OK"]
    expect not (to_ann + to_bo).any(line => line.starts_with("REOPEN"))
    expect sign_in("bo/2").has("ALARM 2 branch")
  })
}

// Ann was isolated, and has lost a second plan. That had `cw`, which bo had been told to reopen.
fn with_offer_in_a_lost_plan(scenario: fn()) {
  with_tower(tower_c, () => {
    isolate("ann", "b")
    isolate("bo", "c")
    expect send("bo", "END 2").has("REOPEN 2 4 cw")
    skip_news("ann")
    expect send("ann", "PASSING bc").has("PLAN 1 ab cw")
    expect send("ann", "PASSING ab").has("PLAN 1 ea cw")
    expect send("ann", "ANSWER 5 passing").has("BLOCKED 1 b")
    scenario()
  })
}

test "an offer to reopen stays halted while it's for a valve of a lost plan" {
  with_offer_in_a_lost_plan(() => {
    expect receive("bo").filter(line => line.ends_with(" 4 cw")) == ["HALT 2 4 cw"]
    _ = send("ann", "END 1")
    expect receive("bo") == ["REOPEN 2 4 cw"]
  })
}

test "a retry's order is halted while a repair that lost its plan relies on the valve" {
  with_offer_in_a_lost_plan(() => {
    skip_news("bo")
    expect send("bo", "ANSWER 4 jammed").has("JAMMED cw")
    skip_news("cy")
    expect send("cy", "RETRY cw") == ["ENDED 3 c", "HALT 3 6 cw", "JAMMED", "OK 3"]
    _ = send("ann", "END 1")
    expect receive("cy") == ["REOPEN 3 6 cw"]
  })
}
