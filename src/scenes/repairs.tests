// Repairs, from the first order to the last valve that reopens.
import tasks
import server/scenarios { close, send_sigterm, start }
import ../main { receive, send, send_all, sign_in, skip_news, token_of, with_tower }
import ../samples { ring, tower_a }

with scenarios

// ## One repair

test "the server calls back for each valve, and then declares the pipe isolated" {
  with_tower(ring, () => {
    expect send("ann", "REPAIR b") == [
      "CLOSING 1 b", "PLAN 1 ab bc", "AFFECTS 1 1B", "CLOSE 1 1 ab", "CLOSE 1 2 bc", "FORECAST 1B",
      "OK 1",
    ]
    expect send("ann", "ANSWER 2 closed") == ["ANSWERED 1 2", "OK"]
    expect send("ann", "ANSWER 2 closed") == ["ERR no_order"]
    expect send("ann", "ANSWER 1 closed") == ["ANSWERED 1 1", "ISOLATED 1 b", "DRY 1B", "OK"]
  })
}

test "a cancellation halts its orders, and reopens what was closed anyway" {
  with_tower(ring, () => {
    _ = send("ann", "REPAIR b")
    expect send("ann", "CANCEL 1") == ["ENDED 1 b", "HALT 1 1 ab", "HALT 1 2 bc", "FORECAST", "OK"]
    expect send("ann", "CANCEL 1") == ["OK"]
    expect send("ann", "ANSWER 1 open") == ["ANSWERED 1 1", "OK"]
    expect send("ann", "ANSWER 2 closed") == ["ANSWERED 1 2", "REOPEN 1 3 bc", "OK"]
    expect send("ann", "ANSWER 3 open") == ["FINISHED 1", "ANSWERED 1 3", "OK"]
  })
}

test "a stuck valve widens the plan, until there's no way to isolate the pipe" {
  with_tower(ring, () => {
    _ = send("ann", "REPAIR b")
    expect send("ann", "ANSWER 1 stuck") == [
      "ANSWERED 1 1", "PLAN 1 w bc ad", "AFFECTS 1 1A 1B", "CLOSE 1 3 w", "CLOSE 1 4 ad",
      "STUCK ab", "FORECAST 1A 1B", "OK",
    ]
    expect send("ann", "ANSWER 3 stuck") == [
      "ANSWERED 1 3", "BLOCKED 1 b", "HALT 1 2 bc", "HALT 1 4 ad", "STUCK ab w", "FORECAST", "OK",
    ]
    expect send("ann", "FREED ab") == [
      "CLOSING 1 b", "PLAN 1 ab bc", "AFFECTS 1 1B", "CLOSE 1 2 bc", "CLOSE 1 5 ab", "STUCK w",
      "FORECAST 1B", "OK",
    ]
  })
}

// ## Repairs that share a valve

test "a plumber who waits for another's valve hears when it's closed" {
  with_tower(ring, () => {
    _ = send("ann", "REPAIR spur")
    expect send("bo", "REPAIR spur")
      == ["FORECAST 1S", "CLOSING 2 spur", "PLAN 2 ds", "AFFECTS 2 1S", "WAITING 2 ds ann", "OK 2"]
    _ = send("ann", "ANSWER 1 closed")
    expect receive("bo") == ["CLEARED 2 ds", "ISOLATED 2 spur", "DRY 1S"]
  })
}

test "a call also waits for a valve whose order is on another of its plumber's calls" {
  with_tower(ring, () => {
    _ = send("ann", "REPAIR b")
    expect send("ann", "REPAIR c") == [
      "CLOSING 2 c", "PLAN 2 e bc cd", "AFFECTS 2 1C", "WAITING 2 bc ann", "CLOSE 2 3 e",
      "CLOSE 2 4 cd", "FORECAST 1B 1C", "OK 2",
    ]
    expect send("ann", "ANSWER 2 closed") == ["ANSWERED 1 2", "CLEARED 2 bc", "OK"]
  })
}

test "when three plumbers need one valve at once, just one is sent to it" {
  with_tower(ring, () => {
    heard =
      simulate(only: [], () => tasks.map(["ann", "bo", "cy"], who => send(who, "REPAIR spur")))
    verbs = heard.flat_map(lines => lines.map(line => "{line.cut(' ').0}"))
    expect verbs.count(verb => verb == "CLOSE") == 1 and verbs.count(verb => verb == "WAITING") == 2
  })
}

test "a plumber can't answer another's order, or change their call" {
  with_tower(ring, () => {
    _ = send("ann", "REPAIR spur")
    _ = send("bo", "REPAIR spur")
    for request in ["ANSWER 1 closed", "ANSWER 1 stuck", "AVOID 1 ds", "END 1", "CANCEL 1"] {
      expect send("bo", request) == ["ERR not_yours"]
    }

    expect sign_in("ann/2") == [
      "DRAWING 1", "CLOSING 1 spur", "PLAN 1 ds", "AFFECTS 1 1S", "CLOSE 1 1 ds", "STUCK", "JAMMED",
      "DRY", "FORECAST 1S", "OK",
    ]
  })
}

test "an offer to reopen is withdrawn when a new repair needs the valve" {
  with_tower(ring, () => {
    send_all("ann", ["REPAIR spur", "ANSWER 1 closed"])
    expect send("ann", "END 1") == ["ENDED 1 spur", "REOPEN 1 2 ds", "FORECAST", "OK"]

    skip_news("bo")
    expect send("bo", "REPAIR spur")
      == ["CLOSING 2 spur", "PLAN 2 ds", "AFFECTS 2 1S", "WAITING 2 ds ann", "FORECAST 1S", "OK 2"]
    expect receive("ann") == ["HALT 1 2 ds", "FORECAST 1S"]
    _ = send("ann", "ANSWER 2 closed")
    expect receive("bo") == ["CLEARED 2 ds", "ISOLATED 2 spur"]
  })
}

test "when one repair ends just as another begins, the valve is either handed over or halted" {
  with_tower(ring, () => {
    send_all("ann", ["REPAIR spur", "ANSWER 1 closed"])
    (to_ann, to_bo) = simulate(only: [], () => {
      tasks.all(() => send("ann", "END 1"), () => send("bo", "REPAIR spur"))
    })

    if to_bo.has("ISOLATED 2 spur") {
      expect to_ann == ["FINISHED 1", "OK"]
    } else {
      expect to_bo.has("WAITING 2 ds ann")
      expect (to_ann + receive("ann")).last_where(line => line.ends_with(" ds")) == "HALT 1 2 ds"
    }
  })
}

// ## Apartments

test "apartments are forecast to lose water at once, and are dry only while their valves are shut" {
  with_tower(ring, () => {
    expect send("ann", "REPAIR d") == [
      "CLOSING 1 d", "PLAN 1 cd ad", "AFFECTS 1 1D 1S", "CLOSE 1 1 cd", "CLOSE 1 2 ad",
      "FORECAST 1D 1S", "OK 1",
    ]
    expect send("ann", "ANSWER 1 closed") == ["ANSWERED 1 1", "OK"]
    expect send("ann", "ANSWER 2 closed") == ["ANSWERED 1 2", "ISOLATED 1 d", "DRY 1D 1S", "OK"]
    expect send("ann", "END 1") == ["ENDED 1 d", "REOPEN 1 3 cd", "REOPEN 1 4 ad", "FORECAST", "OK"]
    expect send("ann", "ANSWER 3 open") == ["ANSWERED 1 3", "DRY", "OK"]
    expect sign_in("ann/2")
      == ["DRAWING 1", "ENDED 1 d", "REOPEN 1 4 ad", "STUCK", "JAMMED", "DRY", "FORECAST", "OK"]
  })
}

test "two repairs together dry out apartments that neither would alone, and everyone is told" {
  with_tower(ring, () => {
    expect send("ann", "REPAIR a") == [
      "CLOSING 1 a", "PLAN 1 w ab ad", "AFFECTS 1 1A", "CLOSE 1 1 w", "CLOSE 1 2 ab",
      "CLOSE 1 3 ad", "FORECAST 1A", "OK 1",
    ]
    expect send("ann", "REPAIR c") == [
      "CLOSING 2 c",
      "PLAN 2 e bc cd",
      "AFFECTS 2 1C",
      "CLOSE 2 4 e",
      "CLOSE 2 5 bc",
      "CLOSE 2 6 cd",
      "FORECAST 1A 1B 1C 1D 1S",
      "OK 2",
    ]
    for order in [2, 5] { _ = send("ann", "ANSWER {order} closed") }
    expect send("bo", "PING") == ["FORECAST 1A", "FORECAST 1A 1B 1C 1D 1S", "DRY 1B", "OK"]
  })
}

// ## A plumber who doesn't answer

test "a plumber can go round a valve whose order nobody answers" {
  with_tower(ring, () => {
    _ = send("ann", "REPAIR spur")
    close("ann")
    _ = send("bo", "REPAIR spur")
    expect send("bo", "AVOID 2 ds") == [
      "CLEARED 2 ds", "PLAN 2 cd ad", "AFFECTS 2 1D 1S", "CLOSE 2 2 cd", "CLOSE 2 3 ad",
      "FORECAST 1D 1S", "OK",
    ]
    _ = send("bo", "ANSWER 2 closed")
    expect send("bo", "ANSWER 3 closed").has("ISOLATED 2 spur")
  })
}

test "a plumber who has left TOKENS keeps their order, which holds others up until they're back" {
  with_tower(tower_a, () => {
    _ = send("ann", "REPAIR riser")
    send_sigterm()
    start(["TOKENS=bo:{token_of("bo")}"])
    _ = sign_in("bo/2")
    expect send("bo/2", "REPAIR riser").has("WAITING 2 main ann")
    expect send("bo/2", "AVOID 2 main") == ["ERR no_way_round"]
    expect send("bo/2", "END 1") == ["ERR not_yours"]

    send_sigterm()
    start(["TOKENS=ann:{token_of("ann")},bo:{token_of("bo")}"])
    _ = sign_in("bo/3")
    expect sign_in("ann/2").has("CLOSE 1 1 main")
    _ = send("ann/2", "ANSWER 1 closed")
    expect receive("bo/3") == ["CLEARED 2 main", "ISOLATED 2 riser", "DRY 4A 3A"]
  })
}
