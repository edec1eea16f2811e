// Loading the drawing, and replacing it.
import tasks
import server/scenarios { close, power_loss, start, stored_rows, wait, write_bytes }
import ../main {
  crash_and_restart, last_words, load, receive, replace_drawing, send, send_all,
  send_despite_faults, sign_in, skip_news, with_server, with_tower,
}
import ../samples { ring, tower_a, tower_b }

with scenarios

// ## Loading

test "a good drawing is saved, and a bad one is refused with its line" {
  with_server(() => {
    _ = sign_in("ann")
    expect load("ann", ["TANK t", "VALVE v t p", "PIPE p"]) == ["ERR drawing 2 unknown_pipe"]
    expect stored_rows("drawings").size == 0
    expect load("ann", ring) == ["DRAWING 1", "OK"]
    expect stored_rows("drawings").size == 1
  })
}

test "every app is told the drawing's number, once there is a drawing" {
  drawing = each(tower_a, [])
  with_server(() => {
    for who in ["ann", "bo"] {
      expect sign_in(who) == ["STUCK", "JAMMED", "DRY", "FORECAST", "OK"]
    }

    expect load("ann", drawing) == ["DRAWING 1", "OK"]
    expect receive("bo") == ["DRAWING 1"]
    expect load("bo", drawing) == ["OK"]
    expect receive("ann") == []
    expect sign_in("cy") == ["DRAWING 1", "STUCK", "JAMMED", "DRY", "FORECAST", "OK"]
  })
}

test "a drawing is the same if its pipes, its links and its apartments are each in the same order" {
  with_tower(tower_a, () => {
    interleaved = [1, 2, 6, 4, 3, 7, 5].map(line => copy tower_a[line - 1])
    expect send("bo", "LOAD 7\n{interleaved.join("\n")}") == ["OK"]

    var turned_round = copy tower_a
    turned_round[3] = "VALVE main riser roof"
    expect load("bo", turned_round) == ["ERR different"]

    var swapped = copy tower_a
    swapped.swap(5, 6)
    expect load("bo", swapped) == ["ERR different"]
  })
}

test "an app that loads its old drawing doesn't hide a bypass from a repair" {
  with_server(() => {
    for who in ["ann", "bo"] { _ = sign_in(who) }

    expect load("ann", tower_b) == ["DRAWING 1", "OK"]
    expect receive("bo") == ["DRAWING 1"]
    to_old_copy = load("bo", tower_a)
    expect send("ann", "REPAIR branch").has("PLAN 1 floor3 bypass")
    expect to_old_copy == ["ERR different"]
    expect load("bo", tower_b) == ["FORECAST 3A", "OK"]
  })
}

// ## Replacing

test "a drawing is replaced by naming its number, which is never used again" {
  with_tower(tower_a, () => {
    expect replace_drawing("ann", 1, tower_b) == ["DRAWING 2", "OK"]
    expect receive("bo") == ["DRAWING 2"]
    expect replace_drawing("ann", 1, tower_b) == ["OK"]
    expect replace_drawing("bo", 1, tower_a) == ["ERR outdated"]
    expect replace_drawing("bo", 2, tower_a) == ["DRAWING 3", "OK"]

    crash_and_restart()
    expect sign_in("ann/2") == ["DRAWING 3", "STUCK", "JAMMED", "DRY", "FORECAST", "OK"]

    // Tower A is back, but not its number.
    expect replace_drawing("ann/2", 1, tower_b) == ["ERR outdated"]
  })
}

test "a bad drawing is refused first, then an outdated number, and then a change under a repair" {
  with_server(() => {
    expect sign_in("ann") == ["STUCK", "JAMMED", "DRY", "FORECAST", "OK"]
    for number in [0, 1] {
      expect replace_drawing("ann", number, tower_a) == ["ERR outdated"]
      expect replace_drawing("ann", number, []) == ["ERR outdated"]
    }

    _ = load("ann", tower_a)
    _ = send("ann", "REPAIR branch")
    expect load("ann", tower_b) == ["ERR different"]
    expect replace_drawing("ann", 5, tower_b) == ["ERR outdated"]
    expect replace_drawing("ann", 1, tower_b) == ["ERR busy"]
    expect replace_drawing("ann", 5, ["VALVE v x y"]) == ["ERR drawing 1 unknown_pipe"]
    expect load("ann", ["VALVE v x y"]) == ["ERR drawing 1 unknown_pipe"]
    expect replace_drawing("ann", 5, tower_a) == ["OK"]
  })
}

test "the pipework can't change under a repair" {
  with_tower(ring, () => {
    _ = send("ann", "REPAIR b")
    skip_news("bo")
    expect replace_drawing("bo", 1, ring + ["JOINT west b"]) == ["ERR busy"]
    expect load("bo", ring) == ["OK"]
  })
}

test "a new drawing has to have every stuck valve, and they stay stuck" {
  with_tower(ring, () => {
    send_all("ann", [
      "REPAIR b", "ANSWER 1 stuck", "ANSWER 3 stuck", "CANCEL 1", "ANSWER 2 open", "ANSWER 4 open",
    ])

    drawing: List<Text> = ["TANK t", "PIPE p", "VALVE w t p"]
    expect replace_drawing("ann", 1, drawing) == ["ERR missing_valve"]
    expect replace_drawing("ann", 1, drawing + ["VALVE ab t p"]) == ["DRAWING 2", "OK"]
    expect sign_in("ann/2").has("STUCK ab w")
  })
}

test "an answer from before a new drawing can't confirm one of its valves" {
  is_restarted = each(false, true)
  with_tower(ring, () => {
    send_all("ann", ["REPAIR spur", "ANSWER 1 closed", "END 1", "ANSWER 2 open"])

    expect replace_drawing("ann", 1, ["TANK t", "PIPE p", "VALVE v t p"]) == ["DRAWING 2", "OK"]
    if is_restarted {
      power_loss()
      start([])
    }

    _ = sign_in("ann/2")
    expect send("ann/2", "REPAIR p")
      == ["CLOSING 2 p", "PLAN 2 v", "AFFECTS 2", "CLOSE 2 3 v", "OK 2"]
    expect send("ann/2", "ANSWER 1 closed") == ["ERR no_order"]
    expect send("ann/2", "END 1") == ["ERR no_call"]
  })
}

test "when two plumbers replace the same drawing at once, just one of them does" {
  with_tower(ring, () => {
    heard = simulate(only: [], () => {
      tasks.map(
        [("ann", tower_a), ("bo", tower_b)],
        ((who, drawing)) => replace_drawing(who, 1, drawing),
      )
    })

    expect heard.sorted() == [["DRAWING 2", "ERR outdated"], ["DRAWING 2", "OK"]]
    expect send("ann", "REPAIR branch").has("PLAN 1 floor3") == heard[0].has("OK")
  })
}

test "whatever fails, a drawing and its number are saved together" {
  with_tower(ring, () => {
    was_told = send_despite_faults("REPLACE 1 7\n{tower_a.join("\n")}").has("DRAWING 2")
    is_replaced = sign_in("ann/2").has("DRAWING 2")
    expect is_replaced or not was_told
    expect send("ann/2", "REPAIR branch").last() == if is_replaced { "OK 1" } else { "ERR no_pipe" }
  })
}

// ## Drawings that don't arrive whole

test "a drawing that's cut off isn't loaded" {
  is_first = each(true, false)
  with_server(() => {
    for who in ["ann", "bo"] { _ = sign_in(who) }
    if not is_first { _ = load("bo", ring) }
    skip_news("ann")

    request = if is_first { "LOAD 4" } else { "REPLACE 1 4" }
    expect send("ann", "{request}\nTANK t\nPIPE p\nVALVE v t p") == []
    close("ann")
    expect send("bo", "REPAIR p") == ["ERR no_pipe"]
  })
}

test "a drawing whose count is too low is saved without its last line" {
  with_server(() => {
    _ = sign_in("ann")
    expect last_words("ann", "LOAD 7\n{tower_b.join("\n")}") == "DRAWING 1\nOK\nERR syntax\n"
    expect sign_in("ann/2").has("DRAWING 1")
    expect send("ann/2", "REPAIR branch").has("PLAN 1 floor3")
  })
}

test "a drawing that stalls for a minute, or takes five, loses its connection" {
  (pause, lines_sent) = each((61s, 1), (45s, 7))
  with_server(() => {
    _ = sign_in("ann")
    expect send("ann", "LOAD 20") == []
    for i in 1..=lines_sent {
      wait(pause)
      reply = write_bytes("ann", "TANK t{i}\n", 1s)
      expect reply.bytes().is_empty() and reply.is_closed() == (i == lines_sent)
    }
  })
}

test "a replacement that's half sent when its plumber signs in again is dropped" {
  with_tower(tower_a, () => {
    expect send("ann", "REPLACE 1 8\n{tower_b[..4].join("\n")}") == []
    expect sign_in("ann/2") == ["DRAWING 1", "STUCK", "JAMMED", "DRY", "FORECAST", "OK"]
    expect last_words("ann", tower_b[4..].join("\n")) == "ERR replaced\n"
    expect send("ann/2", "REPAIR branch") == [
      "CLOSING 1 branch", "PLAN 1 floor3", "AFFECTS 1 3A", "CLOSE 1 1 floor3", "FORECAST 3A",
      "OK 1",
    ]
  })
}
