// README.md's steps for restoring a backup.
import server/scenarios { send_sigterm, start }
import ../main { load, replace_drawing, send, sign_in, with_server_on }
import ../samples { tower_b }
import ./jammed_valves { with_floor3_jammed }
import ./old_data { before_drawing_numbers }

with scenarios

test "a restored backup is believed, until README.md's steps have cleared it" {
  backup = before_drawing_numbers  // It has tower A, and ann's branch isolated.
  with_server_on(backup, () => {
    _ = sign_in("bo")
    expect send("bo", "REPAIR branch").has("ISOLATED 2 branch")

    for (who, call) in [("ann", 1), ("bo", 2)] {
      _ = sign_in("{who}/2")
      expect send("{who}/2", "END {call}").last() == "OK"
    }

    expect sign_in("bo/3").has("REOPEN 2 2 floor3")
    expect send("bo/3", "ANSWER 2 open") == ["FINISHED 2", "ANSWERED 2 2", "DRY", "OK"]
    expect load("bo/3", tower_b) == ["ERR different"]
    expect replace_drawing("bo/3", 1, tower_b) == ["DRAWING 2", "OK"]

    send_sigterm()
    start([])
    expect sign_in("ann/3") == ["DRAWING 2", "STUCK", "JAMMED", "DRY", "FORECAST", "OK"]
    expect send("ann/3", "REPAIR branch") == [
      "CLOSING 3 branch",
      "PLAN 3 floor3 bypass",
      "AFFECTS 3 3A",
      "CLOSE 3 3 floor3",
      "CLOSE 3 4 bypass",
      "FORECAST 3A",
      "OK 3",
    ]
  })
}

test "README.md's steps also clear a jammed valve, whether or not a call has charge of it" {
  is_in_charge = each(false, true)
  with_floor3_jammed(() => {
    if is_in_charge {
      _ = send("bo", "REPAIR branch")
      expect send("bo", "END 2").has("HALT 2 3 floor3")
    }

    (request, order) = if is_in_charge { ("ANSWER 3 closed", 4) } else { ("RETRY floor3", 3) }
    expect send("bo", request).has("REOPEN 2 {order} floor3")
    _ = send("bo", "ANSWER {order} open")
    expect sign_in("bo/2") == ["DRAWING 1", "STUCK", "JAMMED", "DRY", "FORECAST", "OK"]
  })
}
