// Data that earlier versions of the server saved, oldest first. Each set is named for what its
// version lacked.
import server/scenarios
import ../main { load, replace_drawing, send, send_all, sign_in, with_server_on }
import ../samples { ring, tower_a }

with scenarios

// The server saved this before it numbered its drawings. It has tower A, and ann's branch isolated.
pub const before_drawing_numbers = embed "../../test/old_data/before_drawing_numbers/"

test "a drawing that was saved without a number is number 1" {
  with_server_on(before_drawing_numbers, () => {
    expect sign_in("ann") == [
      "DRAWING 1", "ISOLATED 1 branch", "PLAN 1 floor3", "AFFECTS 1 3A", "STUCK", "JAMMED",
      "DRY 3A", "FORECAST 3A", "OK",
    ]
    expect load("ann", tower_a) == ["OK"]

    send_all("ann", ["END 1", "ANSWER 2 open"])
    expect replace_drawing("ann", 1, ring) == ["DRAWING 2", "OK"]
  })
}

// The server saved this before valves could pass or jam. It has tower A, and ann's branch isolated.
const before_passing_valves = embed "../../test/old_data/before_passing_valves/"

test "a repair that was isolated before valves could pass can lose its isolation" {
  with_server_on(before_passing_valves, () => {
    expect sign_in("ann") == [
      "DRAWING 1", "ISOLATED 1 branch", "PLAN 1 floor3", "AFFECTS 1 3A", "STUCK", "JAMMED",
      "DRY 3A", "FORECAST 3A", "OK",
    ]
    expect send("ann", "PASSING floor3") == [
      "CLOSING 1 branch", "ALARM 1 branch", "PLAN 1 main", "AFFECTS 1 4A 3A", "CLOSE 1 2 main",
      "STUCK floor3", "DRY", "FORECAST 4A 3A", "OK",
    ]
  })
}

// The server saved this before plans could be narrowed. It has tower A, and ann's branch isolated
// behind main. floor3 was stuck, and has been freed.
const before_narrowing = embed "../../test/old_data/before_narrowing/"

test "a plan that was widened before there was NARROW can be narrowed" {
  with_server_on(before_narrowing, () => {
    expect sign_in("ann") == [
      "DRAWING 1", "ISOLATED 1 branch", "PLAN 1 main", "AFFECTS 1 4A 3A", "STUCK", "JAMMED",
      "DRY 4A 3A", "FORECAST 4A 3A", "OK",
    ]
    expect send("ann", "NARROW 1")
      == ["PLAN 1 floor3", "AFFECTS 1 3A", "CLOSE 1 3 floor3", "FORECAST 3A", "OK"]
    expect send("ann", "ANSWER 3 closed") == ["ANSWERED 1 3", "REOPEN 1 4 main", "OK"]
  })
}

// The server saved this when an alarm relied only on its plans. It has tower D, where ann has an
// alarm, and bo has been told to reopen main.
const before_barriers = embed "../../test/old_data/before_barriers/"

test "an offer that was made before alarms had barriers is halted if it would flood an alarm's pipe" {
  with_server_on(before_barriers, () => {
    expect sign_in("bo") == [
      "DRAWING 1", "ENDED 2 top", "HALT 2 4 main", "STUCK floor3", "JAMMED", "DRY 5A 4A 3A",
      "FORECAST 5A 4A 3A", "OK",
    ]
    expect send("bo", "ANSWER 4 closed") == ["FINISHED 2", "ANSWERED 2 4", "OK"]
  })
}
