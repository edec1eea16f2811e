// Crashes, power cuts and bad disks during an ordinary repair. The other subjects have their own
// tests of those, whose titles begin "whatever fails".
import server/scenarios { power_loss, set_disk_fault, start }
import ../main { last_words, send, send_all, send_despite_faults, sign_in, skip_news, with_tower }
import ../samples { ring }

with scenarios

test "calls, orders and stuck valves survive a power cut" {
  with_tower(ring, () => {
    send_all("ann", ["REPAIR spur", "ANSWER 1 stuck", "ANSWER 2 closed"])

    power_loss()
    start([])
    expect sign_in("ann/2") == [
      "DRAWING 1", "CLOSING 1 spur", "PLAN 1 cd ad", "AFFECTS 1 1D 1S", "CLOSE 1 3 ad", "STUCK ds",
      "JAMMED", "DRY", "FORECAST 1D 1S", "OK",
    ]
    expect send("ann/2", "ANSWER 3 closed")
      == ["ANSWERED 1 3", "ISOLATED 1 spur", "DRY 1D 1S", "OK"]
    expect send("ann/2", "END 1")
      == ["ENDED 1 spur", "REOPEN 1 4 cd", "REOPEN 1 5 ad", "FORECAST", "OK"]
  })
}

test "an answer that can't be saved isolates nothing" {
  with_tower(ring, () => {
    for who in ["ann", "bo"] { _ = send(who, "REPAIR spur") }

    skip_news("ann")
    set_disk_fault(:full)
    expect last_words("ann", "ANSWER 1 closed") == "ERR down\n"
    expect send("bo", "PING") == ["OK"]

    set_disk_fault(:ok)
    expect sign_in("ann/2").has("CLOSE 1 1 ds")
    expect send("ann/2", "ANSWER 1 closed").has("ISOLATED 1 spur")
  })
}

test "a reply and its news don't wait for the requests behind them to be saved" {
  with_tower(ring, () => {
    _ = send("ann", "REPAIR spur")
    set_disk_fault(:slow(1500ms))
    expect send("ann", "ANSWER 1 closed\nREPAIR a\nREPAIR b")
      == ["ANSWERED 1 1", "ISOLATED 1 spur", "DRY 1S", "OK"]
    expect send("bo", "PING\nREPAIR c") == ["FORECAST 1S", "DRY 1S", "OK"]
  })
}

// What ann is shown at sign-in, once she has isolated the ring's spur.
const spur_isolated: List<Text> = [
  "DRAWING 1", "ISOLATED 1 spur", "PLAN 1 ds", "AFFECTS 1 1S", "STUCK", "JAMMED", "DRY 1S",
  "FORECAST 1S", "OK",
]

test "whatever fails, a valve that was offered for reopening never counts as closed again" {
  with_tower(ring, () => {
    send_all("ann", ["REPAIR spur", "ANSWER 1 closed"])
    was_offered = send_despite_faults("END 1").has("REOPEN 1 2 ds")

    shown = sign_in("ann/2")
    is_ended = shown == [
      "DRAWING 1", "ENDED 1 spur", "REOPEN 1 2 ds", "STUCK", "JAMMED", "DRY 1S", "FORECAST", "OK",
    ]
    expect is_ended or (not was_offered and shown == spur_isolated)

    _ = sign_in("bo/2")
    expect send("bo/2", "REPAIR spur").has("ISOLATED 2 spur") == not is_ended
  })
}

test "whatever fails, a closure that was confirmed is kept, and one that wasn't is still asked for" {
  with_tower(ring, () => {
    _ = send("ann", "REPAIR spur")
    heard = send_despite_faults("ANSWER 1 closed")
    was_told = heard.any(line => line != "ERR down")
    shown = sign_in("ann/2")
    expect shown == spur_isolated
      or (not was_told
        and shown == [
          "DRAWING 1", "CLOSING 1 spur", "PLAN 1 ds", "AFFECTS 1 1S", "CLOSE 1 1 ds", "STUCK",
          "JAMMED", "DRY", "FORECAST 1S", "OK",
        ])
  })
}

test "whatever fails, the number of an order that was sent is never given to another valve" {
  with_tower(ring, () => {
    was_sent = send_despite_faults("REPAIR spur").has("CLOSE 1 1 ds")
    is_saved = sign_in("ann/2").has("CLOSE 1 1 ds")
    expect is_saved or not was_sent

    _ = sign_in("bo/2")
    expect send("bo/2", "REPAIR b").has(if is_saved { "CLOSE 2 2 ab" } else { "CLOSE 1 1 ab" })
  })
}
