import ./drawing
import ./samples { ring }

const tower = drawing.parse(ring)

fn Works.repair(edit self, plumber: Str, pipe: Str) -> CallId { @open_call(tower, plumber, pipe) }

fn Works.order_for(self, name: Str) -> OrderId { @valves[name].order() else panic("no order") }

// Answers each valve's order, as the plumber who has it.
fn Works.leave(edit self, names: Str, position: Position) {
  for name in names.words() {
    plumber = copy @calls[@valves[name].call].plumber
    @answer(tower, plumber, @order_for(name), position)
  }
}

fn Works.isolates(self, id: CallId) -> Bool { @is_isolated(@calls[id]) }

test "a pipe is isolated once its last valve is confirmed" {
  var works = Works {}
  call = works.repair("ann", "b")
  works.leave("ab", :closed)
  expect not works.isolates(call)
  works.leave("bc", :closed)
  expect works.isolates(call)
}

test "a valve that's left open is ordered again, and the old order is void" {
  var works = Works {}
  _ = works.repair("ann", "spur")
  first = works.order_for("ds")
  works.leave("ds", :open)
  expect works.order_for("ds") != first
  expect works.answer(tower, "ann", first, :closed) fails :no_order
}

test "a valve that two repairs need is closed by one plumber, for both" {
  var works = Works {}
  _ = works.repair("ann", "b")
  second = works.repair("bo", "c")
  expect works.answer(tower, "bo", works.order_for("bc"), :closed) fails :not_yours
  works.leave("e cd", :closed)
  expect not works.isolates(second)
  works.leave("bc", :closed)
  expect works.isolates(second)
}

test "a tank can't be isolated" {
  var works = Works {}
  call = works.repair("ann", "west")
  expect works.calls[call].stage is :blocked and not works.isolates(call)
}

test "a call needs a real pipe, and one that the plumber isn't repairing already" {
  var works = Works {}
  expect works.repair("ann", "z") fails :no_pipe
  _ = works.repair("ann", "b")
  expect works.repair("ann", "b") fails :duplicate
  _ = works.repair("bo", "b")
}

test "one plumber's quota doesn't stop another" {
  var lines: List<Text> = ["TANK t"], works = Works {}
  for i in 0..=32 { lines.append(["PIPE p{i}", "VALVE v{i} t p{i}"]) }
  pipework = drawing.parse(lines)

  for i in 0..32 { _ = works.open_call(pipework, "ann", "p{i}") }
  expect works.open_call(pipework, "ann", "p32") fails :too_many
  _ = works.open_call(pipework, "bo", "p32")
}

fn Works.offered(self) -> Text {
  @valves.keys().filter(name => @valves[name].step is :opening(_)).join(" ")
}

test "a shared valve is reopened by the last repair to end" {
  var works = Works {}
  first = works.repair("ann", "b")
  second = works.repair("bo", "c")
  works.leave("ab bc e cd", :closed)

  works.end_call(tower, "ann", first)
  expect works.offered() == "ab" and works.isolates(second)
  works.leave("ab", :open)
  expect not works.calls.has(first)

  works.end_call(tower, "bo", second)
  expect works.offered() == "bc e cd"
  works.leave("bc e cd", :open)
  expect works.calls.is_empty() and works.valves.is_empty()
}

test "a closure that's confirmed after a cancellation serves the repair that waits for it" {
  var works = Works {}
  first = works.repair("ann", "spur")
  second = works.repair("bo", "spur")
  works.end_call(tower, "ann", first)
  works.leave("ds", :closed)
  expect works.offered() == "" and works.isolates(second) and not works.calls.has(first)
}

test "a valve that has been offered doesn't count as closed until its plumber answers" {
  position = each(Position.open, Position.closed)
  var works = Works {}
  first = works.repair("ann", "spur")
  works.leave("ds", :closed)
  works.end_call(tower, "ann", first)

  second = works.repair("ann", "spur")
  expect not works.isolates(second)
  works.leave("ds", position)
  expect works.isolates(second) == (position is :closed)
  expect works.valves["ds"].call == second
}

test "only its plumber can end a call" {
  var works = Works {}
  call = works.repair("ann", "b")
  expect works.end_call(tower, "bo", call) fails :not_yours
  expect works.end_call(tower, "ann", call + 1) fails :no_call
}

fn Works.plan_of(self, id: CallId) -> Text {
  if @calls[id].stage is :planned(valves) { valves.keys().join(" ") } else { "none" }
}

test "a stuck valve widens every plan that has it, and later ones too" {
  var works = Works {}
  first = works.repair("ann", "b")
  second = works.repair("bo", "c")
  works.leave("bc", :stuck)
  third = works.repair("cy", "b")
  for call in [first, second, third] { expect works.plan_of(call) == "e ab cd" }
}

test "a valve that a wider plan no longer needs stays closed until the repair ends" {
  var works = Works {}
  call = works.repair("ann", "a")
  works.leave("w ab", :closed)
  works.leave("ad", :stuck)
  works.leave("cd", :stuck)
  expect works.plan_of(call) == "w e" and works.offered() == ""

  works.leave("e", :closed)
  expect works.isolates(call)
  works.end_call(tower, "ann", call)
  expect works.offered() == "w ab e"
}

test "freeing a valve unblocks a repair, and doesn't disturb one that went round it" {
  var works = Works {}
  widened = works.repair("ann", "spur")
  works.leave("ds", :stuck)
  blocked = works.repair("bo", "c")
  works.leave("e", :stuck)
  expect works.calls[blocked].stage is :blocked

  for name in ["e", "ds"] { works.free(tower, name) }
  expect works.plan_of(blocked) == "e bc cd" and works.plan_of(widened) == "cd ad"
  expect works.free(tower, "ds") fails :not_stuck
}

test "a valve that won't reopen isn't recorded as letting water through" {
  var works = Works {}
  call = works.repair("ann", "spur")
  works.leave("ds", :closed)
  works.end_call(tower, "ann", call)
  expect works.leave("ds", :stuck) fails :was_closed
}

test "a valve can be avoided only by a call that waits for it, and has another way" {
  var works = Works {}
  call = works.repair("ann", "a")
  works.leave("ab", :closed)
  expect works.avoid(tower, "bo", call, "ad") fails :not_yours
  expect works.avoid(tower, "ann", call, "ab") fails :not_pending
  expect works.avoid(tower, "ann", call, "e") fails :not_pending
  expect works.avoid(tower, "ann", call, "w") fails :no_way_round

  works.avoid(tower, "ann", call, "ad")
  expect works.plan_of(call) == "w ab cd" and works.stuck.is_empty()
}

test "an avoided valve is used after all, if the way round it sticks" {
  var works = Works {}
  call = works.repair("ann", "b")
  works.avoid(tower, "ann", call, "ab")
  works.leave("w", :stuck)
  expect works.plan_of(call) == "ab bc"
}

// "e ab cd" would bring back only one, but cuts off more.
test "a plan that falls back on avoided valves takes the nearest" {
  var works = Works {}
  call = works.repair("ann", "b")
  for name in ["ab", "bc"] { works.avoid(tower, "ann", call, name) }
  works.leave("w", :stuck)
  expect works.plan_of(call) == "ab bc"
}

test "a second valve to avoid doesn't bring back the first" {
  var works = Works {}
  call = works.repair("ann", "b")
  for name in ["ab", "bc"] { works.avoid(tower, "ann", call, name) }
  expect works.plan_of(call) == "w e"
  expect works.avoid(tower, "ann", call, "w") fails :no_way_round
}

test "a plan that has fallen back on an avoided valve can still go round another" {
  is_freed = each(false, true)
  var works = Works {}
  call = works.repair("ann", "b")
  works.avoid(tower, "ann", call, "ab")
  works.leave("w", :stuck)
  if is_freed { works.free(tower, "w") }

  works.avoid(tower, "ann", call, "bc")
  expect works.plan_of(call) == if is_freed { "w e" } else { "e ab cd" }
}

// ## Valves that let water by

test "only a valve that counts as closed can be reported as passing, and it keeps its order" {
  var works = Works {}
  call = works.repair("ann", "b")
  for name in ["ab", "w", "nope"] { expect works.report_passing(tower, name) fails :not_closed }

  works.leave("ab bc", :closed)
  works.report_passing(tower, "ab")
  expect works.report_passing(tower, "ab") fails :not_closed

  works.end_call(tower, "ann", call)
  order = works.order_for("bc")
  works.report_passing(tower, "bc")
  expect works.stuck.has("bc") and works.order_for("bc") == order
}

test "a passing valve widens every plan that has it, and no longer dries anything out" {
  var works = Works {}
  calls = ["ann", "bo"].map(plumber => works.repair(plumber, "spur"))
  works.leave("ds", :closed)
  works.report_passing(tower, "ds")
  for call in calls {
    expect works.plan_of(call) == "cd ad" and not works.isolates(call)
  }

  expect works.shut_now().is_empty()
    and works.shut_soon(works.barriers(tower)).keys() == ["cd", "ad"]
}

test "a passing valve is offered for reopening until it's open, and stays stuck" {
  var works = Works {}
  call = works.repair("ann", "spur")
  works.leave("ds", :closed)
  works.end_call(tower, "ann", call)
  works.leave("ds", :passing)

  works.leave("ds", each(Position.closed, Position.passing))
  expect works.offered() == "ds" and works.shut_now().is_empty()
  expect works.leave("ds", :stuck) fails :was_closed
  expect works.free(tower, "ds") fails :busy

  works.leave("ds", :open)
  expect works.calls.is_empty() and works.stuck.has("ds")
}

test "a passing valve that's freed counts as open until its call has looked at it" {
  var works = Works {}
  first = works.repair("ann", "spur")
  works.leave("ds", :passing)
  works.free(tower, "ds")
  second = works.repair("bo", "spur")
  expect works.valves["ds"].call == first and works.shut_now().is_empty()
  expect not works.isolates(second)

  works.leave("ds", :closed)
  expect works.isolates(second)
}

test "a repair relies on each plan that it has lost, until it ends" {
  var works = Works {}
  first = works.repair("ann", "b")
  second = works.repair("bo", "b")
  works.leave("ab bc", :closed)
  works.report_passing(tower, "bc")
  works.leave("e cd", :closed)
  works.report_passing(tower, "e")

  works.end_call(tower, "ann", first)
  expect works.calls[second].stage is :blocked and works.offered() == ""
  works.end_call(tower, "bo", second)
  expect works.offered() == "ab bc e cd"
}

test "a repair that was never isolated doesn't rely on a plan that it has lost" {
  var works = Works {}
  first = works.repair("ann", "spur")
  _ = works.repair("bo", "spur")
  works.leave("ds", :passing)
  works.end_call(tower, "ann", first)
  expect works.offered() == "ds"
}

test "a repair that was isolated also relies on a plan that it loses before it's isolated again" {
  var works = Works {}
  first = works.repair("ann", "d")
  _ = works.repair("bo", "spur")
  works.leave("ds cd", :closed)
  works.report_passing(tower, "ds")
  works.leave("ad", :passing)
  works.end_call(tower, "ann", first)
  expect works.offered() == ""
}

test "a passing valve goes to the oldest repair that relies on it" {
  var works = Works {}
  calls = ["ann", "bo", "cy"].map(plumber => works.repair(plumber, "spur"))
  works.leave("ds", :closed)
  works.report_passing(tower, "ds")
  works.end_call(tower, "ann", calls[0])
  expect works.valves["ds"].call == calls[1]
}

// ## Valves that won't reopen

test "a halted offer can be answered jammed, and the repair that waits is then sent to the valve" {
  var works = Works {}
  first = works.repair("ann", "spur")
  works.leave("ds", :closed)
  works.end_call(tower, "ann", first)
  second = works.repair("bo", "spur")
  works.leave("ds", :jammed)
  expect not works.calls.has(first) and not works.isolates(second)
  expect works.valves["ds"].call == second and works.shut_now().has("ds")

  position = each(Position.open, Position.closed, Position.stuck, Position.passing)
  works.leave("ds", position)
  expect works.jammed.is_empty() and works.shut_now().has("ds") == (position is :closed)
}

test "a valve that's passing and jammed counts as closed once it's freed, but isolates nothing" {
  var works = Works {}
  first = works.repair("ann", "spur")
  works.leave("ds", :closed)
  works.end_call(tower, "ann", first)
  for position in [Position.passing, Position.jammed] { works.leave("ds", position) }
  expect works.shut_now().is_empty() and works.shut_soon(works.barriers(tower)).is_empty()

  works.free(tower, "ds")
  expect works.shut_now().has("ds") and works.shut_soon(works.barriers(tower)).has("ds")
  second = works.repair("bo", "spur")
  expect not works.isolates(second)
}

test "a retry is refused for a valve that isn't jammed, then one that's in hand, then by the quota" {
  var lines: List<Text> = ["TANK t"], works = Works {}
  for i in 0..=32 { lines.append(["PIPE p{i}", "VALVE v{i} t p{i}"]) }
  pipework = drawing.parse(lines)

  for i in [0, 32] {
    call = works.open_call(pipework, "bo", "p{i}")
    works.answer(pipework, "bo", works.order_for("v{i}"), :closed)
    works.end_call(pipework, "bo", call)
    works.answer(pipework, "bo", works.order_for("v{i}"), :jammed)
  }

  for i in 0..32 { _ = works.open_call(pipework, "ann", "p{i}") }
  for name in ["v1", "nope"] { expect works.retry(pipework, "ann", name) fails :not_jammed }
  expect works.retry(pipework, "ann", "v0") fails :busy
  expect works.retry(pipework, "ann", "v32") fails :too_many

  call = works.retry(pipework, "bo", "v32")
  expect pipework.pipes[works.calls[call].pipe].name == "t" and works.offered() == "v32"
}

// ## Narrowing a plan

// Opens a repair of b, whose plan goes round ab. That has since been mended.
fn Works.repair_round_ab(edit self, plumber: Str) -> CallId {
  call = @repair(plumber, "b")
  @leave("ab", :stuck)
  @free(tower, "ab")
  expect @plan_of(call) == "w bc ad"
  call
}

test "a valve that a narrowed call is done with passes to a repair that relies on it" {
  var works = Works {}
  first = works.repair_round_ab("ann")
  second = works.repair("bo", "a")
  works.leave("w ad ab", :closed)
  works.narrow(tower, "ann", first)
  expect works.offered() == "" and works.isolates(second) and works.valves["w"].call == second

  works.end_call(tower, "bo", second)
  expect works.offered() == "w ad" and works.valves["ab"].call == first
}

test "a narrowed call gives up the valves that a later plan doesn't need" {
  var works = Works {}
  call = works.repair_round_ab("ann")
  works.narrow(tower, "ann", call)
  works.leave("ab", :closed)
  works.leave("bc", :stuck)
  works.leave("cd", :stuck)
  expect works.plan_of(call) == "e ab ad" and works.offered() == ""

  works.leave("ad", :stuck)
  expect works.plan_of(call) == "w e" and works.offered() == "ab"
}

test "a plan that comes out the same still gives up its spare valve, and then nothing changes" {
  var works = Works {}
  call = works.repair("ann", "a")
  works.leave("ab", :closed)
  for name in ["ad", "cd"] { works.leave(name, :stuck) }

  works.narrow(tower, "ann", call)
  expect works.plan_of(call) == "w e" and works.offered() == "ab"

  before = copy works
  works.narrow(tower, "ann", call)
  expect works == before
}

test "narrowing moves a plan off an avoided valve, once there's a way round again" {
  var works = Works {}
  call = works.repair("ann", "b")
  works.avoid(tower, "ann", call, "ab")
  works.leave("w", :stuck)
  works.free(tower, "w")
  works.narrow(tower, "ann", call)
  expect works.plan_of(call) == "w bc ad"
}

test "a narrowed repair keeps every valve during its alarm, and then just its plan and a lost one" {
  var works = Works {}
  call = works.repair("ann", "spur")
  works.leave("ds", :closed)
  works.report_passing(tower, "ds")
  works.leave("cd", :stuck)
  works.leave("e", :closed)
  works.free(tower, "cd")
  works.narrow(tower, "ann", call)
  expect works.plan_of(call) == "cd ad" and works.offered() == ""

  works.leave("cd ad", :closed)
  expect works.isolates(call) and works.offered() == "e"
}

test "a repair that's narrowed again before its new plan is closed stays behind the first" {
  var works = Works {}
  call = works.repair("ann", "b")
  works.leave("ab bc", :stuck)
  works.leave("w e", :closed)
  for name in ["ab", "bc"] {
    works.free(tower, name)
    works.narrow(tower, "ann", call)
    expect works.isolates(call) and works.offered() == ""
  }

  works.leave("ab", :closed)
  expect works.plan_of(call) == "ab bc" and works.offered() == ""
  works.leave("bc", :closed)
  expect works.isolates(call) and works.offered() == "w e"
}

test "an isolated repair whose new plan is closed already gives up its old valves at once" {
  var works = Works {}
  call = works.repair_round_ab("ann")
  _ = works.repair("bo", "b")
  works.leave("w ad ab bc", :closed)
  works.narrow(tower, "ann", call)
  expect works.isolates(call) and works.offered() == "w ad"
}

test "a repair that's leaving a plan loses all of it to a passing valve" {
  var works = Works {}
  call = works.repair_round_ab("ann")
  works.leave("w bc ad", :closed)
  works.narrow(tower, "ann", call)
  works.report_passing(tower, "w")
  expect works.has_alarm(works.calls[call])

  works.leave("ab", :closed)
  expect works.isolates(call) and works.offered() == ""
}
