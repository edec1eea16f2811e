// One method for each change that a plumber can ask for. Each either fails and changes nothing, or
// makes its change and then settles. The claims on `Works` itself hold of them too.
part of works

const max_calls_per_plumber = 32

pub fn Works.open_call(edit self, pipework: Pipework, plumber: Str, pipe_name: Str) -> CallId {
  claim keeps_plans_right(pipework, old self, self)
  claim succeeds == (old self).may_open(pipework, plumber, pipe_name)
  claim if fails { identical(self, old self) }
  claim if succeeds {
    result > old @last_call
      and @calls.get(result) is some(call)
      and call.plumber == plumber
      and call.stage is not :ended
      and pipework.pipes.get(call.pipe)?.name == pipe_name
  }

  pipe = pipework.find_pipe(pipe_name) else fail Rejection.no_pipe
  own = @calls_of(plumber)
  if own.any(call => call.pipe == pipe and call.stage is not :ended) { fail Rejection.duplicate }
  if own.size >= max_calls_per_plumber { fail Rejection.too_many }

  @last_call += 1
  @calls[@last_call] = Call { plumber, pipe, stage: plan(pipework, pipe, @stuck, Set()) }
  @settle(pipework)
  @last_call
}

// Records how a plumber left the valve that has this order.
pub fn Works.answer(
  edit self,
  pipework: Pipework,
  plumber: Str,
  order: OrderId,
  position: Position,
) {
  claim keeps_plans_right(pipework, old self, self)
  claim if fails { identical(self, old self) }

  // These say what an answer means. They need the order's number to stand for just one valve.
  claim if (old self).has_unique_orders() {
    succeeds == (old self).may_answer(plumber, order, position)
  }

  claim if (old self).has_unique_orders() and succeeds {
    records_answer(old self, self, order, position)
  }

  // The rest say what it leaves alone. `records_answer` isn't enough for that, since it's silent on
  // lost plans and on which other valves are stuck or jammed, and `State.run` can't assume that
  // the numbers are unique when it claims who may move a valve.
  claim if succeeds { moves_only_answered_valve(old self, self, order, position) }
  claim marks_only_answered_valve(old self, self, plumber, order, position)
  claim if succeeds and position is :passing {
    (old self).valve_with_order(order) is some(answered)
      and records_lost_plans(old self, self, answered)
  } else {
    loses_no_plan(old self, self)
  }

  name = @valve_with_order(order) else fail Rejection.no_order
  call = @valves[name].call
  @check_owner(plumber, call)

  match position {
    :closed => @valves[name] = Valve { call, step: :closed }
    :open => @valves.retain((other, _) => other != name)
    :stuck => {
      if @valves[name].step is :opening(_) { fail Rejection.was_closed }
      @valves.retain((other, _) => other != name)
      @mark_stuck(pipework, name)
    }
    :passing => {
      @mark_passing(pipework, name)
      @valves[name] = Valve { call, step: :closed }
    }
    :jammed => {
      if @valves[name].step is not :opening(_) { fail Rejection.not_reopening }
      @valves.retain((other, _) => other != name)
    }
  }

  if position is :jammed { @jammed.add(name) } else { @jammed.retain(other => other != name) }

  prove every other: Text {
    other == name or @valves.get(other) == (old @valves).get(other)
  }

  prove not (old self).is_confirmed_closed_spec(name)
  prove if (old self).minds_stuck_valves(pipework) { @minds_stuck_valves(pipework) }
  prove every id, _ in old @calls { keeps_isolation(old self, self, id) }
  @settle(pipework)
}

// Records that a valve which counts as closed lets water by. Any plumber may find that out.
pub fn Works.report_passing(edit self, pipework: Pipework, name: Str) {
  claim keeps_plans_right(pipework, old self, self)
  claim succeeds == (old self).counts_as_closed(name)
  claim if succeeds { @stuck.has(name) } else { identical(self, old self) }
  claim every other: Text {
    other == name or @stuck.has(other) == (old @stuck).has(other)
  }

  claim every id, call in old @calls {
    keeps_isolation(old self, self, id) or (call.is_behind(name) and loses_plan(old self, self, id))
  }

  claim if succeeds { records_lost_plans(old self, self, name) }
  claim every other: Text, order: Int {
    @has_order(other, order) or not (old self).has_order(other, order)
  }

  if not @shut_now().has(name) { fail Rejection.not_closed }
  @mark_passing(pipework, name)
  @settle(pipework)
}

// Ends a repair, whether it's done or canceled. Its unanswered orders still need answers, since the
// plumber may have turned those valves already.
pub fn Works.end_call(edit self, pipework: Pipework, plumber: Str, id: CallId) {
  claim keeps_plans_right(pipework, old self, self)
  claim succeeds == ((old @calls).get(id)?.plumber == plumber)
  claim if succeeds { not @is_under_way(id) } else { identical(self, old self) }
  claim every other, _ in old @calls {
    (succeeds and other == id)
      or (keeps_isolation(old self, self, other)
        and @is_under_way(other) == (old self).is_under_way(other))
  }

  @check_owner(plumber, id)
  @calls[id].stage = :ended
  @settle(pipework)
}

// Widens one call's plan past a valve that isn't stuck, as when nobody can get to it, or the
// plumber who has its order doesn't answer.
pub fn Works.avoid(edit self, pipework: Pipework, plumber: Str, id: CallId, name: Str) {
  claim keeps_plans_right(pipework, old self, self)
  claim succeeds == (old self).may_avoid(pipework, plumber, id, name)
  claim if fails { identical(self, old self) }
  claim if succeeds {
    @calls.get(id) is some(widened)
      and widened.avoided.has(name)
      and widened.stage is :planned(way)
      and (old self).is_way_round(pipework, (old @calls)[id], name, way)
  }

  @check_owner(plumber, id)
  call = @calls[id]
  if not call.plan_has(name) or @is_confirmed_closed(name) { fail Rejection.not_pending }

  var avoided = copy call.avoided
  avoided.add(name)

  // The plan may have fallen back on some avoided valves, and can keep those if it still has to.
  var still_avoided = copy avoided
  still_avoided.retain(other => other == name or not call.plan_has(other))
  valves = pipework.plan(call.pipe, @stuck.union(avoided))
    else pipework.plan(call.pipe, @stuck.union(still_avoided)) else {
      prove every way: Set<Text> { not @is_way_round(pipework, call, name, way) }
      fail Rejection.no_way_round
    }

  // This step keeps the proof quick.
  prove (old self).is_way_round(pipework, call, name, valves)
  @calls[id].stage = :planned(valves)
  @calls[id].avoided = avoided
  @settle(pipework)
}

// Moves one call to the nearest valves that work now, and gives up any others.
pub fn Works.narrow(edit self, pipework: Pipework, plumber: Str, id: CallId) {
  claim keeps_plans_right(pipework, old self, self)
  claim succeeds == (old self).may_narrow(plumber, id)
  claim if fails { identical(self, old self) }
  claim if succeeds and (old self).suits(pipework) and (old self).minds_stuck_valves(pipework) {
    records_narrowing(old self, self, id)
  }

  claim if succeeds {
    @calls.get(id) is some(moved)
      and moved.stage == plan(pipework, moved.pipe, @stuck, moved.avoided)
  }

  claim if succeeds and (old self).is_settled() { @has_no_spare_valve(id) }
  claim every other: Int { other == id or keeps_narrowed(old self, self, other) }
  claim every other, _ in old @calls {
    keeps_isolation(old self, self, other) or (other == id and @is_narrowed_and_isolated(id))
  }

  @check_owner(plumber, id)
  call = @calls[id]
  :planned(valves) = call.stage else fail Rejection.no_plan
  stage = plan(pipework, call.pipe, @stuck, call.avoided)
  if call.is_narrowed and stage == call.stage { return }

  // If it has an outgoing plan already, that's the one which isolates it.
  if call.outgoing is none and @is_isolated(call) { @calls[id].outgoing = valves }
  @calls[id].stage = stage
  @calls[id].is_narrowed = true

  // These steps keep the proof quick.
  prove every other, _ in old @calls { other == id or keeps_isolation(old self, self, other) }
  prove if (old self).is_isolated_spec((old @calls)[id]) { @is_narrowed_and_isolated(id) }
  spec planned = @calls[id]
  @settle(pipework)
  prove @calls.get(id) is some(moved) and moved.follows(planned)
  prove identical(@calls[id].stage, planned.stage)
}

// Records that a stuck valve works again. Plans that already go round it are left alone.
pub fn Works.free(edit self, pipework: Pipework, name: Str) {
  claim keeps_plans_right(pipework, old self, self)
  claim succeeds == (old self).may_free(name)
  claim if succeeds { records_freeing(old self, self, name) } else { identical(self, old self) }
  claim every other: Text {
    other == name
      or (@stuck.has(other) == (old @stuck).has(other) and keeps_position(old self, self, other))
  }

  if not @stuck.has(name) { fail Rejection.not_stuck }

  // Whoever mended a passing valve may have left it either way, so it has to be looked at again.
  if @valves.get(name) is some(valve) {
    if valve.step is not :closed { fail Rejection.busy }
    @last_order += 1
    @valves[name].step = :closing(@last_order)
  }

  @stuck.retain(other => other != name)
  @replan(pipework, call => call.stage is :blocked)

  // This step keeps the proof quick.
  prove if (old self).minds_stuck_valves(pipework) { @minds_stuck_valves(pipework) }
  @settle(pipework)
}

// Opens a call whose only job is to reopen a jammed valve. As with any order to reopen, a repair
// that needs the valve meanwhile has to wait for the answer.
pub fn Works.retry(edit self, pipework: Pipework, plumber: Str, name: Str) -> CallId {
  claim keeps_plans_right(pipework, old self, self)
  claim succeeds == (old self).may_retry(plumber, name)
  claim if fails { identical(self, old self) }
  claim if succeeds {
    records_retry(pipework, old self, self, name, result) and @is_owner(plumber, result)
  }

  claim every other: Text {
    other == name
      or (@jammed.has(other) == (old @jammed).has(other) and keeps_position(old self, self, other))
  }

  if not @jammed.has(name) { fail Rejection.not_jammed }
  if @valves.has(name) { fail Rejection.busy }
  if @calls_of(plumber).size >= max_calls_per_plumber { fail Rejection.too_many }
  link = pipework.find_valve(name) else panic("a jammed valve is in the drawing")

  @jammed.retain(other => other != name)
  @last_call += 1
  @calls[@last_call] = Call { plumber, pipe: link.from, stage: :ended }
  @last_order += 1
  @valves[name] = Valve { call: @last_call, step: :opening(@last_order) }
  @settle(pipework)
  @last_call
}

fn Works.calls_of(self, plumber: Str) -> List<Call> {
  @calls.values().filter(call => call.plumber == plumber)
}

fn Works.check_owner(self, plumber: Str, id: CallId) {
  call = @calls.get(id) else fail Rejection.no_call
  if call.plumber != plumber { fail Rejection.not_yours }
}

fn Works.valve_with_order(self, order: OrderId) -> Text? {
  claim if result is some(name) { @valves.get(name) is some(valve) and valve.order() == order }
  claim if result is none {
    every name: Text { not @has_order(name, order) }
  }

  for name, valve in @valves {
    if valve.order() == order { return name }
  }

  none
}
