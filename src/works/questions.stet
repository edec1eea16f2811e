// Questions about the calls and valves as they stand. None of them changes anything.
part of works

pub fn Call.plan_has(self, name: Str) -> Bool { @stage is :planned(valves) and valves.has(name) }

pub fn Call.outgoing_plan_has(self, name: Str) -> Bool {
  @outgoing is some(valves) and valves.has(name)
}

pub fn Valve.order(self) -> OrderId? {
  match @step {
    :closing(order) | :opening(order) => order
    :closed => none
  }
}

pub fn Works.is_in_a_plan(self, name: Str) -> Bool {
  claim result == @is_in_a_plan_spec(name)

  @calls.any((_, call) => call.plan_has(name))
}

pub fn Works.is_confirmed_closed(self, name: Str) -> Bool {
  claim result == @is_confirmed_closed_spec(name)

  @valves.get(name) is some(valve) and valve.step is :closed and not @stuck.has(name)
}

fn Works.has_closed_plan(self, call: Call) -> Bool {
  claim result == @has_closed_plan_spec(call)

  call.stage is :planned(valves) and valves.all(name => @is_confirmed_closed(name))
}

pub fn Works.is_isolated(self, call: Call) -> Bool {
  claim result == @is_isolated_spec(call)

  valves = call.outgoing else return @has_closed_plan(call)
  call.stage is not :ended and valves.all(name => @is_confirmed_closed(name))
}

fn Works.has_been_isolated(self, call: Call) -> Bool {
  claim result == @has_been_isolated_spec(call)

  not call.lost.is_empty() or @is_isolated(call)
}

// Only a passing valve can take an isolation away, and the repair has then lost a plan.
pub fn Works.has_alarm(self, call: Call) -> Bool {
  claim result == @has_alarm_spec(call)

  call.stage is not :ended and not call.lost.is_empty() and not @is_isolated(call)
}

// The valves that held water back when a plumber last reported on them.
pub fn Works.shut_now(self) -> Set<Text> {
  claim every name: Text { result.has(name) == @counts_as_closed(name) }

  var shut = copy @jammed
  for name, valve in @valves {
    invariant every other: Text {
      shut.has(other) == (@jammed.has(other) or (@was_left_closed(other) and not _rest.has(other)))
    }

    if valve.step is not :closing(_) { shut.add(name) }
  }

  shut.difference(@stuck)
}

// The valves that will hold water back once every order has been carried out. A closed one that an
// alarm relies on counts as staying closed.
pub fn Works.shut_soon(self, barriers: Barriers) -> Set<Text> {
  claim every name: Text {
    result.has(name)
      == ((@will_be_closed(barriers, name) or @jammed.has(name)) and not @stuck.has(name))
  }

  var shut = copy @jammed
  for name, valve in @valves {
    invariant every other: Text {
      shut.has(other)
        == (@jammed.has(other) or (@will_be_closed(barriers, other) and not _rest.has(other)))
    }

    ends_shut = match valve.step {
      :closing(_) => @is_in_a_plan(name)
      :closed => not @calls[valve.call].is_narrowed
        or @calls.any((id, call) => @will_rely_on(barriers, id, call, name))
      :opening(_) => @relied_on_by(barriers, name) is not none
    }

    if ends_shut { shut.add(name) }
  }

  shut.difference(@stuck)
}

// Fails unless this may be the new drawing.
pub fn Works.check_new_pipework(self, pipework: Pipework) {
  claim succeeds == (@calls.is_empty() and @has_bad_valves_in(pipework))

  if not @calls.is_empty() { fail Rejection.busy }
  drawn = pipework.valves()
  if not drawn.has_all(@stuck) or not drawn.has_all(@jammed) { fail Rejection.missing_valve }
}
