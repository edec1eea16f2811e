// Settling, which ends every change: it gives the orders that are now due, and clears away what's
// over.
part of works

// Gives whatever orders the plans now call for. Every change ends with this.
fn Works.settle(edit self, pipework: Pipework) {
  claim every id, call in @calls {
    (old @calls).get(id) is some(earlier) and call.follows(earlier)
  }

  claim every id, call in old @calls { call.stage is :ended or @calls.has(id) }
  claim every id, _ in old @calls { keeps_isolation(old self, self, id) }

  claim every name: Text {
    if (old self).is_under_order(name) { @valves.get(name) == (old @valves).get(name) }
  }

  claim @is_settled()

  @drop_outgoing_plans()
  spec dropped = self
  @order_closures()
  @release_valves(pipework)

  // The valves that isolate a repair are left as they are, and no others are confirmed closed.
  prove every _, call in @calls {
    every name: Text {
      if call.any_plan_has(name) {
        @is_confirmed_closed_spec(name) == dropped.is_confirmed_closed_spec(name)
      }
    }
  }

  prove every _, call in @calls {
    @is_isolated_spec(call) == dropped.is_isolated_spec(call)
      and @has_closed_plan_spec(call) == dropped.has_closed_plan_spec(call)
  }

  prove every id, _ in old @calls { keeps_isolation(old self, self, id) }
  prove @has_dropped_outgoing_plans() and @has_ordered_closures() and @has_released_valves()
  @forget_finished_calls()
}

// An outgoing plan is over once the new one can take its place, or it no longer isolates a repair.
fn Works.drop_outgoing_plans(edit self) {
  claim every id, call in @calls {
    (old @calls).get(id) is some(earlier) and call.follows(earlier)
  }

  claim every id, call in old @calls { @calls.get(id) is some(same) and same.follows(call) }
  claim every id, _ in old @calls { keeps_isolation(old self, self, id) }
  claim @has_dropped_outgoing_plans()

  ids = @calls.keys()
  for done, id in ids {
    invariant every i in 0..done {
      (old @calls).get(ids[i]) is some(earlier)
        and @calls.get(ids[i]) is some(call)
        and if (old self).has_no_spare_outgoing_plan(earlier) {
          identical(call, earlier)
        } else {
          identical(call, Call { ..earlier, outgoing: none })
        }
    }

    invariant every i in done..ids.size {
      (old @calls).get(ids[i]) is some(earlier)
        and @calls.get(ids[i]) is some(call)
        and identical(call, earlier)
    }

    call = @calls[id]
    if call.outgoing is not none and (@has_closed_plan(call) or not @is_isolated(call)) {
      @calls[id].outgoing = none
    }
  }
}

fn Works.order_closures(edit self) {
  claim every name: Text {
    @is_confirmed_closed_spec(name) == (old self).is_confirmed_closed_spec(name)
  }

  claim every name, valve in old @valves { @valves.get(name) == valve }
  claim @has_ordered_closures()

  for id, call in @calls {
    :planned(planned) = call.stage else continue
    for name in planned {
      if @valves.has(name) { continue }
      @last_order += 1
      @valves[name] = Valve { call: id, step: :closing(@last_order) }
    }
  }
}

// The closed valves that a call is done with pass to a repair that relies on them, or else are
// offered for reopening.
fn Works.release_valves(edit self, pipework: Pipework) {
  claim every name: Text {
    if (old self).is_confirmed_closed_spec(name) and not @is_confirmed_closed_spec(name) {
      every _, call in @calls { not call.any_plan_has(name) }
    }
  }

  claim every name: Text {
    if (old self).is_under_order(name) { @valves.get(name) == (old @valves).get(name) }
  }

  claim @has_released_valves()

  // Passing a valve on or offering it leaves it shut, so these stay the same throughout.
  barriers = @barriers(pipework)
  names = @valves.keys()
  for done, name in names {
    invariant every i in 0..done {
      @valves.get(names[i]) is some(valve)
        and (valve.step is not :closed or (old self).may_keep(valve.call, names[i]))
    }

    Valve { call, step } = copy @valves[name]
    if step is not :closed or @should_keep(barriers, call, name) { continue }

    if @relied_on_by(barriers, name) is some(heir) {
      @valves[name] = Valve { call: heir, step: :closed }
    } else {
      @last_order += 1
      @valves[name] = Valve { call, step: :opening(@last_order) }
    }
  }

  // No valve has been confirmed closed, so no alarm is over.
  prove every name: Text {
    (old self).is_confirmed_closed_spec(name) or not @is_confirmed_closed_spec(name)
  }

  prove every _, call in @calls { @has_alarm_spec(call) or not (old self).has_alarm_spec(call) }

  // This step keeps the proof quick.
  prove every name, _ in @valves { names.has(name) }
}

// Whether the call should keep this closed valve, which it has charge of.
fn Works.should_keep(self, barriers: Barriers, id: CallId, name: Str) -> Bool {
  call = @calls[id]
  if call.is_narrowed { @relies_on(barriers, id, call, name) } else { call.stage is not :ended }
}

fn Works.forget_finished_calls(edit self) {
  claim @has_no_finished_call()
  claim every id, call in @calls { (old @calls).get(id) is some(same) and identical(call, same) }
  claim if (old self).has_dropped_outgoing_plans() { @has_dropped_outgoing_plans() }
  claim if (old self).has_released_valves() { @has_released_valves() }

  in_charge = Set.of(@valves.map((_, valve) => valve.call))
  @calls.retain((id, call) => call.stage is not :ended or in_charge.has(id))
}
