// What a repair relies on. Nobody is told to reopen such a valve, whoever else is done with it.
//
// A repair that's under way relies on:
// - its plan
// - each plan that it has lost to a passing valve
// - while it has an alarm, its barrier and every valve in its call's charge
// - its outgoing plan, but only until its new plan is closed.
part of works

// For each repair that has an alarm, the nearest closed valves that keep its pipe dry. It has none
// if water reaches the pipe. They change with any valve in the tower, so they aren't saved.
pub type Barriers = Map<CallId, Set<Text>>

pub fn Works.barriers(self, pipework: Pipework) -> Barriers {
  claim every id: CallId {
    result.has(id) == (@calls.get(id) is some(call) and @has_alarm_spec(call))
  }

  claim every id, valves in result { @is_barrier(pipework, @calls[id].pipe, valves) }

  var barriers = Map<CallId, Set<Text>>()
  for id, call in @calls {
    if @has_alarm(call) {
      barriers[id] = pipework.nearest_valves(call.pipe, @shut_now()) else Set()
    }
  }

  barriers
}

fn Works.relies_on(self, barriers: Barriers, id: CallId, call: Call, name: Str) -> Bool {
  claim result == @relies_on_spec(barriers, id, call, name)

  @will_rely_on(barriers, id, call, name)
    or (call.stage is not :ended and call.outgoing_plan_has(name))
}

// The same, but without the outgoing plan, which FORECAST counts as open again.
fn Works.will_rely_on(self, barriers: Barriers, id: CallId, call: Call, name: Str) -> Bool {
  if call.plan_has(name) { return true }
  if call.stage is not :ended and call.lost.has(name) { return true }

  // Only a repair that has an alarm has a barrier, even an empty one.
  barrier = barriers.get(id) else return false
  barrier.has(name) or @valves.get(name)?.call == id
}

// Returns the oldest repair that relies on this valve.
pub fn Works.relied_on_by(self, barriers: Barriers, name: Str) -> CallId? {
  claim (result is not none) == @must_stay_shut(barriers, name)
  claim if result is some(id) {
    @calls.get(id) is some(call) and (call.any_plan_has(name) or barriers.has(id))
  }

  for id, call in @calls {
    if @relies_on(barriers, id, call, name) { return id }
  }

  none
}
