// Planning a repair, and planning it again when a valve goes bad.
part of works

// Using a valve that the plumber would rather avoid is better than being blocked.
fn plan(pipework: Pipework, pipe: PipeId, stuck: Set<Text>, avoided: Set<Text>) -> Stage {
  claim result.suits(pipework, pipe) and result is not :ended
  claim result.minds(pipework, pipe, stuck)
  claim if result is :planned(valves) and any name in valves { avoided.has(name) } {
    has_no_way(pipework, pipe, stuck, avoided)
  }

  valves = pipework.plan(pipe, stuck.union(avoided)) else pipework.plan(pipe, stuck)
  :planned(valves else return :blocked)
}

// A closed valve that drops out of a plan stays closed until its call ends, or is narrowed.
fn Works.replan(edit self, pipework: Pipework, is_affected: pure fn(Call) -> Bool) {
  claim if (old self).suits(pipework) { @suits(pipework) }
  claim keeps_avoiding(pipework, old self, self)
  claim every id, call in old @calls {
    is_affected(call) or (@calls.has(id) and identical(@calls[id], call))
  }

  claim every id, call in @calls {
    (old @calls).get(id) is some(earlier)
      and identical(call, Call { ..earlier, stage: call.stage })
      and if is_affected(earlier) {
        call.stage.minds(pipework, call.pipe, @stuck)
      } else {
        identical(call, earlier)
      }
  }

  ids = @calls.keys()
  for done, id in ids {
    invariant every i in 0..done {
      (old @calls).get(ids[i]) is some(earlier)
        and @calls.get(ids[i]) is some(call)
        and identical(call, Call { ..earlier, stage: call.stage })
        and if is_affected(earlier) {
          call.stage.minds(pipework, call.pipe, @stuck)
        } else {
          identical(call, earlier)
        }
    }

    invariant every i in done..ids.size {
      (old @calls).get(ids[i]) is some(earlier)
        and @calls.get(ids[i]) is some(call)
        and identical(call, earlier)
    }

    edit call = @calls[id]
    if is_affected(call) { call.stage = plan(pipework, call.pipe, @stuck, call.avoided) }
  }
}

fn Works.mark_stuck(edit self, pipework: Pipework, name: Str) {
  claim keeps_plans_right(pipework, old self, self)
  claim keeps_calls_without(old self, self, name)
  claim every other: Text {
    @stuck.has(other) == (other == name or (old @stuck).has(other))
  }

  @stuck.add(name)
  prove every _, other in @calls {
    if other.stage.minds(pipework, other.pipe, old @stuck) and not other.plan_has(name) {
      other.stage.minds(pipework, other.pipe, @stuck)
    }
  }

  @replan(pipework, other => other.plan_has(name))
}

// It's still wound shut, so it stays jammed, or in its call's charge with any order that it has.
fn Works.mark_passing(edit self, pipework: Pipework, name: Str) {
  claim keeps_plans_right(pipework, old self, self)
  claim keeps_calls_without(old self, self, name)
  claim records_lost_plans(old self, self, name)
  claim every other: Text {
    @stuck.has(other) == (other == name or (old @stuck).has(other))
  }

  @note_lost_plans(name)
  @mark_stuck(pipework, name)
}

fn Works.note_lost_plans(edit self, name: Str) {
  claim keeps_calls_without(old self, self, name)
  claim records_lost_plans(old self, self, name)
  claim every id, call in @calls {
    (old @calls).get(id) is some(earlier) and identical(call, Call { ..earlier, lost: call.lost })
  }

  ids = @calls.keys()
  for done, id in ids {
    invariant every i in 0..done {
      (old @calls).get(ids[i]) is some(earlier)
        and @calls.get(ids[i]) is some(call)
        and identical(call, Call { ..earlier, lost: call.lost })
        and (earlier.plan_has(name) or earlier.outgoing_plan_has(name) or identical(call, earlier))
        and (old self).records_loss(earlier, call, name)
    }

    invariant every i in done..ids.size {
      (old @calls).get(ids[i]) is some(earlier)
        and @calls.get(ids[i]) is some(call)
        and identical(call, earlier)
    }

    call = @calls[id]
    if not @has_been_isolated(call) { continue }
    if call.stage is :planned(valves) and valves.has(name) { @calls[id].lost.add_all(valves) }
    if call.outgoing is some(valves) and valves.has(name) { @calls[id].lost.add_all(valves) }
  }
}
