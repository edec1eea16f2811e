// What a plumber's app should be showing. It's worked out afresh from the saved state, so an app
// that reconnects has missed nothing.
import ./pipework { Pipework }
import ./works { Barriers, Call, CallId, OrderId, Valve, Works }

pub type Notice =
  | drawing(number: Int)
  | closing(call: CallId, pipe: Text)
  | isolated(call: CallId, pipe: Text)
  | blocked(call: CallId, pipe: Text)
  | ended(call: CallId, pipe: Text)
  | alarm(call: CallId, pipe: Text)
  | plan(call: CallId, valves: List<Text>)
  | affects(call: CallId, apartments: List<Text>)
  | close(call: CallId, order: OrderId, valve: Text)
  | reopen(call: CallId, order: OrderId, valve: Text)
  | halt(call: CallId, order: OrderId, valve: Text)
  | waiting(call: CallId, valve: Text, plumber: Text)
  | stuck(valves: List<Text>)
  | jammed(valves: List<Text>)
  | dry(apartments: List<Text>)
  | forecast(apartments: List<Text>)

// Whether a plumber can safely act on the notice.
pub spec fn Notice.is_safe(self, pipework: Pipework, works: Works) -> Bool {
  match self {
    // The pipe has no water, however the valves stand that aren't confirmed closed.
    :isolated(id, pipe) => works.calls.get(id) is some(call)
      and pipework.pipes.get(call.pipe)?.name == pipe
      and every shut: Set<Text> {
        if every name: Text { shut.has(name) or not works.is_confirmed_closed_spec(name) } {
          not pipework.has_water(shut, call.pipe)
        }
      }

    :alarm(id, pipe) =>
      works.calls.get(id) is some(call) and pipework.pipes.get(call.pipe)?.name == pipe

    // No repair counts on the valve, or is waiting for it.
    :reopen(id, _, name) => works.valves.get(name)?.call == id
      and not works.is_confirmed_closed_spec(name)
      and not works.must_stay_shut(works.barriers(pipework), name)
    else => true
  }
}

// `shown` is the notices of any number of plumbers, and `shut` has each valve that would still be
// closed if every offer in them were taken up. A repair that has an alarm gets no such offer, and
// they'd bring no water to its pipe.
pub proof fn no_offer_floods_an_alarm(
  pipework: Pipework,
  works: Works,
  shown: [Notice],
  shut: Set<Text>,
  id: CallId,
) {
  require works.calls.get(id) is some(call) and works.has_alarm_spec(call)
  require works.barriers(pipework) returns _
  require every notice in shown { notice.is_safe(pipework, works) }
  require every name in works.shut_now() {
    shut.has(name) or any notice in shown { notice is :reopen(_, _, valve) and valve == name }
  }

  claim not any notice in shown { notice is :reopen(call, _, _) and call == id }
  claim pipework.has_water(works.shut_now(), works.calls[id].pipe)
    or not pipework.has_water(shut, works.calls[id].pipe)

  barrier = works.barriers(pipework)[id]
  prove every name in barrier { works.must_stay_shut(works.barriers(pipework), name) }
  prove every name in barrier { works.shut_now().has(name) }
  prove every name in barrier { shut.has(name) }
}

// Whether the notice says how things stand, and is this plumber's to hear.
pub spec fn Notice.is_accurate(self, pipework: Pipework, works: Works, plumber: Str) -> Bool {
  match self {
    :closing(id, _) => works.is_owner(plumber, id)
      and works.calls[id].stage is :planned(_)
      and not works.is_isolated_spec(works.calls[id])
    :isolated(id, _) => works.is_owner(plumber, id) and works.calls[id].stage is :planned(_)
    :blocked(id, _) => works.is_owner(plumber, id) and works.calls[id].stage is :blocked
    :ended(id, _) => works.is_owner(plumber, id) and works.calls[id].stage is :ended
    :alarm(id, _) => works.is_owner(plumber, id) and works.has_alarm_spec(works.calls[id])
    :plan(id, names) => works.is_owner(plumber, id)
      and works.calls[id].stage is :planned(valves)
      and names == valves.keys()
    :close(id, order, name) => works.has_asked(plumber, name, order)
      and works.valves[name].call == id
      and not works.was_left_closed(name)
      and works.is_in_a_plan_spec(name)
    :reopen(id, order, name) => works.has_asked(plumber, name, order)
      and works.valves[name].call == id
      and works.was_left_closed(name)
      and not works.must_stay_shut(works.barriers(pipework), name)
    :halt(id, order, name) => works.has_asked(plumber, name, order)
      and works.valves[name].call == id
      and if works.was_left_closed(name) {
        works.must_stay_shut(works.barriers(pipework), name)
      } else {
        not works.is_in_a_plan_spec(name)
      }
    :waiting(id, name, holder) => works.is_owner(plumber, id)
      and works.is_held_up(id, name)
      and works.is_owner(holder, works.valves[name].call)
    :stuck(names) => names == works.stuck.keys()
    :jammed(names) => names == works.jammed.keys()
    :affects(id, _) => works.is_owner(plumber, id)
    :drawing(_) | :dry(_) | :forecast(_) => true
  }
}

// Whether a list of apartments has exactly those that its valves cut off.
pub spec fn Notice.is_exact(self, pipework: Pipework, works: Works) -> Bool {
  match self {
    :affects(id, names) => works.calls.get(id)?.stage is some(:planned(valves))
      and names == pipework.dry_apartments(valves)
    :dry(names) => names == pipework.dry_apartments(works.shut_now())
    :forecast(names) => names == pipework.dry_apartments(works.shut_soon(works.barriers(pipework)))
    else => true
  }
}

// Whether the notice tells this call of the valve's order, or of a wait for it.
spec fn Notice.is_about(self, id: CallId, name: Text) -> Bool {
  self is :close(call, _, valve)
      | :reopen(call, _, valve)
      | :halt(call, _, valve)
      | :waiting(call, valve, _)
    and call == id
    and valve == name
}

spec fn Notice.is_status_of(self, id: CallId) -> Bool {
  self is :closing(call, _) | :isolated(call, _) | :blocked(call, _) | :ended(call, _)
    and call == id
}

// Whether the call has to hear of the valve: it has an order, which is the call's or holds it up.
spec fn concerns(works: Works, id: CallId, name: Text) -> Bool {
  works.is_held_up(id, name) or (works.valves.get(name)?.call == id and works.is_under_order(name))
}

// Whether the notices have the call's plan, if it has one, and the apartments that it affects.
pub spec fn covers_plan(notices: [Notice], works: Works, id: CallId) -> Bool {
  if works.calls.get(id)?.stage is some(:planned(_)) {
    any notice in notices { notice is :plan(call, _) and call == id }
      and any notice in notices { notice is :affects(call, _) and call == id }
  } else {
    true
  }
}

// Whether the notices have the call's alarm, if it needs one.
pub spec fn covers_alarm(notices: [Notice], works: Works, id: CallId) -> Bool {
  if works.calls.get(id) is some(call) and works.has_alarm_spec(call) {
    any notice in notices { notice is :alarm(alarmed, _) and alarmed == id }
  } else {
    true
  }
}

// Whether the notices have the call's status, each of its orders and each of its waits.
pub spec fn covers_call(notices: [Notice], works: Works, id: CallId) -> Bool {
  any notice in notices { notice.is_status_of(id) } and every name, _ in works.valves {
    if concerns(works, id, name) {
      any notice in notices { notice.is_about(id, name) }
    }
  }
}

pub fn for_plumber(drawing: Int?, pipework: Pipework, works: Works, plumber: Str) -> List<Notice> {
  claim every number: Int { result.has(:drawing(number)) == (drawing == number) }
  claim if works.suits(pipework) {
    every notice in result { notice.is_safe(pipework, works) }
  }

  claim every notice in result { notice.is_accurate(pipework, works, plumber) }
  claim every id, call in works.calls {
    if call.plumber == plumber { covers_call(result, works, id) }
  }

  claim every id, call in works.calls {
    if call.plumber == plumber { covers_plan(result, works, id) }
  }

  claim every id, call in works.calls {
    if call.plumber == plumber { covers_alarm(result, works, id) }
  }

  claim result.any(notice => notice is :dry(_)) and result.any(notice => notice is :forecast(_))
  claim result.any(notice => notice is :stuck(_)) and result.any(notice => notice is :jammed(_))
  claim every notice in result { notice.is_exact(pipework, works) }

  barriers = works.barriers(pipework)
  var notices = List<Notice>()
  if drawing is some(number) { notices.push(:drawing(number)) }

  for id, call in works.calls {
    invariant every notice in notices { notice.is_sound_for_call(pipework, works) }
    invariant every notice in notices { notice.is_accurate(pipework, works, plumber) }
    invariant every other, done in works.calls {
      if done.plumber == plumber and not _rest.has(other) { covers_call(notices, works, other) }
    }

    invariant every other, done in works.calls {
      if done.plumber == plumber and not _rest.has(other) { covers_plan(notices, works, other) }
    }

    invariant every other, done in works.calls {
      if done.plumber == plumber and not _rest.has(other) { covers_alarm(notices, works, other) }
    }

    if call.plumber == plumber {
      notices.append(about_call(pipework, works, barriers, id, call))
    }
  }

  notices.push(:stuck(works.stuck.keys()))
  notices.push(:jammed(works.jammed.keys()))
  notices.push(:dry(pipework.dry_apartments(works.shut_now())))
  notices.push(:forecast(pipework.dry_apartments(works.shut_soon(barriers))))
  notices
}

// What `for_plumber` needs to know of each notice about a call.
spec fn Notice.is_sound_for_call(self, pipework: Pipework, works: Works) -> Bool {
  @is_exact(pipework, works) and (not works.suits(pipework) or @is_safe(pipework, works))
}

fn about_call(
  pipework: Pipework,
  works: Works,
  barriers: Barriers,
  id: CallId,
  call: Call,
) -> List<Notice> {
  proved require identical(barriers, works.barriers(pipework))
  proved require works.calls.has(id) and identical(works.calls[id], call)
  claim every notice in result { notice.is_sound_for_call(pipework, works) }
  claim every notice in result { notice.is_accurate(pipework, works, call.plumber) }
  claim every notice in result { notice is not :drawing(_) }
  claim covers_call(result, works, id) and covers_plan(result, works, id)
  claim covers_alarm(result, works, id)

  var notices: List<Notice> = [status(pipework, works, id, call)]
  if works.has_alarm(call) { notices.push(:alarm(id, pipework.pipes[call.pipe].name)) }
  if call.stage is :planned(valves) {
    notices.push(:plan(id, valves.keys()))
    notices.push(:affects(id, pipework.dry_apartments(valves)))
  }

  for name, valve in works.valves {
    if about_valve(pipework, works, barriers, id, call, name, valve) is some(notice) {
      notices.push(notice)
    }
  }

  notices
}

fn status(pipework: Pipework, works: Works, id: CallId, call: Call) -> Notice {
  proved require works.calls.has(id) and identical(works.calls[id], call)
  claim result.is_sound_for_call(pipework, works)
  claim result.is_accurate(pipework, works, call.plumber) and result.is_status_of(id)
  claim (result is :isolated(_, _)) == (works.is_isolated(call) and call.stage is :planned(_))

  pipe = pipework.pipes[call.pipe].name
  match call.stage {
    :planned(_) => if works.is_isolated(call) { :isolated(id, pipe) } else { :closing(id, pipe) }
    :blocked => :blocked(id, pipe)
    :ended => :ended(id, pipe)
  }
}

// A call hears of its own orders, and of other calls' orders that hold it up.
fn about_valve(
  pipework: Pipework,
  works: Works,
  barriers: Barriers,
  id: CallId,
  call: Call,
  name: Str,
  valve: Valve,
) -> Notice? {
  proved require identical(barriers, works.barriers(pipework))
  proved require works.valves.get(name) == valve
  proved require works.calls.has(id) and identical(works.calls[id], call)
  claim (result is not none) == concerns(works, id, name)
  claim if result is some(notice) {
    notice.is_about(id, name) and notice.is_accurate(pipework, works, call.plumber)
  }

  claim if result is some(notice) { notice.is_sound_for_call(pipework, works) }

  if valve.call != id {
    is_held_up = call.plan_has(name) and valve.step is not :closed
    return if is_held_up { :waiting(id, name, works.calls[valve.call].plumber) } else { none }
  }

  // An order that has been overtaken is halted: the plumber only has to say how the valve stands.
  match valve.step {
    :closing(order) => if works.is_in_a_plan(name) {
      :close(id, order, name)
    } else {
      :halt(id, order, name)
    }
    :opening(order) => if works.relied_on_by(barriers, name) is not none {
      :halt(id, order, name)
    } else {
      :reopen(id, order, name)
    }
    :closed => none
  }
}
