// What a plumber's app should be showing. It's worked out afresh from the saved state, so an app
// that reconnects has missed nothing.
import ./pipework { Pipework }
import ./works { Call, CallId, OrderId, Valve, Works }

pub type Notice =
  | closing(call: CallId, pipe: Text)
  | isolated(call: CallId, pipe: Text)
  | blocked(call: CallId, pipe: Text)
  | ended(call: CallId, pipe: Text)
  | plan(call: CallId, valves: List<Text>)
  | affects(call: CallId, apartments: List<Text>)
  | close(call: CallId, order: OrderId, valve: Text)
  | reopen(call: CallId, order: OrderId, valve: Text)
  | halt(call: CallId, order: OrderId, valve: Text)
  | waiting(call: CallId, valve: Text, plumber: Text)
  | stuck(valves: List<Text>)
  | dry(apartments: List<Text>)
  | forecast(apartments: List<Text>)

pub fn for_plumber(pipework: Pipework, works: Works, plumber: Str) -> List<Notice> {
  var notices = List<Notice>()
  for id, call in works.calls {
    if call.plumber != plumber { continue }
    notices.push(status(pipework, works, id, call))
    if call.stage is :planned(valves) {
      notices.push(:plan(id, valves.keys()))
      notices.push(:affects(id, pipework.dry_apartments(valves)))
    }

    for name, valve in works.valves {
      if about_valve(works, id, call, name, valve) is some(notice) { notices.push(notice) }
    }
  }

  notices.push(:stuck(works.stuck.keys()))
  notices.push(:dry(pipework.dry_apartments(works.shut_now())))
  notices.push(:forecast(pipework.dry_apartments(works.shut_soon())))
  notices
}

fn status(pipework: Pipework, works: Works, id: CallId, call: Call) -> Notice {
  pipe = pipework.pipes[call.pipe].name
  match call.stage {
    :planned(_) => if works.is_isolated(call) { :isolated(id, pipe) } else { :closing(id, pipe) }
    :blocked => :blocked(id, pipe)
    :ended => :ended(id, pipe)
  }
}

// A call hears of its own orders, and of other calls' orders that hold it up.
fn about_valve(works: Works, id: CallId, call: Call, name: Str, valve: Valve) -> Notice? {
  if valve.call != id {
    is_held_up = call.needs(name) and valve.step is not :closed
    return if is_held_up { :waiting(id, name, works.calls[valve.call].plumber) } else { none }
  }

  // An order that has been overtaken is halted: the plumber only has to say how the valve stands.
  is_needed = works.needed_by(name) is not none
  match valve.step {
    :closing(order) => if is_needed { :close(id, order, name) } else { :halt(id, order, name) }
    :opening(order) => if is_needed { :halt(id, order, name) } else { :reopen(id, order, name) }
    :closed => none
  }
}
