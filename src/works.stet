// The repairs in progress, and what's known about each valve. Nothing here waits.
//
// Each valve that isn't simply open or jammed is in the charge of one call, and has at most one
// unanswered order. So two plumbers are never sent to the same valve, and answers can't cross.
//
// This file has the types, and the claims that hold of every change. The code is in its parts. Read
// works/reliance.stet first, since what a repair relies on decides which valves may reopen.
import server/store
import ./pipework { PipeId, Pipework }
import ./rejection { Rejection }

part works/questions, works/reliance, works/changes, works/planning, works/settling, works/terms

// Neither is ever reused, so a late or repeated request can't be taken for a newer one.
pub type CallId = Int
pub type OrderId = Int

pub type Stage =
  | planned(valves: Set<Text>)  // Closing these isolates the pipe.
  | blocked                     // No valves can isolate the pipe.
  | ended                       // It's done or canceled, but has valves to reopen.

pub data Call {
  plumber: Text,
  pipe: PipeId,
  stage: Stage,
  avoided: Set<Text> = Set(),  // Its plumber has asked for a plan without these valves.

  // The valves of each plan that a passing valve has taken from it since it was first isolated. Its
  // pipe may be cut open, so it still relies on them.
  lost: Set<Text> = Set(),

  // Its plumber has sent NARROW, so from then on it only keeps the valves that it relies on.
  is_narrowed: Bool = false,

  // The plan that it was isolated behind when it was narrowed. That goes on isolating it, until
  // every valve of its new plan is confirmed closed.
  outgoing: Set<Text>? = none,
}

pub type Step =
  | closing(OrderId)  // The plumber may be closing it. It counts as open, unless it's jammed.
  | closed            // It's wound shut, and nobody has leave to touch it.
  | opening(OrderId)  // It was wound shut, and the plumber may be opening it.

pub data Valve { call: CallId, step: Step }

// How a plumber left a valve.
pub type Position =
  | open
  | closed
  | stuck    // It won't close, and still lets water through.
  | passing  // It's wound shut, but lets water by.
  | jammed   // It's shut, and won't open.

pub type Works {
  pub readonly calls: Map<CallId, Call> = Map(),
  pub readonly valves: Map<Text, Valve> = Map(),  // Any other is open, or jammed.
  pub readonly stuck: Set<Text> = Set(),          // One that's also in `valves` is passing.
  pub readonly jammed: Set<Text> = Set(),
  last_call: CallId = 0,
  last_order: OrderId = 0,
}
  claim every id, _ in @calls { id <= @last_call }

  // A call stays open while it has a valve that's closed, or may be.
  claim every _, valve in @valves { @calls.has(valve.call) }

  // Nothing but a plumber's answer closes a valve, opens it or takes it off the books. Freeing or
  // retrying one only asks about it again.
  claim every method except [answer, free, retry] {
    every name: Text { keeps_position(old self, self, name) }
  }

  // Nothing else forgets that a valve is stuck, or that it's jammed.
  claim every method except [free] {
    every name in old @stuck { @stuck.has(name) }
  }

  claim every method except [answer, retry] {
    every name in old @jammed { @jammed.has(name) }
  }

  // A repair that's isolated stays so until it's ended, or one of its valves fails. `narrow`
  // changes its plan, and claims that it's still isolated.
  claim every pub method except [end_call, report_passing, narrow] {
    every id, _ in old @calls { keeps_isolation(old self, self, id) }
  }

  // Nothing else narrows a call, and one that isn't narrowed reopens no valve until it has ended.
  claim every method except [narrow] {
    every id: Int { keeps_narrowed(old self, self, id) }
  }

  claim every method {
    if (old self).has_no_early_offer() { @has_no_early_offer() }
  }

  // Nothing else ends a repair, and one that has ended never starts again.
  claim every method except [end_call] {
    every id, _ in old @calls { @is_under_way(id) == (old self).is_under_way(id) }
  }

  // A repair never forgets a plan that it has lost, and only loses one to a passing valve.
  claim every method { keeps_lost_plans(old self, self) }
  claim every method except [answer, report_passing, mark_passing, note_lost_plans] {
    loses_no_plan(old self, self)
  }

  // No change leaves out an order that's due.
  claim every pub method {
    if (old self).is_settled() { @is_settled() }
  }

  // A number stands for one call or one order, and is never given out again.
  claim every method { keeps_numbers(old self, self) }
  claim every method {
    if (old self).has_unique_orders() { @has_unique_orders() }
  }

pub Works is store.Row

pub fn Works.new() -> Works { Works {} }
