// What the server should believe, going by README.md and the requests that it has accepted. It
// calls none of the server's code. Calls and orders are keyed by their numbers, as text.
import ../model { Tower }
import ../screen { Order, Screen }
import ./apps { Answer, Apps }

pub data Belief {
  drawing_number: Int = 1,

  // Valves
  reported: List<Text> = [],  // those that were closed when a plumber last answered for them
  stuck: List<Text> = [],  // those that were reported so, and haven't been freed
  jammed: List<Text> = [],  // those that were reported so, and haven't had an answer or a retry
  in_charge: Map<Text, Text> = Map(),  // the call that last had each one

  // Orders
  given: Map<Text, Order> = Map(),  // every one so far, as its plumber first heard it
  answered: Set<Text> = Set(),

  // Calls
  opened: Map<Text, Text> = Map(),          // every one so far, and its plumber
  avoided: Map<Text, List<Text>> = Map(),   // the valves that each has gone round
  narrowed: Set<Text> = Set(),              // those that have had a NARROW accepted
  outgoing: Map<Text, List<Text>> = Map(),  // the plans that isolate them until the new ones do

  // Isolations
  isolated: Set<Text> = Set(),              // the calls that were told so, and haven't been ended
  lost: Map<Text, List<Text>> = Map(),      // for each of those, the plans that failed valves took
  may_be_wet: Set<Text> = Set(),            // those that haven't been told so again since
  barriers: Map<Text, List<Text>> = Map(),  // for each call that has an alarm
}

// ## Questions

pub fn Belief.has_order(self, valve: Str) -> Bool {
  @given.any((number, order) => order.valve == valve and not @answered.has(number))
}

pub fn Belief.counts_as_closed(self, valve: Str) -> Bool {
  (@reported.has(valve) or @jammed.has(valve)) and not @stuck.has(valve)
}

pub fn Belief.is_confirmed(self, valve: Str) -> Bool {
  @reported.has(valve) and not @stuck.has(valve) and not @has_order(valve)
}

pub fn Belief.dry_behind(self, tower: Tower, closed: [Text]) -> List<Text> {
  tower.dry_pipes((closed + @jammed).filter(name => not @stuck.has(name)))
}

pub fn Belief.alarm_relies_on(self, call: Str, valve: Text) -> Bool {
  @barriers.get(call) is some(valves)
    and (valves.has(valve) or (@reported.has(valve) and @in_charge[valve] == call))
}

fn Belief.relies_on(self, apps: Apps, call: Str, valve: Text) -> Bool {
  apps.plumbers.any(plumber => plumber.screen().plans.get(call) is some(plan) and plan.has(valve))
    or (@lost.get(call) is some(valves) and valves.has(valve))
    or (@outgoing.get(call) is some(valves) and valves.has(valve))
    or @alarm_relies_on(call, valve)
}

pub fn Belief.is_done_with(self, apps: Apps, call: Str, valve: Text) -> Bool {
  not apps.is_under_way(call) or (@narrowed.has(call) and not @relies_on(apps, call, valve))
}

// ## What a request changes

fn set_member(edit names: List<Text>, name: Str, is_member: Bool) {
  names.retain(other => other != name)
  if is_member { names.push(name) }
}

pub fn Belief.note_orders(edit self, screen: Screen) {
  for number, order in screen.orders {
    if not @given.has(number) { @given[number] = order }
  }
}

// `plans` is each call's plan from before the request, here and in `note_passing`.
pub fn Belief.note_answer(edit self, answer: Answer, plans: [(Text, List<Text>)]) {
  Order { call, valve, .. } = copy @given[answer.order]
  @answered.add(answer.order)
  set_member(edit @reported, valve, answer.position is "closed" | "passing")
  set_member(edit @jammed, valve, answer.position == "jammed")
  @in_charge[valve] = call
  if answer.position == "stuck" { @stuck.push_unique(valve) }
  if answer.position == "passing" { @note_passing(valve, plans) }
}

pub fn Belief.note_passing(edit self, failed: Str, plans: [(Text, List<Text>)]) {
  @stuck.push_unique(failed)
  for (call, plan) in plans {
    if plan.has(failed) and @isolated.has(call) {
      @lost.get_or_insert(call, []).extend(plan)
      if not @outgoing.has(call) { @may_be_wet.add(call) }
    }
  }

  for call, plan in copy @outgoing {
    if plan.has(failed) {
      @lost.get_or_insert(call, []).extend(plan)
      @may_be_wet.add(call)
      @outgoing.swap_remove(call)
    }
  }
}

pub fn Belief.note_end(edit self, call: Str) {
  @isolated.swap_remove(call)
  @lost.swap_remove(call)
  @outgoing.swap_remove(call)
}

pub fn Belief.note_freed(edit self, valve: Str) {
  set_member(edit @stuck, valve, false)
  set_member(edit @reported, valve, false)
}

pub fn Belief.note_retry(edit self, valve: Str, call: Str) {
  set_member(edit @jammed, valve, false)
  @reported.push(valve)
  @in_charge[valve] = call
}

// ## What follows from any request

// Takes in the plans, alarms and isolations that the apps now show. It checks nothing.
pub fn Belief.advance(edit self, tower: Tower, apps: Apps) {
  @barriers = @find_barriers(tower, apps)
  @drop_outgoing_plans(apps)
  @hand_over_valves(apps)
  @note_isolations(apps)
}

// The nearest valves that keep each alarm's pipe dry, of those that DRY counts as closed.
fn Belief.find_barriers(self, tower: Tower, apps: Apps) -> Map<Text, List<Text>> {
  open = tower.valves().filter(name => not @counts_as_closed(name))
  var barriers = Map<Text, List<Text>>()
  for (call, pipe) in apps.alarms() { barriers[call] = tower.nearest_valves(pipe, open) else [] }
  barriers
}

fn Belief.drop_outgoing_plans(edit self, apps: Apps) {
  for (call, plan) in apps.plans() {
    if @outgoing.has(call) and plan.all(name => @is_confirmed(name)) { @outgoing.swap_remove(call) }
  }
}

// A closed valve that its call is done with passes to the oldest repair that relies on it.
fn Belief.hand_over_valves(edit self, apps: Apps) {
  for valve in copy @reported {
    if @has_order(valve) or not @is_done_with(apps, @in_charge[valve], valve) { continue }
    heir = @opened.keys().first_where(call => @relies_on(apps, call, valve)) else continue
    @in_charge[valve] = heir
  }
}

fn Belief.note_isolations(edit self, apps: Apps) {
  for plumber in apps.plumbers {
    for call, (status, _) in plumber.screen().calls {
      if status == "ISOLATED" {
        @isolated.add(call)
        @may_be_wet.swap_remove(call)
      }
    }
  }
}
