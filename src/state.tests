// Plumbers work at random in a model tower. They know only the lines that their apps were sent, and
// may act on an order that has since been halted. The rules are checked against the real valves.
import random
import ./drawing
import ./feed { Feed }
import ./model { Tower }
import ./protocol

data Order { valve: Text, verb: Text, first_verb: Text }

// What one plumber's app shows. Calls and orders are keyed by their numbers, as text.
type App {
  plumber: Text,
  feed: Feed = Feed.new(),
  calls: Map<Text, (Text, Text)> = Map(),  // each one's status and pipe
  plans: Map<Text, List<Text>> = Map(),
  affected: Map<Text, List<Text>> = Map(),
  orders: Map<Text, Order> = Map(),
  lists: Map<Text, List<Text>> = Map(),
}

fn App.hear(edit self, line: Str) {
  words = line.words().map(word => "{word}")
  match line.words().list() {
    ["CLOSING" | "ISOLATED", call, pipe] => @calls[call] = (words[0], "{pipe}")
    ["BLOCKED" | "ENDED", call, pipe] => {
      @calls[call] = (words[0], "{pipe}")
      @plans.swap_remove(call)
    }
    ["FINISHED", call] => {
      @calls.swap_remove(call)
      @plans.swap_remove(call)
    }
    ["PLAN", call, ..] => @plans[call] = words[2..]
    ["AFFECTS", call, ..] => @affected[call] = words[2..]
    ["CLOSE" | "REOPEN" | "HALT", _, order, valve] => {
      first_verb = copy (@orders.get(order)?.first_verb else words[0])
      @orders[order] = Order { valve, verb: words[0], first_verb }
    }
    ["ANSWERED", _, order] => @orders.swap_remove(order)
    ["STUCK" | "DRY" | "FORECAST", ..] => @lists[words[0]] = words[1..]
    else => expect words[0] is "WAITING" | "CLEARED"
  }
}

type World {
  tower: Tower,
  state: State = State {},
  apps: List<App> = [App { plumber: "ann" }, App { plumber: "bo" }, App { plumber: "cy" }],
  closed: List<Text> = [],      // the valves that really are
  reported: List<Text> = [],    // those that were when a plumber last answered for them
  isolated: Set<Text> = Set(),  // the calls that have been told so, and haven't been ended
}

// Returns false if the request was refused.
fn World.send(edit self, who: Int, line: Str) -> Bool {
  some(:command(command)) = protocol.parse_request(line) else panic("not a command")
  var draft = copy @state
  _ = draft.run(@apps[who].plumber, command) catch _ { return false }
  @state = draft

  for edit app in @apps {
    news = app.feed.advance(@state.notices_for(app.plumber))
    for heard in news.lines() { app.hear(heard) }
  }

  true
}

fn set_member(edit names: List<Text>, name: Str, is_member: Bool) {
  names.retain(other => other != name)
  if is_member { names.push(name) }
}

fn World.answer(edit self, who: Int, order: Str, is_stuck: Bool) {
  Order { valve, first_verb, .. } = copy @apps[who].orders[order]
  is_closed = @closed.has(valve)
  position = if is_closed {
    "closed"
  } else if is_stuck and first_verb == "CLOSE" {
    "stuck"
  } else {
    "open"
  }

  set_member(edit @reported, valve, is_closed)
  expect @send(who, "ANSWER {order} {position}")
}

fn World.end(edit self, who: Int, call: Str) {
  @isolated.swap_remove(call)
  expect @send(who, "CANCEL {call}")
}

fn pick(edit rng: random.Rng, names: [Text]) -> Text? { try rng.choice(names) }

// Does nothing if the chosen plumber has nothing of the chosen kind to act on.
fn World.take_step(edit self, edit rng: random.Rng) {
  who = rng.below(@apps.size)
  call = pick(edit rng, @apps[who].calls.keys())
  order = pick(edit rng, @apps[who].orders.keys())
  valve = pick(edit rng, @tower.valves())
  match rng.below(12) {
    0 | 1 => _ = @send(who, "REPAIR {@tower.pipes[rng.below(@tower.pipes.size)]}")
    2 => @end(who, call else return)
    3 => _ = @send(who, "FREED {valve else return}")
    4 => _ = @send(who, "AVOID {call else return} {valve else return}")
    5 => @answer(who, order else return, is_stuck: rng.below(2) == 0)
    kind => {
      number = order else return
      given = copy @apps[who].orders[number]
      set_member(edit @closed, given.valve, given.first_verb == "CLOSE")
      if kind > 7 { @answer(who, number, is_stuck: false) }
    }
  }
}

fn World.check_rules(edit self) {
  really_dry = @tower.dry_pipes(@closed)
  planned = @apps.flat_map(app => app.plans.values().flat_map(plan => plan))
  ordered = @apps.flat_map(app => app.orders.values())
  valves_with_orders = ordered.map(order => order.valve)

  expect Set.of(valves_with_orders).size == ordered.size
  for order in ordered {
    if order.verb == "REOPEN" { expect not planned.has(order.valve) }
    if order.verb == "CLOSE" { expect planned.has(order.valve) }
  }

  // Work never stalls: a planned valve is closed, or somebody has been asked about it.
  expect planned.all(name => @closed.has(name) or valves_with_orders.has(name))
  closed_soon = planned + @closed.filter(name => not valves_with_orders.has(name))

  for app in @apps {
    if app.lists.is_empty() { continue }
    expect app.lists["DRY"] == @tower.dry_pipes(@reported)
    expect app.lists["FORECAST"] == @tower.dry_pipes(closed_soon)
    for call, plan in app.plans { expect app.affected[call] == @tower.dry_pipes(plan) }

    for call, (status, pipe) in app.calls {
      if status == "ISOLATED" { @isolated.add(call) }
      if @isolated.has(call) { expect status == "ISOLATED" and really_dry.has(pipe) }
      if status == "CLOSING" {
        expect app.plans[call].any(name => valves_with_orders.has(name))
      }

      working = @tower.valves().filter(name => not app.lists["STUCK"].has(name))
      expect (status == "BLOCKED")
        == (status != "ENDED" and not @tower.dry_pipes(working).has(pipe))
    }
  }
}

// Everyone ends their calls, and then does as they're told.
fn World.go_home(edit self) {
  for who in 0..@apps.size {
    for call in @apps[who].calls.keys() { @end(who, call) }
  }

  for _ in 0..2 {
    for who in 0..@apps.size {
      for number, order in copy @apps[who].orders {
        if order.verb == "REOPEN" { set_member(edit @closed, order.valve, false) }
        @answer(who, number, is_stuck: false)
      }
    }
  }
}

test "whatever the plumbers do, nobody is flooded and no valve is forgotten" (seed: u32) {
  var rng = random.new(seed)
  var world = World { tower: model.random_tower(edit rng) }
  world.state.load(drawing.parse(world.tower.drawing()))
  for _ in 0..120 {
    world.take_step(edit rng)
    world.check_rules()
  }

  world.go_home()
  expect world.closed.is_empty() and world.apps.all(app => app.calls.is_empty())
}
