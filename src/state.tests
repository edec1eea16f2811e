// Plumbers work at random in a model tower. They know only the lines that their apps were sent, and
// may act on an order that has since been halted. The rules are checked against the real valves.
import random
import ./screen { Order, Screen }
import ./drawing
import ./feed { Feed }
import ./model { Tower }
import ./protocol

type Connection { feed: Feed = Feed.new(), screen: Screen = Screen {} }

fn Connection.catch_up(edit self, state: State, plumber: Str) {
  news = @feed.advance(state.notices_for(plumber))
  for line in news.lines() { @screen.hear(line) }
}

type Plumber {
  name: Text,
  app: Connection = Connection {},
  slow_app: Connection = Connection {},  // It misses most states, as a busy connection does.
}

fn Plumber.screen(self) -> read Screen { @app.screen }

type World {
  tower: Tower,
  state: State = State {},
  plumbers: List<Plumber> = [
    Plumber { name: "ann" },
    Plumber { name: "bo" },
    Plumber { name: "cy" },
  ],
  closed: List<Text> = [],          // the valves that really are
  reported: List<Text> = [],        // those that were when a plumber last answered for them
  isolated: Set<Text> = Set(),      // the calls that have been told so, and haven't been ended
  given: Map<Text, Order> = Map(),  // every order so far, as its plumber first heard it
}

fn World.tell_everyone(edit self) {
  for edit plumber in @plumbers {
    plumber.app.catch_up(@state, plumber.name)
    for number, order in plumber.screen().orders {
      if not @given.has(number) { @given[number] = order }
    }
  }
}

// Returns false if the request was refused.
fn World.send(edit self, who: Int, line: Str) -> Bool {
  some(:command(command)) = protocol.parse_request(line) else panic("not a command")
  var draft = copy @state
  _ = draft.run(@plumbers[who].name, command) catch _ { return false }
  @state = draft
  @tell_everyone()
  true
}

// An app ends up showing the same, however much it has missed.
fn World.reconnect(edit self, who: Int) {
  edit plumber = @plumbers[who]
  plumber.slow_app.catch_up(@state, plumber.name)
  expect plumber.slow_app.screen == plumber.screen()

  plumber.app = Connection {}
  plumber.app.catch_up(@state, plumber.name)
  expect plumber.screen() == plumber.slow_app.screen
}

fn set_member(edit names: List<Text>, name: Str, is_member: Bool) {
  names.retain(other => other != name)
  if is_member { names.push(name) }
}

fn World.answer(edit self, who: Int, order: Str, is_stuck: Bool) {
  Order { valve, verb: first_verb, .. } = copy @given[order]
  is_closed = @closed.has(valve)
  position = if is_closed {
    "closed"
  } else if is_stuck and first_verb == "CLOSE" {
    "stuck"
  } else {
    "open"
  }

  set_member(edit @reported, valve, is_closed)
  expect @send(who, "ANSWER {order} {position}")
}

fn World.end(edit self, who: Int, call: Str) {
  @isolated.swap_remove(call)
  expect @send(who, "CANCEL {call}")
}

fn pick(edit rng: random.Rng, names: [Text]) -> Text? { try rng.choice(names) }

// Does nothing if the chosen plumber has nothing of the chosen kind to act on.
fn World.take_step(edit self, edit rng: random.Rng) {
  who = rng.below(@plumbers.size)
  call = pick(edit rng, @plumbers[who].screen().calls.keys())
  order = pick(edit rng, @plumbers[who].screen().orders.keys())
  valve = pick(edit rng, @tower.valves())
  match rng.below(13) {
    0 | 1 => _ = @send(who, "REPAIR {@tower.pipes[rng.below(@tower.pipes.size)]}")
    2 => @end(who, call else return)
    3 => _ = @send(who, "FREED {valve else return}")
    4 => _ = @send(who, "AVOID {call else return} {valve else return}")
    5 => @answer(who, order else return, is_stuck: rng.below(2) == 0)
    6 => @reconnect(who)
    kind => {
      number = order else return
      given = copy @given[number]
      set_member(edit @closed, given.valve, given.verb == "CLOSE")
      if kind > 8 { @answer(who, number, is_stuck: false) }
    }
  }
}

// A call waits at each valve of its plan that has another call's order, whoever's call that is.
fn World.waits_of(self, screen: Screen) -> Map<(Text, Text), Text> {
  var waits = Map<(Text, Text), Text>()
  for holder in @plumbers {
    for _, order in holder.screen().orders {
      for call, plan in screen.plans {
        if call != order.call and plan.has(order.valve) { waits[(call, order.valve)] = holder.name }
      }
    }
  }

  waits
}

fn World.check_rules(edit self) {
  really_dry = @tower.dry_pipes(@closed)
  planned = @plumbers.flat_map(plumber => plumber.screen().plans.values().flat_map(plan => plan))
  ordered = @plumbers.flat_map(plumber => plumber.screen().orders.values())
  valves_with_orders = ordered.map(order => order.valve)

  expect Set.of(valves_with_orders).size == ordered.size
  for order in ordered {
    if order.verb == "REOPEN" { expect not planned.has(order.valve) }
    if order.verb == "CLOSE" { expect planned.has(order.valve) }
  }

  // Work never stalls: a planned valve is closed, or somebody has been asked about it.
  expect planned.all(name => @closed.has(name) or valves_with_orders.has(name))
  closed_soon = planned + @closed.filter(name => not valves_with_orders.has(name))

  for plumber in @plumbers {
    screen = plumber.screen()
    expect screen.waits == @waits_of(screen)
    expect screen.lists["DRY"] == @tower.dry_pipes(@reported)
    expect screen.lists["FORECAST"] == @tower.dry_pipes(closed_soon)
    for call, plan in screen.plans { expect screen.affected[call] == @tower.dry_pipes(plan) }

    for call, (status, pipe) in screen.calls {
      if status == "ISOLATED" { @isolated.add(call) }
      if @isolated.has(call) { expect status == "ISOLATED" and really_dry.has(pipe) }
      if status == "CLOSING" {
        expect screen.plans[call].any(name => valves_with_orders.has(name))
      }

      working = @tower.valves().filter(name => not screen.lists["STUCK"].has(name))
      expect (status == "BLOCKED")
        == (status != "ENDED" and not @tower.dry_pipes(working).has(pipe))
    }
  }
}

// Everyone ends their calls, and then does as they're told.
fn World.go_home(edit self) {
  for who in 0..@plumbers.size {
    for call in @plumbers[who].screen().calls.keys() { @end(who, call) }
  }

  for _ in 0..2 {
    for who in 0..@plumbers.size {
      for number, order in copy @plumbers[who].screen().orders {
        if order.verb == "REOPEN" { set_member(edit @closed, order.valve, false) }
        @answer(who, number, is_stuck: false)
      }
    }
  }
}

test "whatever the plumbers do, nobody is flooded and no valve is forgotten" (seed: u32) {
  var rng = random.new(seed)
  var world = World { tower: model.random_tower(edit rng) }
  world.state.load(drawing.parse(world.tower.drawing()))
  world.tell_everyone()
  for _ in 0..130 {
    world.take_step(edit rng)
    world.check_rules()
  }

  world.go_home()
  expect world.closed.is_empty()
    and world.plumbers.all(plumber => plumber.screen().calls.is_empty())
}
