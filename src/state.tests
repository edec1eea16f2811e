// Plumbers work at random in a model tower. They know only the lines that their apps were sent, and
// may act on an order that has since been halted. Their answers may be slow to arrive. The rules
// are checked against the real valves.
//
// This file has what the plumbers do, and the reply that each request should get. The parts of
// their world, and the rules, are in random_plumbers/.
import random
import ./drawing
import ./model { Tower }
import ./protocol
import ./random_plumbers/apps { Answer, App, Apps, Plumber }
import ./random_plumbers/belief { Belief }
import ./random_plumbers/rules { Snapshot }
import ./random_plumbers/site { Site }
import ./screen { Order }

// ## The world

type World {
  state: State = State {},  // the server's
  site: Site,
  apps: Apps = Apps {},
  belief: Belief = Belief {},
}

fn World.new(take tower: Tower) -> World {
  var world = World { site: Site { tower } }
  for name in ["ann", "bo", "cy"] {
    world.apps.plumbers.push(Plumber { name, login: world.state.log_in(name) })
  }

  world.state.load(world.apps.plumbers[0].login, drawing.parse(world.site.tower.drawing()))
  world.tell_everyone()
  world
}

fn World.tell_everyone(edit self) {
  for edit plumber in @apps.plumbers {
    plumber.app.catch_up(@state, plumber.name)
    @belief.note_orders(plumber.screen())
  }
}

// Returns the reply.
fn World.send(edit self, who: Int, line: Str) -> Text { @send_on(@apps.plumbers[who].login, line) }

fn World.send_on(edit self, login: Login, line: Str) -> Text {
  some(:command(command)) = protocol.parse_request(line) else panic("not a command")
  var draft = copy @state
  opened = draft.run(login, command) catch e {
    match e {
      Rejection(reason) => return "ERR {reason.name}"
      Replaced(_) => return "ERR replaced"
    }
  }

  @state = draft
  @tell_everyone()
  if opened is some(call) { "OK {call}" } else { "OK" }
}

// ## What a plumber can do

// An app offers another tower's drawing, as it starts or by a number that may be out of date. The
// real tower is only rebuilt if the number is right. Its valves then have the same names as before,
// but stand in other places.
fn World.offer(edit self, who: Int, take tower: Tower, number: Int?) {
  pipework = drawing.parse(tower.drawing())
  login = @apps.plumbers[who].login
  reply = {
    if number is some(named) {
      @state.replace_drawing(login, named, pipework)
    } else {
      @state.load(login, pipework)
    }

    "OK"
  } catch Rejection(reason) {
    "ERR {reason.name}"
  }

  if pipework == drawing.parse(@site.tower.drawing()) {
    expect reply == "OK"
  } else if number is none {
    expect reply == "ERR different"
  } else if number != @belief.drawing_number {
    expect reply == "ERR outdated"
  } else if not @apps.is_idle() {
    expect reply == "ERR busy"
  } else if (@belief.stuck + @belief.jammed).any(name => not tower.valves().has(name)) {
    expect reply == "ERR missing_valve"
  } else {
    expect reply == "OK"
    @belief.drawing_number += 1
    @site.tower = tower
  }

  @tell_everyone()
}

fn World.offer_at_random(edit self, who: Int, edit rng: random.Rng) {
  tower = if rng.below(5) == 0 { copy @site.tower } else { model.random_tower(edit rng) }
  numbers: List<Int?> = [
    none,
    @belief.drawing_number - 1,
    @belief.drawing_number,
    @belief.drawing_number + 1,
  ]
  @offer(who, tower, numbers[rng.below(numbers.size)])
}

// An app ends up showing the same, however much it has missed. It forgets its unreplied answers.
fn World.reconnect(edit self, who: Int) {
  edit plumber = @apps.plumbers[who]
  plumber.slow_app.catch_up(@state, plumber.name)
  expect plumber.slow_app.screen == plumber.screen()

  plumber.login = @state.log_in(plumber.name)
  plumber.app = App {}
  plumber.app.catch_up(@state, plumber.name)
  expect plumber.screen() == plumber.slow_app.screen
}

// Says how the order's valve stands now.
fn World.write_answer(self, who: Int, order: Str, is_stuck: Bool) -> Answer {
  Order { valve, verb: first_verb, .. } = copy @belief.given[order]
  position = if @site.closed.has(valve) and is_stuck and first_verb == "REOPEN" {
    "jammed"
  } else if @site.closed.has(valve) {
    // Nobody has to say so twice.
    if @site.leaking.has(valve) and not @belief.stuck.has(valve) { "passing" } else { "closed" }
  } else if is_stuck and first_verb != "REOPEN" {
    "stuck"
  } else {
    "open"
  }

  Answer { who, login: @apps.plumbers[who].login, order, position }
}

// An answer counts only if its app hasn't reconnected since.
fn World.deliver(edit self, answer: Answer) {
  plans = @apps.plans()
  reply = @send_on(answer.login, "ANSWER {answer.order} {answer.position}")
  if answer.login != @apps.plumbers[answer.who].login {
    expect reply == "ERR replaced"
    return
  }

  @apps.plumbers[answer.who].app.unreplied.retain(other => other != answer)
  expect reply == "OK" and not @belief.answered.has(answer.order)

  @belief.note_answer(answer, plans)
}

fn World.report_passing(edit self, who: Int, valve: Str) {
  is_closed = @belief.counts_as_closed(valve)
  plans = @apps.plans()
  expect @send(who, "PASSING {valve}") == if is_closed { "OK" } else { "ERR not_closed" }
  if not is_closed { return }

  @site.leaking.push_unique(valve)
  @belief.note_passing(valve, plans)
}

fn World.answer(edit self, who: Int, order: Str, is_stuck: Bool) {
  @deliver(@write_answer(who, order, is_stuck))
}

// The answer is held up, by a bad signal or a slow disk.
fn World.answer_slowly(edit self, who: Int, order: Str, is_stuck: Bool) {
  answer = @write_answer(who, order, is_stuck)
  @apps.plumbers[who].app.unreplied.push(answer)
  @apps.in_transit.push(answer)
}

// Turns the valve as the order first said, even if it has since been halted. One that was halted
// from the start is an order to close.
fn World.carry_out(edit self, order: Str) {
  given = copy @belief.given[order]
  @site.turn(given.valve, is_closed: given.verb != "REOPEN")
}

fn World.repair(edit self, who: Int, pipe: Str) {
  is_duplicate = @apps.screen(who).calls.any((_, call) => call.0 != "ENDED" and call.1 == pipe)
  reply = @send(who, "REPAIR {pipe}")
  if is_duplicate {
    expect reply == "ERR duplicate"
    return
  }

  call = reply.strip_prefix("OK ") else panic("a repair was refused")
  expect not @belief.opened.has(call) and @apps.screen(who).calls[call].1 == pipe
  @belief.opened[call] = @apps.plumbers[who].name
}

fn World.end(edit self, who: Int, call: Str) {
  @belief.note_end(call)
  expect @send(who, "CANCEL {call}") == "OK"
}

// Whoever mends a passing valve may leave it open.
fn World.free(edit self, who: Int, valve: Str, is_left_open: Bool) {
  is_busy = @belief.has_order(valve)
  reply = @send(who, "FREED {valve}")
  if not @belief.stuck.has(valve) {
    expect reply == "ERR not_stuck"
  } else if is_busy {
    expect reply == "ERR busy"
  } else {
    expect reply == "OK"
    @site.mend(valve)
    if @belief.reported.has(valve) {
      expect @belief.has_order(valve)
      @site.turn(valve, is_closed: not is_left_open)
    }

    @belief.note_freed(valve)
  }
}

fn World.retry(edit self, who: Int, valve: Str) {
  is_busy = @belief.has_order(valve)
  reply = @send(who, "RETRY {valve}")
  if not @belief.jammed.has(valve) {
    expect reply == "ERR not_jammed"
  } else if is_busy {
    expect reply == "ERR busy"
  } else {
    call = reply.strip_prefix("OK ") else panic("a retry was refused")
    (status, pipe) = @apps.screen(who).calls[call]
    expect status == "ENDED" and not @belief.opened.has(call)
    expect @site.tower.links.any(link => link.valve == valve and link.ends.0 == pipe)
    @belief.opened[call] = @apps.plumbers[who].name
    @belief.note_retry(valve, call)

    // It's an order to reopen, even if it's halted from the start.
    number = @belief.given.keys().last() else panic("a retry has an order")
    expect @belief.given[number].call == call and @belief.given[number].valve == valve
    @belief.given[number].verb = "REOPEN"
  }
}

fn World.avoid(edit self, who: Int, call: Str, valve: Str) {
  pipe = copy @apps.screen(who).calls[call].1
  plan = copy @apps.screen(who).plans.get(call) else []
  has_order = @belief.has_order(valve)
  unwanted = (@belief.avoided.get(call) else []).filter(name => not plan.has(name)) + ["{valve}"]
  usable =
    @site.tower.valves().filter(name => not @belief.stuck.has(name) and not unwanted.has(name))

  reply = @send(who, "AVOID {call} {valve}")
  if not plan.has(valve) or not has_order {
    expect reply == "ERR not_pending"
  } else if not @site.tower.dry_pipes(usable).has(pipe) {
    expect reply == "ERR no_way_round"
  } else {
    expect reply == "OK" and @apps.screen(who).plans[call].all(name => usable.has(name))
    @belief.avoided.get_or_insert(call, []).push(valve)
  }
}

fn World.narrow(edit self, who: Int, call: Str) {
  before = copy @apps.screen(who)
  reply = @send(who, "NARROW {call}")
  plan = before.plans.get(call) else {
    expect reply == "ERR no_plan"
    return
  }

  (status, pipe) = before.calls[call]
  nearest = @site.tower.nearest_valves(pipe, @belief.stuck + (@belief.avoided.get(call) else []))
    else @site.tower.nearest_valves(pipe, @belief.stuck)
  expect reply == "OK" and @apps.screen(who).plans[call] == nearest
  @belief.narrowed.add(call)
  if status == "ISOLATED" and not @belief.outgoing.has(call) { @belief.outgoing[call] = plan }

  // A second one straight after changes nothing.
  once = copy @state.works
  expect @send(who, "NARROW {call}") == "OK" and @state.works == once
}

// Sends a request about any call or order so far that's over, or is another plumber's, or an
// answer that doesn't suit its order.
fn World.meddle(edit self, who: Int, edit rng: random.Rng) {
  number = pick(edit rng, @belief.given.keys()) else return
  Order { call, valve, .. } = copy @belief.given[number]
  is_own = @belief.opened[call] == @apps.plumbers[who].name

  answer = "ANSWER {number} {["closed", "open", "stuck", "passing", "jammed"][rng.below(5)]}"
  if @belief.answered.has(number) {
    expect @send(who, answer) == "ERR no_order"
  } else if not is_own {
    expect @send(who, answer) == "ERR not_yours"
  } else if @belief.given[number].verb == "REOPEN" {
    expect @send(who, "ANSWER {number} stuck") == "ERR was_closed"
  } else {
    expect @send(who, "ANSWER {number} jammed") == "ERR not_reopening"
  }

  is_open = @apps.plumbers.any(plumber => plumber.screen().calls.has(call))
  if is_open and is_own { return }
  for line in ["END {call}", "AVOID {call} {valve}", "NARROW {call}"] {
    expect @send(who, line) == if is_open { "ERR not_yours" } else { "ERR no_call" }
  }
}

// ## Working at random

fn pick(edit rng: random.Rng, names: [Text]) -> Text? { try rng.choice(names) }

// Each kind of step, and how often it's taken. A request about any valve is usually refused, so
// there's also a step that picks a likely one.
table Step               | weight: Int {
  repair                 | 2
  end                    | 1
  free_any_valve         | 1
  avoid_any_valve        | 1
  avoid_planned_valve    | 1
  answer_without_turning | 1
  reconnect              | 1
  meddle                 | 1
  offer_drawing          | 1
  answer_slowly          | 2
  deliver_slow_answer    | 1
  report_any_valve       | 1
  report_closed_valve    | 1
  spring_leak            | 1
  free_stuck_valve       | 1
  retry_any_valve        | 1
  retry_jammed_valve     | 1
  narrow                 | 2
  turn_without_answering | 2
  turn_and_answer        | 4
}

const weighted_steps = Step.all.flat_map(step => List.filled(step.weight, step))

// Does nothing if the chosen plumber has nothing of the chosen kind to act on.
fn World.take_step(edit self, edit rng: random.Rng) {
  who = rng.below(@apps.plumbers.size)
  call = pick(edit rng, @apps.screen(who).calls.keys())
  order = pick(edit rng, @apps.orders_to_do(who))
  valve = pick(edit rng, @site.tower.valves())
  match weighted_steps[rng.below(weighted_steps.size)] {
    :repair => @repair(who, @site.tower.pipes[rng.below(@site.tower.pipes.size)])
    :end => @end(who, call else return)
    :free_any_valve => @free(who, valve else return, is_left_open: rng.below(2) == 0)
    :avoid_any_valve => @avoid(who, call else return, valve else return)
    :avoid_planned_valve => {
      plan = copy @apps.screen(who).plans.get(call else return) else return
      @avoid(who, call else return, pick(edit rng, plan) else return)
    }
    :answer_without_turning => @answer(who, order else return, is_stuck: rng.below(2) == 0)
    :reconnect => @reconnect(who)
    :meddle => @meddle(who, edit rng)
    :offer_drawing => @offer_at_random(who, edit rng)
    :answer_slowly => @answer_slowly(who, order else return, is_stuck: rng.below(2) == 0)
    :deliver_slow_answer => if not @apps.in_transit.is_empty() {
      @deliver(@apps.in_transit.remove(rng.below(@apps.in_transit.size)))
    }
    :report_any_valve => @report_passing(who, valve else return)
    :report_closed_valve => @report_passing(who, pick(edit rng, @site.closed) else return)
    :spring_leak => @site.leaking.push_unique(copy @belief.given[order else return].valve)
    :free_stuck_valve =>
      @free(who, pick(edit rng, @belief.stuck) else return, is_left_open: rng.below(2) == 0)
    :retry_any_valve => @retry(who, valve else return)
    :retry_jammed_valve => @retry(who, pick(edit rng, @belief.jammed) else return)
    :narrow => @narrow(who, call else return)
    :turn_without_answering => @carry_out(order else return)
    :turn_and_answer => {
      number = order else return
      @carry_out(number)
      @answer(who, number, is_stuck: false)
    }
  }
}

// Every step ends with this.
fn World.advance_and_check(edit self) {
  @belief.advance(@site.tower, @apps)
  @check_rules()
}

// The list is in this file because a failure only quotes its `expect` if that's in the test's own.
fn World.check_rules(self) {
  now = Snapshot.new(@site, @belief, @apps)
  expect now.no_call_with_an_alarm_has_an_offer()
  expect now.no_offer_floods_an_alarm()
  expect now.no_offer_is_for_a_valve_that_is_relied_on()
  expect now.only_a_call_that_is_done_with_a_valve_offers_it()
  expect now.only_planned_valves_are_to_be_closed()
  expect now.only_overtaken_orders_are_halted()
  expect now.every_unanswered_order_is_shown()
  expect now.no_valve_has_two_orders()
  expect now.every_planned_valve_is_closed_or_ordered()
  expect now.no_closed_valve_is_forgotten()
  expect now.no_valve_is_kept_shut_for_nothing()

  for plumber in @apps.plumbers {
    screen = plumber.screen()
    expect screen.drawing == "{@belief.drawing_number}"
    expect screen.lists["STUCK"] == @belief.stuck
    expect screen.lists["JAMMED"] == @belief.jammed
    expect screen.lists["DRY"] == @belief.dry_behind(@site.tower, @belief.reported)
    expect screen.lists["FORECAST"] == @belief.dry_behind(@site.tower, now.closed_soon())
    expect screen.waits == now.waits_of(screen)
    for call, plan in screen.plans { expect screen.affected[call] == @site.tower.dry_pipes(plan) }

    expect now.shows_only_own_calls(screen, plumber.name)
    expect now.shows_only_unanswered_orders_as_first_given(screen)
    expect rules.alarms_are_on_calls_that_are_closing_or_blocked(screen)
    expect now.alarms_are_for_exactly_the_lost_isolations(screen)
    expect now.isolated_means_confirmed_closed(screen)
    expect now.an_isolated_pipe_stays_so_and_is_really_dry(screen)
    expect now.closing_means_that_an_order_is_unanswered(screen)
    expect now.blocked_means_that_no_working_valves_would_do(screen)
  }
}

// Everyone ends their calls, and then does as they're told. The `seized` valves won't reopen.
fn World.go_home(edit self, seized: [Text]) {
  while @apps.in_transit.pop() is some(answer) { @deliver(answer) }

  for who in 0..@apps.plumbers.size {
    for call in @apps.screen(who).calls.keys() { @end(who, call) }
  }

  for _ in 0..2 {
    for who in 0..@apps.plumbers.size {
      for number, order in copy @apps.screen(who).orders {
        is_seized = seized.has(order.valve)
        if order.verb == "REOPEN" and not is_seized { @site.turn(order.valve, is_closed: false) }
        @answer(who, number, is_stuck: is_seized)
      }
    }
  }
}

// Everyone does as they're told, until there are no orders left.
fn World.obey(edit self) {
  while @apps.in_transit.pop() is some(answer) {
    @deliver(answer)
    @advance_and_check()
  }

  while @apps.plumbers.find_where(plumber => not plumber.screen().orders.is_empty()) is some(who) {
    number = @apps.screen(who).orders.keys()[0]
    if @apps.screen(who).orders[number].verb != "HALT" { @carry_out(number) }
    @answer(who, number, is_stuck: false)
    @advance_and_check()
  }
}

// ## Tests

test "whatever the plumbers do, nobody is flooded and no valve is forgotten" (seed: u32) {
  var rng = random.new(seed)
  var world = World.new(model.random_tower(edit rng))
  for step_count in [250, 95] {
    for _ in 0..step_count {
      world.take_step(edit rng)
      world.advance_and_check()
    }

    world.go_home(seized: world.site.tower.valves().filter(_ => rng.below(3) == 0))
    expect world.site.closed.sorted() == world.belief.jammed.sorted() and world.apps.is_idle()
    for who in 0..world.apps.plumbers.size { world.offer_at_random(who, edit rng) }

    // Many of these lack a bad valve, so it can take a few to rebuild the tower.
    for _ in 0..4 {
      world.offer(0, model.random_tower(edit rng), world.belief.drawing_number)
    }

    world.advance_and_check()
  }

  for valve in copy world.belief.jammed {
    world.retry(0, valve)
    world.go_home(seized: [])
  }

  expect world.site.closed.is_empty() and world.apps.is_idle()
}

// Random steps seldom mend a valve that a plan has gone round, so here that's all but certain.
test "however plans are narrowed, nobody is flooded and no valve is kept shut for nothing" (
  seed: u32,
) {
  var rng = random.new(seed)
  var world = World.new(model.random_tower(edit rng))
  for valve in world.site.tower.valves().filter(_ => rng.below(2) == 0) {
    world.site.leaking.push(valve)
  }

  for who in 0..world.apps.plumbers.size {
    world.repair(who, world.site.tower.pipes[rng.below(world.site.tower.pipes.size)])
  }

  world.obey()
  for valve in copy world.belief.stuck {
    world.free(0, valve, is_left_open: rng.below(2) == 0)
    world.advance_and_check()
    for who in 0..world.apps.plumbers.size {
      world.narrow(who, pick(edit rng, world.apps.screen(who).calls.keys()) else continue)
      world.advance_and_check()
    }

    for _ in 0..rng.below(20) {
      world.take_step(edit rng)
      world.advance_and_check()
    }
  }

  world.obey()
  expect world.belief.outgoing.is_empty()
}

// Random steps seldom leave a repair that has an alarm behind another's valves. Here ann loses her
// isolation, and then bo's repairs give way.
test "however isolations are lost, no offer to reopen floods a pipe that has an alarm" (seed: u32) {
  (ann, bo) = (0, 1)
  var rng = random.new(seed)
  var world = World.new(model.random_tower(edit rng, is_tall: true))
  for pipe in copy world.site.tower.pipes {
    if rng.below(2) == 0 { world.repair(rng.below(2), pipe) }
  }

  world.obey()
  for call in world.apps.screen(ann).calls.keys() {
    plan = copy world.apps.screen(ann).plans.get(call) else continue
    world.report_passing(bo, pick(edit rng, plan) else continue)
    world.advance_and_check()
  }

  for call in world.apps.screen(bo).calls.keys() {
    if rng.below(4) > 0 { world.end(bo, call) } else { world.narrow(bo, call) }
    world.advance_and_check()
  }

  for _ in 0..40 {
    world.take_step(edit rng)
    world.advance_and_check()
  }
}

test "an answer from before a reconnection doesn't isolate a pipe whose valve is open" {
  (ann, bo, cy) = (0, 1, 2)
  main = model.Link { ends: ("t", "p"), valve: "main" }
  var world = World.new(Tower { tanks: ["t"], pipes: ["p"], links: [main] })
  world.repair(ann, "p")
  world.carry_out("1")
  world.answer(ann, "1", is_stuck: false)
  world.end(ann, "1")

  // Her order to reopen the valve is halted, and then comes back while her answer is on its way.
  world.repair(bo, "p")
  world.answer_slowly(ann, "2", is_stuck: false)
  world.end(bo, "2")
  world.reconnect(ann)
  for order in world.apps.orders_to_do(ann) { world.carry_out(order) }

  world.repair(cy, "p")
  world.deliver(world.apps.in_transit.remove(0))
  expect world.apps.screen(cy).calls["3"].0 == "CLOSING"
  world.advance_and_check()
}
