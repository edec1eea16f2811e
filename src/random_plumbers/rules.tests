// One function for each rule that `World.check_rules`, in state.tests, checks after every step.
import ../screen { Order, Screen }
import ./apps { Apps }
import ./belief { Belief }
import ./site { Site }

// The world at one moment, and some lists that several rules use.
pub type Snapshot {
  site: read Site,
  belief: read Belief,
  apps: read Apps,
  orders: List<Order>,
  planned: List<Text>,  // the valves of every plan
  // those, the valves of lost plans, and any closed one that an alarm relies on
  needed: List<Text>,
  relied_on: List<Text>,  // those, and the valves of outgoing plans
}

pub fn Snapshot.new(site: Site, belief: Belief, apps: Apps) -> Snapshot {
  planned = apps.plans().flat_map(((_, plan)) => plan)
  held = belief.reported.filter(
    name => belief.barriers.any((call, _) => belief.alarm_relies_on(call, name))
  )
  needed = planned + belief.lost.values().flat_map(valves => valves) + held
  relied_on = needed + belief.outgoing.values().flat_map(valves => valves)
  Snapshot { site, belief, apps, orders: apps.orders(), planned, needed, relied_on }
}

fn Snapshot.orders_to(self, verb: Str) -> List<Order> {
  @orders.filter(order => order.verb == verb)
}

fn Snapshot.shows_order_for(self, valve: Str) -> Bool { @orders.any(order => order.valve == valve) }

// ## Orders

pub fn Snapshot.no_call_with_an_alarm_has_an_offer(self) -> Bool {
  @apps.alarms().all(((call, _)) => not @orders_to("REOPEN").any(offer => offer.call == call))
}

// A plumber who has an alarm may have their pipe cut open.
pub fn Snapshot.no_offer_floods_an_alarm(self) -> Bool {
  offers = @orders_to("REOPEN")
  left_closed = @belief.reported.filter(name => not offers.any(offer => offer.valve == name))
  every (_, pipe) in @apps.alarms() {
    if @belief.dry_behind(@site.tower, @belief.reported).has(pipe) {
      @belief.dry_behind(@site.tower, left_closed).has(pipe)
    }
  }
}

pub fn Snapshot.no_offer_is_for_a_valve_that_is_relied_on(self) -> Bool {
  @orders_to("REOPEN").all(offer => not @relied_on.has(offer.valve))
}

pub fn Snapshot.only_a_call_that_is_done_with_a_valve_offers_it(self) -> Bool {
  @orders_to("REOPEN").all(offer => @belief.is_done_with(@apps, offer.call, offer.valve))
}

pub fn Snapshot.only_planned_valves_are_to_be_closed(self) -> Bool {
  @orders_to("CLOSE").all(order => @planned.has(order.valve))
}

pub fn Snapshot.only_overtaken_orders_are_halted(self) -> Bool {
  every order in @orders_to("HALT") {
    if @belief.reported.has(order.valve) {
      @relied_on.has(order.valve)
    } else {
      not @planned.has(order.valve)
    }
  }
}

pub fn Snapshot.every_unanswered_order_is_shown(self) -> Bool {
  @orders.size == @belief.given.size - @belief.answered.size
}

pub fn Snapshot.no_valve_has_two_orders(self) -> Bool {
  Set.of(@orders.map(order => order.valve)).size == @orders.size
}

// ## Valves

// Otherwise work would stall.
pub fn Snapshot.every_planned_valve_is_closed_or_ordered(self) -> Bool {
  @planned.all(name => @site.closed.has(name) or @shows_order_for(name))
}

// The server knows that it's closed, or has asked.
pub fn Snapshot.no_closed_valve_is_forgotten(self) -> Bool {
  every name in @site.closed {
    @belief.reported.has(name) or @belief.jammed.has(name) or @shows_order_for(name)
  }
}

// If another repair relied on it, `Belief.advance` would have handed it over.
pub fn Snapshot.no_valve_is_kept_shut_for_nothing(self) -> Bool {
  every name in @belief.reported {
    @belief.has_order(name) or not @belief.is_done_with(@apps, @belief.in_charge[name], name)
  }
}

// ## What one app shows

// The valves that FORECAST should count as closed, apart from those that are jammed or stuck.
pub fn Snapshot.closed_soon(self) -> List<Text> {
  kept = @site.closed.filter(
    name => not @shows_order_for(name) and not @belief.narrowed.has(@belief.in_charge[name])
  )
  @planned + @belief.reported.filter(name => @needed.has(name)) + kept
}

// A call waits at each valve of its plan that has another call's order, whoever's call that is.
pub fn Snapshot.waits_of(self, screen: Screen) -> Map<(Text, Text), Text> {
  var waits = Map<(Text, Text), Text>()
  for holder in @apps.plumbers {
    for _, order in holder.screen().orders {
      for call, plan in screen.plans {
        if call != order.call and plan.has(order.valve) { waits[(call, order.valve)] = holder.name }
      }
    }
  }

  waits
}

pub fn Snapshot.shows_only_own_calls(self, screen: Screen, plumber: Str) -> Bool {
  screen.calls.all((call, _) => @belief.opened[call] == plumber)
}

// Only the verb may change.
pub fn Snapshot.shows_only_unanswered_orders_as_first_given(self, screen: Screen) -> Bool {
  every number, order in screen.orders {
    not @belief.answered.has(number)
      and Order { ..order, verb: @belief.given[number].verb } == @belief.given[number]
  }
}

pub fn alarms_are_on_calls_that_are_closing_or_blocked(screen: Screen) -> Bool {
  every call, pipe in screen.alarms {
    screen.calls.get(call) is some(shown) and shown.0 is "CLOSING" | "BLOCKED" and shown.1 == pipe
  }
}

pub fn Snapshot.alarms_are_for_exactly_the_lost_isolations(self, screen: Screen) -> Bool {
  every call, _ in screen.calls {
    screen.alarms.has(call) == (@belief.isolated.has(call) and @belief.may_be_wet.has(call))
  }
}

pub fn Snapshot.isolated_means_confirmed_closed(self, screen: Screen) -> Bool {
  every call, (status, _) in screen.calls {
    if status == "ISOLATED" {
      (@belief.outgoing.get(call) else screen.plans[call]).all(name => @belief.is_confirmed(name))
    }
  }
}

pub fn Snapshot.an_isolated_pipe_stays_so_and_is_really_dry(self, screen: Screen) -> Bool {
  every call, (status, pipe) in screen.calls {
    if @belief.isolated.has(call) and not @belief.may_be_wet.has(call) {
      status == "ISOLATED" and @site.dry_pipes().has(pipe)
    }
  }
}

pub fn Snapshot.closing_means_that_an_order_is_unanswered(self, screen: Screen) -> Bool {
  every call, (status, _) in screen.calls {
    if status == "CLOSING" { screen.plans[call].any(name => @shows_order_for(name)) }
  }
}

pub fn Snapshot.blocked_means_that_no_working_valves_would_do(self, screen: Screen) -> Bool {
  working = @site.tower.valves().filter(name => not screen.lists["STUCK"].has(name))
  every _, (status, pipe) in screen.calls {
    (status == "BLOCKED") == (status != "ENDED" and not @site.tower.dry_pipes(working).has(pipe))
  }
}
