// The terms that claims about the works are written in. None of this is built into the server.
//
// A term whose name ends in `_spec` says what the function of the same name should return, and that
// function claims that it does. They're written separately, so that one slip can't change both.
part of works

// ## Valves

// Whether a call has charge of the valve, and it was wound shut when a plumber last reported on it.
pub spec fn Works.was_left_closed(self, name: Text) -> Bool {
  @valves.get(name) is some(valve) and valve.step is :closed | :opening(_)
}

// Whether it's also true that it holds, and nobody has since been given leave to open it.
pub spec fn Works.is_confirmed_closed_spec(self, name: Text) -> Bool {
  @valves.get(name) is some(valve) and valve.step is :closed and not @stuck.has(name)
}

// Whether DRY takes it to be holding water back.
pub spec fn Works.counts_as_closed(self, name: Text) -> Bool {
  (@was_left_closed(name) or @jammed.has(name)) and not @stuck.has(name)
}

pub spec fn Works.is_under_order(self, name: Text) -> Bool {
  @valves.get(name) is some(valve) and valve.step is :closing(_) | :opening(_)
}

// Whether a call has charge of the valve, and it's wound shut once any order has been carried out.
spec fn Works.will_be_closed(self, barriers: Barriers, name: Text) -> Bool {
  @valves.get(name) is some(valve)
    and if @is_under_order(name) {
      @is_in_a_plan_spec(name) or (@was_left_closed(name) and @must_stay_shut(barriers, name))
    } else {
      not @is_narrowed(valve.call)
        or @is_in_a_plan_spec(name)
        or @is_in_a_lost_plan(name)
        or @is_held_by_an_alarm(barriers, name)
    }
}

// Whether each stuck or jammed valve is a valve of the pipework.
pub spec fn Works.has_bad_valves_in(self, pipework: Pipework) -> Bool {
  every name: Text {
    if @stuck.has(name) or @jammed.has(name) {
      any link in pipework.links { link.valve == name }
    }
  }
}

// Whether the valve hasn't been closed, opened, confirmed closed or taken out of every call's
// charge.
pub spec fn keeps_position(before: Works, after: Works, name: Text) -> Bool {
  after.was_left_closed(name) == before.was_left_closed(name)
    and (before.is_confirmed_closed_spec(name) or not after.is_confirmed_closed_spec(name))
    and (after.valves.has(name) or not before.valves.has(name))
}

// ## Calls and isolation

pub spec fn Works.is_owner(self, plumber: Str, id: Int) -> Bool {
  @calls.get(id) is some(call) and call.plumber == plumber
}

pub spec fn Works.is_under_way(self, id: Int) -> Bool {
  @calls.get(id) is some(call) and call.stage is not :ended
}

// Whether the call's plan has this valve, and another call has its order.
pub spec fn Works.is_held_up(self, id: Int, name: Text) -> Bool {
  @calls.get(id)?.stage is some(:planned(valves))
    and valves.has(name)
    and @valves.get(name) is some(valve)
    and valve.call != id
    and valve.step is not :closed
}

spec fn Works.has_closed_plan_spec(self, call: Call) -> Bool {
  call.stage is :planned(valves) and every name in valves { @is_confirmed_closed_spec(name) }
}

pub spec fn Works.is_isolated_spec(self, call: Call) -> Bool {
  if call.outgoing is some(valves) {
    call.stage is not :ended and every name in valves { @is_confirmed_closed_spec(name) }
  } else {
    @has_closed_plan_spec(call)
  }
}

// Whether the repair is isolated, or ever has been.
pub spec fn Works.has_been_isolated_spec(self, call: Call) -> Bool {
  @is_isolated_spec(call) or not call.lost.is_empty()
}

// Whether the repair's pipe may be cut open, and isn't isolated.
pub spec fn Works.has_alarm_spec(self, call: Call) -> Bool {
  call.stage is not :ended and @has_been_isolated_spec(call) and not @is_isolated_spec(call)
}

// Whether it's one of the valves that have to be confirmed closed for the repair to be isolated.
pub spec fn Call.is_behind(self, name: Text) -> Bool {
  if @outgoing is some(valves) { valves.has(name) } else { @plan_has(name) }
}

// Whether a repair that was isolated still is. Only one that has an outgoing plan may change.
pub spec fn keeps_isolation(before: Works, after: Works, id: CallId) -> Bool {
  if before.calls.get(id) is some(call) and before.is_isolated_spec(call) {
    after.calls.get(id) is some(same)
      and after.is_isolated_spec(same)
      and (identical(same, call) or call.outgoing is not none)
  } else {
    true
  }
}

// ## What a repair relies on

// Whether the repair is under way, and the valve is in its plan, a lost one or its outgoing one.
spec fn Call.any_plan_has(self, name: Text) -> Bool {
  @stage is not :ended and (@plan_has(name) or @lost.has(name) or @outgoing_plan_has(name))
}

spec fn Works.relies_on_spec(self, barriers: Barriers, id: Int, call: Call, name: Text) -> Bool {
  call.any_plan_has(name)
    or (barriers.get(id) is some(valves) and (valves.has(name) or @valves.get(name)?.call == id))
}

pub spec fn Works.is_in_a_plan_spec(self, name: Text) -> Bool {
  any _, call in @calls { call.stage is :planned(valves) and valves.has(name) }
}

spec fn Works.is_in_a_lost_plan(self, name: Text) -> Bool {
  any _, call in @calls { call.stage is not :ended and call.lost.has(name) }
}

// Whether these valves are all shut, and cut the pipe off unless water already reaches it.
spec fn Works.is_barrier(self, pipework: Pipework, pipe: Int, valves: Set<Text>) -> Bool {
  every name in valves { @shut_now().has(name) }
    and (pipework.is_cut_off_by(valves, pipe) or pipework.has_water(@shut_now(), pipe))
}

// Whether a repair that has an alarm has it in its barrier, or in its call's charge.
spec fn Works.is_held_by_an_alarm(self, barriers: Barriers, name: Text) -> Bool {
  any id, _ in @calls {
    barriers.get(id) is some(valves) and (valves.has(name) or @valves.get(name)?.call == id)
  }
}

// Whether it's in a repair's plan, in one that the repair has lost, or in its outgoing one, or an
// alarm relies on it.
pub spec fn Works.must_stay_shut(self, barriers: Barriers, name: Text) -> Bool {
  @is_in_a_plan_spec(name)
    or @is_in_a_lost_plan(name)
    or @is_held_by_an_alarm(barriers, name)
    or any _, call in @calls {
      call.stage is not :ended and call.outgoing is some(valves) and valves.has(name)
    }
}

// ## Narrowing

pub spec fn Works.is_narrowed(self, id: Int) -> Bool {
  @calls.get(id) is some(call) and call.is_narrowed
}

pub spec fn Works.is_narrowed_and_isolated(self, id: Int) -> Bool {
  @calls.get(id) is some(call) and call.is_narrowed and @is_isolated_spec(call)
}

// Whether the call is narrowed just if it was before, and has no outgoing plan that it didn't have.
pub spec fn keeps_narrowed(before: Works, after: Works, id: Int) -> Bool {
  if after.calls.get(id) is some(call) {
    call.is_narrowed == before.is_narrowed(id)
      and (call.outgoing is none
        or (before.calls.get(id) is some(earlier) and identical(call.outgoing, earlier.outgoing)))
  }
}

// Whether the call relies on each closed valve of its own that has no order.
spec fn Works.has_no_spare_valve(self, id: Int) -> Bool {
  @calls.get(id) is some(call) and every name, valve in @valves {
    valve.call != id
      or valve.step is not :closed
      or call.any_plan_has(name)
      or @has_alarm_spec(call)
  }
}

// Whether only a call that has ended or been narrowed has an order to reopen a valve.
pub spec fn Works.has_no_early_offer(self) -> Bool {
  every _, valve in @valves {
    valve.step is not :opening(_) or not @is_under_way(valve.call) or @is_narrowed(valve.call)
  }
}

// Once every order has been carried out, a narrowed call has only the valves of its plan, and of
// the plans that it has lost, unless it has an alarm.
pub proof fn a_narrowed_call_keeps_no_spare_valve(pipework: Pipework, works: Works) {
  require works.suits(pipework), works.minds_stuck_valves(pipework), works.is_settled()
  require every name: Text { not works.is_under_order(name) }
  claim every name, valve in works.valves {
    works.calls.get(valve.call) is some(call)
      and (not call.is_narrowed
        or call.plan_has(name)
        or call.lost.has(name)
        or works.has_alarm_spec(call))
  }

  an_isolated_repair_has_a_plan(pipework, works)
}

// Its outgoing plan would still do, so it's never blocked.
pub proof fn an_isolated_repair_has_a_plan(pipework: Pipework, works: Works) {
  require works.suits(pipework), works.minds_stuck_valves(pipework)
  claim every _, call in works.calls {
    if works.is_isolated_spec(call) { call.stage is :planned(_) }
  }
}

// ## Plans that are lost to a passing valve

// Whether a valve of the plan that the call was behind has just failed, and the call now counts
// that plan as lost.
pub spec fn loses_plan(before: Works, after: Works, id: CallId) -> Bool {
  before.calls.get(id) is some(earlier)
    and after.calls.get(id) is some(call)
    and every name: Text { call.lost.has(name) or not earlier.is_behind(name) }
    and any name: Text {
      earlier.is_behind(name) and after.stuck.has(name) and not before.stuck.has(name)
    }
}

// Whether the call has lost its whole plan, if it had been isolated and that plan had the failed
// valve, and likewise its outgoing one, and has lost nothing else.
spec fn Works.records_loss(self, earlier: Call, call: Call, failed: Text) -> Bool {
  every name: Text {
    call.lost.has(name)
      == (earlier.lost.has(name)
        or (earlier.plan_has(failed)
          and earlier.plan_has(name)
          and @has_been_isolated_spec(earlier))
        or (earlier.outgoing_plan_has(failed)
          and earlier.outgoing_plan_has(name)
          and @has_been_isolated_spec(earlier)))
  }
}

pub spec fn records_lost_plans(before: Works, after: Works, failed: Text) -> Bool {
  every id, call in after.calls {
    before.calls.get(id) is some(earlier) and before.records_loss(earlier, call, failed)
  }
}

pub spec fn loses_no_plan(before: Works, after: Works) -> Bool {
  every id, call in after.calls {
    if before.calls.get(id) is some(earlier) {
      identical(call.lost, earlier.lost)
    } else {
      call.lost.is_empty()
    }
  }
}

// Whether each call is as it was, unless its plan or its outgoing one had this valve. Even then it
// has the same outgoing plan.
spec fn keeps_calls_without(before: Works, after: Works, name: Text) -> Bool {
  every id, call in before.calls {
    after.calls.get(id) is some(same)
      and identical(same.outgoing, call.outgoing)
      and (call.plan_has(name) or call.outgoing_plan_has(name) or identical(same, call))
  }
}

pub spec fn keeps_lost_plans(before: Works, after: Works) -> Bool {
  every id, call in after.calls {
    if before.calls.get(id) is some(earlier) {
      every name in earlier.lost { call.lost.has(name) }
    }
  }
}

// ## Plans

// What every change owes the plans: they still cut their pipes off, and go round the valves that
// are stuck or avoided. It needs the pipework, so it can't be among the claims on the type.
spec fn keeps_plans_right(pipework: Pipework, before: Works, after: Works) -> Bool {
  (after.suits(pipework) or not before.suits(pipework))
    and (after.minds_stuck_valves(pipework) or not before.minds_stuck_valves(pipework))
    and keeps_avoiding(pipework, before, after)
}

spec fn Stage.suits(self, pipework: Pipework, pipe: PipeId) -> Bool {
  if self is :planned(valves) { pipework.can_isolate_with(valves, pipe) } else { true }
}

// Whether every call's plan cuts its pipe off in this pipework, and so does its outgoing one.
pub spec fn Works.suits(self, pipework: Pipework) -> Bool {
  every _, call in @calls {
    call.stage.suits(pipework, call.pipe)
      and if call.outgoing is some(valves) {
        pipework.can_isolate_with(valves, call.pipe)
      } else {
        true
      }
  }
}

// Whether no plan has a stuck valve, and a call is only blocked if nothing else would do.
pub spec fn Works.minds_stuck_valves(self, pipework: Pipework) -> Bool {
  every _, call in @calls { call.stage.minds(pipework, call.pipe, @stuck) }
}

spec fn Stage.minds(self, pipework: Pipework, pipe: PipeId, stuck: Set<Text>) -> Bool {
  match self {
    :planned(valves) => every name in valves { not stuck.has(name) }
    :blocked => every way: Set<Text> {
      if pipework.can_isolate_with(way, pipe) {
        any name in way { stuck.has(name) }
      }
    }
    :ended => true
  }
}

// Whether the call may have this plan once it goes round the valve. It brings back no valve that
// was avoided earlier.
spec fn Works.is_way_round(
  self,
  pipework: Pipework,
  call: Call,
  name: Text,
  way: Set<Text>,
) -> Bool {
  pipework.can_isolate_with(way, call.pipe) and every other in way {
    other != name
      and not @stuck.has(other)
      and (call.plan_has(other) or not call.avoided.has(other))
  }
}

// Whether every way to isolate the pipe has a valve that's stuck or avoided.
spec fn has_no_way(pipework: Pipework, pipe: Int, stuck: Set<Text>, avoided: Set<Text>) -> Bool {
  every way: Set<Text> {
    if pipework.can_isolate_with(way, pipe) {
      any name in way { stuck.has(name) or avoided.has(name) }
    }
  }
}

// Whether each call remembers its avoided valves, and is only sent back to one as a last resort.
pub spec fn keeps_avoiding(pipework: Pipework, before: Works, after: Works) -> Bool {
  every id, call in after.calls {
    if before.calls.get(id) is some(earlier) {
      every name in earlier.avoided {
        call.avoided.has(name)
          and (earlier.plan_has(name)
            or not call.plan_has(name)
            or has_no_way(pipework, call.pipe, after.stuck, call.avoided))
      }
    }
  }
}

// ## Settling

// Whether each valve of each plan is closed, or has an order.
spec fn Works.has_ordered_closures(self) -> Bool {
  every _, call in @calls {
    every name: Text {
      if call.plan_has(name) { @valves.has(name) }
    }
  }
}

// Whether the repair is under way, and either relies on the valve or hasn't been narrowed.
spec fn Works.may_keep(self, id: Int, name: Text) -> Bool {
  @calls.get(id) is some(call)
    and call.stage is not :ended
    and (not call.is_narrowed
      or call.plan_has(name)
      or call.lost.has(name)
      or call.outgoing_plan_has(name)
      or @has_alarm_spec(call))
}

spec fn Works.has_released_valves(self) -> Bool {
  every name, valve in @valves { valve.step is not :closed or @may_keep(valve.call, name) }
}

// Whether the call has an outgoing plan only if that isolates it, and its new one doesn't yet.
spec fn Works.has_no_spare_outgoing_plan(self, call: Call) -> Bool {
  call.outgoing is none or (@is_isolated_spec(call) and not @has_closed_plan_spec(call))
}

// Whether the call is as it was, but may have dropped its outgoing plan.
spec fn Call.follows(self, earlier: Call) -> Bool {
  identical(self, earlier) or identical(self, Call { ..earlier, outgoing: none })
}

spec fn Works.has_dropped_outgoing_plans(self) -> Bool {
  every _, call in @calls { @has_no_spare_outgoing_plan(call) }
}

spec fn Works.has_no_finished_call(self) -> Bool {
  every id, call in @calls {
    call.stage is not :ended or any _, valve in @valves { valve.call == id }
  }
}

pub spec fn Works.is_settled(self) -> Bool {
  @has_dropped_outgoing_plans()
    and @has_ordered_closures()
    and @has_released_valves()
    and @has_no_finished_call()
}

// ## Numbers

// Whether this is the number of the valve's unanswered order.
pub spec fn Works.has_order(self, name: Text, order: Int) -> Bool {
  @valves.get(name) is some(valve)
    and valve.step is :closing(number) | :opening(number)
    and number == order
}

// Whether the valve has this order, on one of this plumber's calls.
pub spec fn Works.has_asked(self, plumber: Str, name: Text, order: Int) -> Bool {
  @has_order(name, order) and @is_owner(plumber, @valves[name].call)
}

pub spec fn Works.has_unique_orders(self) -> Bool {
  every name: Text, order: Int {
    if @has_order(name, order) {
      order <= @last_order and every other: Text { other == name or not @has_order(other, order) }
    }
  }
}

// Whether each call and order either means what it did before, or has a number that's new.
pub spec fn keeps_numbers(before: Works, after: Works) -> Bool {
  after.last_call >= before.last_call
    and after.last_order >= before.last_order
    and every id, call in after.calls {
      id > before.last_call
        or (before.calls.get(id) is some(same)
          and same.plumber == call.plumber
          and same.pipe == call.pipe)
    }
    and every name: Text, order: Int {
      if after.has_order(name, order) {
        order > before.last_order or before.valves.get(name) == after.valves.get(name)
      }
    }
}

// These follow a number through any run of changes, each of which keeps the numbers.
pub proof fn numbers_stay_kept(first: Works, middle: Works, last: Works) {
  require keeps_numbers(first, middle), keeps_numbers(middle, last)
  claim keeps_numbers(first, last)
}

// A late answer can't be taken for another valve, and a repeated one finds no order.
pub proof fn an_order_has_one_valve(
  first: Works,
  middle: Works,
  last: Works,
  name: Text,
  order: OrderId,
) {
  require first.has_unique_orders(), first.has_order(name, order)
  require keeps_numbers(first, middle), keeps_numbers(middle, last)
  claim every other: Text {
    if last.has_order(other, order) { other == name and middle.has_order(name, order) }
  }

  prove every other: Text {
    if last.has_order(other, order) { middle.has_order(other, order) }
  }
}

// ## When a request is accepted

pub spec fn Works.may_open(self, pipework: Pipework, plumber: Str, pipe_name: Str) -> Bool {
  pipework.pipes.find_where(pipe => pipe.name == pipe_name) is some(pipe)
    and @calls.values().count(call => call.plumber == plumber) < 32
    and every _, call in @calls {
      call.plumber != plumber or call.pipe != pipe or call.stage is :ended
    }
}

// A valve that was left closed can't be stuck open, and no other can be jammed.
pub spec fn Works.may_answer(self, plumber: Str, order: Int, position: Position) -> Bool {
  any name: Text {
    @has_asked(plumber, name, order)
      and if @was_left_closed(name) { position is not :stuck } else { position is not :jammed }
  }
}

pub spec fn Works.may_avoid(self, pipework: Pipework, plumber: Str, id: Int, name: Text) -> Bool {
  @is_owner(plumber, id)
    and @calls[id].plan_has(name)
    and not @is_confirmed_closed_spec(name)
    and any way: Set<Text> { @is_way_round(pipework, @calls[id], name, way) }
}

pub spec fn Works.may_narrow(self, plumber: Str, id: Int) -> Bool {
  @is_owner(plumber, id) and @calls[id].stage is :planned(_)
}

pub spec fn Works.may_free(self, name: Text) -> Bool {
  @stuck.has(name) and not @is_under_order(name)
}

pub spec fn Works.may_retry(self, plumber: Str, name: Text) -> Bool {
  @jammed.has(name)
    and not @valves.has(name)
    and @calls.values().count(call => call.plumber == plumber) < 32
}

// ## What an accepted request records

// Whether the answer is on record for the valve that had this order, and the order is over.
pub spec fn records_answer(before: Works, after: Works, order: Int, position: Position) -> Bool {
  every name: Text {
    if before.has_order(name, order) {
      after.was_left_closed(name) == (position is :closed | :passing)
        and after.stuck.has(name) == (position is :stuck | :passing or before.stuck.has(name))
        and after.jammed.has(name) == (position is :jammed)
        and not after.has_order(name, order)
    } else {
      keeps_position(before, after, name)
    }
  }
}

// Whether the valve that had this order stands as the answer says, and no other has moved.
spec fn moves_only_answered_valve(
  before: Works,
  after: Works,
  order: Int,
  position: Position,
) -> Bool {
  before.valve_with_order(order) is some(answered)
    and after.was_left_closed(answered) == (position is :closed | :passing)
    and every other: Text { other == answered or keeps_position(before, after, other) }
}

// Whether the stuck and jammed valves are the same, apart from the one that the plumber was asked
// about. Even that's only marked as stuck if the answer says so.
spec fn marks_only_answered_valve(
  before: Works,
  after: Works,
  plumber: Str,
  order: Int,
  position: Position,
) -> Bool {
  every name: Text {
    after.stuck.has(name) == before.stuck.has(name)
      or (position is :stuck | :passing and before.has_asked(plumber, name, order))
  }
    and every name: Text {
      after.jammed.has(name) == before.jammed.has(name) or before.has_asked(plumber, name, order)
    }
}

// Whether the call still has a plan, and is narrowed. If it was already, and the plan is the same,
// nothing has changed. Any outgoing plan is the one that it was behind.
pub spec fn records_narrowing(before: Works, after: Works, id: Int) -> Bool {
  before.calls.get(id) is some(earlier)
    and after.calls.get(id) is some(call)
    and call.stage is :planned(_)
    and (call.outgoing is none
      or every name: Text { call.is_behind(name) == earlier.is_behind(name) })
    and call.is_narrowed
    and (not earlier.is_narrowed or call.stage != earlier.stage or identical(after, before))
}

// Whether the valve counts as open and not stuck, and any call that had charge of it has an order.
pub spec fn records_freeing(before: Works, after: Works, name: Text) -> Bool {
  not after.stuck.has(name)
    and not after.was_left_closed(name)
    and (not before.valves.has(name) or after.valves.get(name)?.call == before.valves[name].call)
}

// Whether the valve has left the jammed ones, and a call that's new and has ended is to reopen it.
pub spec fn records_retry(
  pipework: Pipework,
  before: Works,
  after: Works,
  name: Text,
  id: Int,
) -> Bool {
  not after.jammed.has(name)
    and not before.calls.has(id)
    and after.valves.get(name) is some(valve)
    and valve.call == id
    and valve.step is :opening(_)
    and after.calls.get(id) is some(call)
    and call.stage is :ended
    and any link in pipework.links { link.valve == name and link.from == call.pipe }
}
