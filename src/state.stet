// What's saved.
import server/saved_state
import server/store
import ./notices { Notice }
import ./pipework { Pipework }
import ./protocol { Command }
import ./rejection { Rejection }
import ./works { CallId, Works }

// The pipework is large and seldom changes. In a row of its own, it's only written when it does.
const drawn = "pipework"

// A connection that has signed in. Each plumber's are numbered in turn, and only the latest counts.
pub type Login { pub readonly plumber: Text, number: Int }

// The plumber has since signed in on another connection.
pub data Replaced {}

pub type State {
  drawings: store.Table<Text, Frozen<Pipework>> = store.Table(max_rows: 1),
  last_drawing: Int = 1,  // Its number, if there is one. One that was saved without a number is 1.
  works: Works = Works.new(),
  pub readonly revision: Int = 0,  // Connections watch this, to know when there may be news.

  // The number of each plumber's latest login. No connection outlives the process, so it isn't
  // saved. It's in the store so that a login takes its turn among the changes.
  logins: store.Table<Text, Int, store.Unsaved> = store.Table(),
}

pub State is store.Tables

pub State is saved_state.Stored {
  fn rules(before: State, after: State, edit _tx: saved_state.Tx) {
    proved require if before.is_valid() { after.is_valid() }
    proved require works.keeps_numbers(before.works, after.works)
    proved require keeps_avoiding(before, after)
    proved require works.keeps_lost_plans(before.works, after.works)

    // The drawing is fixed while any call is open, and so is an isolated repair until it's ended or
    // one of its valves fails.
    proved require before.works.calls.is_empty() or identical(after.drawings, before.drawings)
    proved require every id, _ in before.works.calls {
      works.keeps_isolation(before.works, after.works, id)
        or after.works.is_narrowed_and_isolated(id)
        or not after.works.is_under_way(id)
        or works.loses_plan(before.works, after.works, id)
    }

    // A number stands for one drawing, and is never given to another.
    proved require keeps_drawing(before, after) or has_next_drawing(before, after)

    // No new drawing makes the server forget a bad valve.
    proved require keeps_drawing(before, after) or keeps_bad_valves(before, after)

    // A login that has been replaced never counts again.
    proved require every login: Login {
      after.has_replaced(login) or not before.has_replaced(login)
    }

    // Otherwise the apps wouldn't hear of the change.
    proved require after.revision > before.revision or has_same_tower(before, after)
  }
}

// Whether every plan is right for the saved pipework, and every order that's due has been given,
// under a number of its own.
spec fn State.is_valid(self) -> Bool {
  has_right_plans = if @drawings.row(drawn) is some(pipework) {
    @works.suits(pipework.value) and @works.minds_stuck_valves(pipework.value)
  } else {
    @works.calls.is_empty() and @works.stuck.is_empty() and @works.jammed.is_empty()
  }

  has_right_plans
    and @works.is_settled()
    and @works.has_unique_orders()
    and @works.has_no_early_offer()
}

spec fn keeps_avoiding(before: State, after: State) -> Bool {
  if before.drawings.row(drawn) is some(pipework) {
    works.keeps_avoiding(pipework.value, before.works, after.works)
  } else {
    true
  }
}

spec fn keeps_drawing(before: State, after: State) -> Bool {
  identical(after.drawings, before.drawings) and after.last_drawing == before.last_drawing
}

spec fn has_next_drawing(before: State, after: State) -> Bool {
  after.drawings.row(drawn) is not none
    and after.last_drawing
      == if before.drawings.row(drawn) is none { 1 } else { before.last_drawing + 1 }
}

// Whether the same valves are stuck and jammed, and they're all in the drawing.
spec fn keeps_bad_valves(before: State, after: State) -> Bool {
  identical(after.works.stuck, before.works.stuck)
    and identical(after.works.jammed, before.works.jammed)
    and after.drawings.row(drawn) is some(pipework)
    and after.works.has_bad_valves_in(pipework.value)
}

spec fn State.has_replaced(self, login: Login) -> Bool {
  @logins.row(login.plumber) is some(latest) and login.number < latest
}

// Whether nothing but the logins has changed.
spec fn has_same_tower(before: State, after: State) -> Bool {
  identical(after, State { ..before, logins: after.logins })
}

pub proof fn new_state_is_valid() { claim State {}.is_valid() }

pub const database = saved_state.Database<State>.new()

pub fn State.is_current(self, login: Login) -> Bool {
  claim not (result and @has_replaced(login))

  @logins.get(login.plumber) == login.number
}

pub fn State.log_in(edit self, plumber: Str) -> Login {
  claim result.plumber == plumber and @is_current(result)
  claim has_same_tower(old self, self)

  // It replaces the plumber's earlier login, and nobody else's.
  claim every login: Login {
    if (old self).is_current(login) {
      if login.plumber == plumber { @has_replaced(login) } else { @is_current(login) }
    }
  }

  number = (@logins.get(plumber) else 0) + 1
  @logins.put(plumber, number)
  Login { plumber, number }
}

pub fn State.check_current(self, login: Login) {
  if not @is_current(login) { fail Replaced {} }
}

// It's empty until an app has loaded one.
pub fn State.pipework(self) -> Frozen<Pipework> { @drawings.get(drawn) else Frozen.of(Pipework {}) }

pub fn State.drawing_number(self) -> Int? {
  claim if @drawings.row(drawn) is none { result is none } else { result == @last_drawing }

  if @drawings.has(drawn) { @last_drawing } else { none }
}

fn State.has_drawing(self, pipework: Pipework) -> Bool {
  claim result == (@drawings.row(drawn) is some(saved) and saved.value == pipework)

  @drawings.has(drawn) and @pipework().value == pipework
}

pub fn State.notices_for(self, plumber: Str) -> List<Notice> {
  claim every number: Int {
    result.has(:drawing(number)) == (@drawing_number() == number)
  }

  claim result.has(:dry(@pipework().value.dry_apartments(@works.shut_now())))
  claim result.any(notice => notice is :forecast(_)) and result.any(notice => notice is :stuck(_))
  claim result.any(notice => notice is :jammed(_))
  claim every notice in result { notice.is_exact(@pipework().value, @works) }
  claim if @is_valid() {
    every notice in result { notice.is_safe(@pipework().value, @works) }
  }

  claim every notice in result { notice.is_accurate(@pipework().value, @works, plumber) }
  claim every id, call in @works.calls {
    if call.plumber == plumber {
      notices.covers_call(result, @works, id)
        and notices.covers_plan(result, @works, id)
        and notices.covers_alarm(result, @works, id)
    }
  }

  notices.for_plumber(@drawing_number(), @pipework().value, @works, plumber)
}

// Every app may load the drawing as it starts, so the same one is accepted at any time. Another
// may be an outdated copy.
pub fn State.load(edit self, login: Login, take pipework: Pipework) {
  claim if (old self).is_valid() {
    succeeds
      == ((old self).is_current(login)
        and ((old self).drawing_number() is none or (old self).has_drawing(pipework)))
  }

  claim if succeeds { has_loaded(old self, self, pipework) } else { identical(self, old self) }

  @check_current(login)
  if @has_drawing(pipework) { return }
  if @drawing_number() is not none { fail Rejection.different }
  @change_drawing(pipework)
}

// A request that's sent twice finds its own drawing, under a later number than it names.
pub fn State.replace_drawing(edit self, login: Login, number: Int, take pipework: Pipework) {
  claim succeeds
    == ((old self).is_current(login)
      and ((old self).has_drawing(pipework)
        or ((old self).drawing_number() == number
          and old @works.calls.is_empty()
          and (old @works).has_bad_valves_in(pipework))))
  claim if succeeds { has_loaded(old self, self, pipework) } else { identical(self, old self) }

  @check_current(login)
  if @has_drawing(pipework) { return }
  if @drawing_number() != number { fail Rejection.outdated }
  @change_drawing(pipework)
}

// Whether the drawing is now this one. If it was already, nothing has changed. Otherwise it has the
// next number, and every stuck or jammed valve.
spec fn has_loaded(before: State, after: State, pipework: Pipework) -> Bool {
  if before.has_drawing(pipework) { return identical(after, before) }
  after.has_drawing(pipework)
    and has_next_drawing(before, after)
    and (after.is_valid() or not before.is_valid())
    and identical(after.logins, before.logins)
    and identical(after.works.calls, before.works.calls)
    and identical(after.works.valves, before.works.valves)
    and keeps_bad_valves(before, after)
}

fn State.change_drawing(edit self, take pipework: Pipework) {
  @works.check_new_pipework(pipework)
  @last_drawing = (@drawing_number() else 0) + 1
  @drawings.put(drawn, Frozen.of(pipework))
  @revision += 1
}

// Whether the command has to be accepted. Any other has to be refused.
spec fn State.allows(self, pipework: Pipework, plumber: Str, command: Command) -> Bool {
  match command {
    :repair(pipe) => @works.may_open(pipework, plumber, pipe)
    :answer(order, position) => @works.may_answer(plumber, order, position)
    :end(call) => @works.is_owner(plumber, call)
    :avoid(call, valve) => @works.may_avoid(pipework, plumber, call, valve)
    :narrow(call) => @works.may_narrow(plumber, call)
    :passing(valve) => @works.counts_as_closed(valve)
    :free(valve) => @works.may_free(valve)
    :retry(valve) => @works.may_retry(plumber, valve)
  }
}

// Returns the call that the command opened, if it's one that does.
pub fn State.run(edit self, login: Login, command: Command) -> CallId? {
  claim if (old self).is_valid() { @is_valid() }
  claim keeps_avoiding(old self, self)
  claim if (old self).is_valid() {
    succeeds
      == ((old self).is_current(login)
        and (old self).allows((old self).pipework().value, login.plumber, command))
  }

  claim if fails { identical(@works, old @works) }
  claim (old self).is_current(login) or identical(self, old self)
  claim identical(@logins, old @logins) and keeps_drawing(old self, self)

  // An accepted command does what it says.
  claim if (old self).is_valid() and succeeds {
    match command {
      :repair(pipe) => result is some(id)
        and not (old @works).calls.has(id)
        and @works.is_owner(login.plumber, id)
        and @works.is_under_way(id)
        and @pipework().value.pipes.get(@works.calls[id].pipe)?.name == pipe
      :answer(order, position) => works.records_answer(old @works, @works, order, position)
      :end(id) => not @works.is_under_way(id)
      :avoid(id, valve) =>
        @works.calls.get(id) is some(call) and call.avoided.has(valve) and not call.plan_has(valve)
      :narrow(id) => works.records_narrowing(old @works, @works, id)
      :passing(valve) => @works.stuck.has(valve)
      :free(valve) => works.records_freeing(old @works, @works, valve)
      :retry(valve) => result is some(id)
        and @works.is_owner(login.plumber, id)
        and works.records_retry(@pipework().value, old @works, @works, valve, id)
    }
  }

  // A repair stays under way until its own plumber ends it. If it's isolated it stays so too,
  // unless one of its valves is reported as passing.
  claim every id, call in old @works.calls {
    (command == :end(id) and call.plumber == login.plumber)
      or ((works.keeps_isolation(old @works, @works, id)
          or (command == :narrow(id) and @works.is_narrowed_and_isolated(id))
          or (command is :passing(valve) and call.is_behind(valve)))
        and @works.is_under_way(id) == (old @works).is_under_way(id))
  }

  // Only its own plumber's NARROW narrows a call, and one that's accepted always plans it again.
  claim if succeeds and command is :narrow(_) { Works.narrow returned _ }
  claim every id: Int {
    works.keeps_narrowed(old @works, @works, id)
      or (command == :narrow(id) and (old @works).is_owner(login.plumber, id))
  }

  // Only the plumber who has a valve's order can say how it stands.
  claim every name: Text {
    works.keeps_position(old @works, @works, name)
      or command == :free(name)
      or command == :retry(name)
      or (command is :answer(order, _) and (old @works).has_asked(login.plumber, name, order))
  }

  // A valve counts as stuck from when it's reported so until it's freed.
  claim every name: Text {
    @works.stuck.has(name) == (old @works).stuck.has(name)
      or command == :free(name)
      or command == :passing(name)
      or (command is :answer(order, :stuck | :passing)
        and (old @works).has_asked(login.plumber, name, order))
  }

  // A repair that has been isolated loses a plan when one of its valves is reported as passing, and
  // at no other time.
  claim match command {
    :passing(valve) if succeeds => works.records_lost_plans(old @works, @works, valve)
    :answer(order, :passing) if succeeds => any valve: Text {
      (old @works).has_order(valve, order) and works.records_lost_plans(old @works, @works, valve)
    }
    else => works.loses_no_plan(old @works, @works)
  }

  // A valve counts as jammed from when it's reported so until its next answer, or a retry.
  claim every name: Text {
    @works.jammed.has(name) == (old @works).jammed.has(name)
      or command == :retry(name)
      or (command is :answer(order, _) and (old @works).has_asked(login.plumber, name, order))
  }

  @check_current(login)
  plumber = login.plumber
  pipework = @pipework()
  @revision += 1
  match command {
    :repair(pipe) => return @works.open_call(pipework.value, plumber, pipe)
    :answer(order, position) => @works.answer(pipework.value, plumber, order, position)
    :end(call) => @works.end_call(pipework.value, plumber, call)
    :avoid(call, valve) => @works.avoid(pipework.value, plumber, call, valve)
    :narrow(call) => @works.narrow(pipework.value, plumber, call)
    :passing(valve) => @works.report_passing(pipework.value, valve)
    :free(valve) => @works.free(pipework.value, valve)
    :retry(valve) => return @works.retry(pipework.value, plumber, valve)
  }

  none
}
