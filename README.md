# Which Valves to Close

This is a TCP server that plans water shutoffs for the repairs in an apartment tower. With roof tanks and looped pipes, isolating one leak can take several valves, and two plumbers may need the same ones at once. The server tells each plumber which valves to close, finds others if one sticks, names the apartments that lose water, and says which valves can reopen afterward.

It makes three promises, and "What's proved" says how far each one goes:

1. A pipe is declared isolated only when confirmed closures cut every path from every tank.
2. No valve is offered for reopening while another repair still needs it shut, even after a cancellation.
3. The list of dry apartments is exact.

## Running it

Build the server, and start it with two plumbers:

    stet build
    TOKENS=ann:0123456789abcdef,bo:fedcba9876543210 tmp/main --listen 127.0.0.1:7000 --data data

Connect with any client that sends lines, such as `nc 127.0.0.1 7000`, and type the lines that are marked `>`, without the mark. Have the first one ready, since it has to come within 10 seconds.

In this example, Ann describes a tower of two apartments, and repairs the pipe that feeds 3A. The nearest valve won't close, so the server sends her to the one above it, and 4A loses its water too.

```text
> HELLO 0123456789abcdef
  STUCK
  JAMMED
  DRY
  FORECAST
  OK
> LOAD 7
> TANK roof
> PIPE riser
> PIPE branch
> VALVE main roof riser
> VALVE floor3 riser branch
> APARTMENT 4A riser
> APARTMENT 3A branch
  DRAWING 1
  OK
> REPAIR branch
  CLOSING 1 branch
  PLAN 1 floor3
  AFFECTS 1 3A
  CLOSE 1 1 floor3
  FORECAST 3A
  OK 1
> ANSWER 1 stuck
  ANSWERED 1 1
  PLAN 1 main
  AFFECTS 1 4A 3A
  CLOSE 1 2 main
  STUCK floor3
  FORECAST 4A 3A
  OK
> ANSWER 2 closed
  ANSWERED 1 2
  ISOLATED 1 branch
  DRY 4A 3A
  OK
> END 1
  ENDED 1 branch
  REOPEN 1 3 main
  FORECAST
  OK
> ANSWER 3 open
  FINISHED 1
  ANSWERED 1 3
  DRY
  OK
```

### Settings

`TOKENS` lists the plumbers, as `name:token` pairs with commas between them. It can also be a JSON object that maps each token to a name, as in `TOKENS='{"0123456789abcdef":"ann"}'`. Make each token from 16 random bytes and write it in hex, since `HELLO` takes one word. Each plumber needs their own token and their own name. If a name has more than one token, the server says which name, and exits with status 2.

Everything is saved in the `--data` folder before anyone is told of it. After the first start, also set `DATA_THERE=1`, or a missing folder is taken for a tower with every valve open. There's no TLS, so use a network that you trust.

## How a repair works

An app describes the tower's tanks, pipes, valves and apartments in a **drawing**. For each repair, a plumber opens a **call**, and the server makes it a **plan**, which is the nearest valves that cut its pipe off from every tank.

The server gives a numbered **order** for each valve that has to be turned, and the plumber answers with how they left it. A valve is *confirmed closed* from when it's answered `closed` until it gets another order or is found to leak. Once its whole plan is confirmed closed, the repair is **isolated**, and work can begin. When the plumber ends the repair, they get orders to reopen its valves, and the call is finished once it has none left.

Repairs share valves, but only one plumber is sent to each. A call **has charge of** a valve from its first order for it until the valve is reported open, stuck or jammed, or passes to another call. Only that call gets the valve's orders, and any other that needs it waits for the answer.

A valve can fail in three ways. A **stuck** one stands open and won't close, a **passing** one is wound shut but lets water by, and a **jammed** one is shut and won't open. Plans go round the stuck and passing ones. If a passing valve leaves an isolated repair unprotected, the repair gets an **alarm**, since its pipe may be cut open.

### What a repair relies on

Nobody is told to reopen a valve that a repair **relies on**. Until it ends, a repair relies on:

- **Its plan.**
- **Each plan that it has lost.** If a repair is isolated or has been, it *loses* a plan when one of that plan's valves is reported as passing. It goes on relying on all of them, including the passing one.
- **Its outgoing plan.** Once a bad valve is mended, a plumber can *narrow* their call, which moves it back to the nearest valves. If the repair was isolated, the plan that it was behind becomes its outgoing plan, until every valve of the new one is confirmed closed.
- **During an alarm, every valve in its call's charge,** even if it's narrowed or blocked.
- **During an alarm, its barrier.** That's the nearest valves that keep its pipe dry. They're chosen as for a plan, but from all the valves that count as closed, whoever closed them and even if the plumber had asked to avoid them.

When a call is done with a closed valve, the valve passes to the oldest repair that relies on it, and is only offered for reopening if there's none. An offer that has already been made is halted for as long as a repair relies on its valve.

## The protocol

### Requests

A request is one line of words, and the first is in capitals. Spaces or tabs separate them, and the line ends with a line feed, which may follow a carriage return. The server's lines end with a line feed alone.

Each request gets one reply, `OK` or `ERR reason`. src/rejection.stet explains the reasons, and a refused request changes nothing. The server closes the connection after `ERR token`, `ERR syntax`, `ERR replaced` (see "Reconnecting"), `ERR full` (too many connections) and `ERR down` (the request may or may not have been saved).

| Request | Meaning |
|-|-|
| `HELLO token` | Signs in, and replaces the plumber's earlier connection. It has to come first, within 10 seconds. |
| `LOAD n` | The next n lines are the first drawing. Once there is one, any other gets `ERR different`. |
| `REPLACE number n` | The next n lines replace the drawing that has this number. The refusals, in order, are `ERR outdated` if there's no drawing or that isn't its number, `ERR busy` if a call is open, and `ERR missing_valve` if the new one lacks a valve that's in `STUCK` or `JAMMED`. |
| `REPAIR pipe` | Opens a call. The reply is `OK call`. |
| `ANSWER order closed`, `open`, `stuck`, `passing` or `jammed` | Says how you left an order's valve. Don't touch it afterward. An order can be answered only once. |
| `PASSING valve` | Says that a closed valve lets water by. It gets `ERR not_closed` unless `DRY` counts the valve as closed, as it does one that's jammed or has an order to reopen, but none that's in `STUCK`. |
| `AVOID call valve` | Widens your plan past a valve that nobody is closing. |
| `NARROW call` | Moves your plan to the nearest valves that work now. The refusals, in order, are `ERR no_call`, `ERR not_yours`, and `ERR no_plan` if the call is blocked or has ended. |
| `END call`, `CANCEL call` | Ends the repair. The two do the same. |
| `FREED valve` | Says that a valve in `STUCK` works again. It gets `ERR busy` while the valve has an order. |
| `RETRY valve` | Asks for an order to reopen a jammed valve. The reply is `OK call`. The refusals, in order, are `ERR not_jammed`, `ERR busy` if a call has charge of the valve, and `ERR too_many`. |
| `PING` | Does nothing. |

### Drawings

A drawing's lines are `TANK name`, `PIPE name`, `VALVE name from to`, `JOINT from to` (a link with no valve) and `APARTMENT name pipe`. Declare a pipe or a tank before you use it. A bad drawing gets `ERR drawing line fault` before any other refusal, and src/drawing.stet explains the faults. One that's the same as the current one always gets `OK` and changes nothing, so `LOAD` and `REPLACE` are safe to send twice.

Any plumber may send `REPLACE`, but it's a person's decision, and never something that an app sends as it starts. An app that gets `ERR different` or `ERR outdated` should tell its plumber, since its copy may be the one that's out of date.

To remove or rename a valve that's in `STUCK`, first send `FREED`. For one that's in `JAMMED`, first send `RETRY`, and answer `open`. A valve that's in both needs both. The server then takes it for a good one, under any name.

### Notices

A notice is a line that tells an app how things stand. Notices can come at any time, and an app that has its reply has had all the notices up to then. Each replaces the last one on the same subject. After `HELLO`, an app gets all that still apply, so it should forget the notices that it had before.

| Notice | Meaning |
|-|-|
| `DRAWING number` | The number of the drawing, once there is one. They're numbered 1, 2, 3 and so on. |
| `CLOSING call pipe` | The pipe isn't isolated, since some of the plan's valves aren't confirmed closed yet. |
| `ISOLATED call pipe` | Work can begin. After `NARROW`, it can come with orders to close. |
| `BLOCKED call pipe` | No working valves can isolate the pipe, so there's no plan. |
| `ALARM call pipe` | The pipe was isolated, and now isn't, so stop work. It comes beside `CLOSING` or `BLOCKED`, and applies until the call's next `ISOLATED`, `ENDED` or `FINISHED`. |
| `ENDED call pipe` | The repair is over, but it has orders to answer. |
| `FINISHED call` | Nothing is left of the call. |
| `PLAN call valve…` | The valves that isolate the pipe once they're closed. |
| `AFFECTS call apartment…` | The apartments that this plan cuts off by itself. |
| `CLOSE call order valve` | Close this valve, and answer. |
| `REOPEN call order valve` | Open this valve, and answer. |
| `HALT call order valve` | The order has been overtaken. Leave the valve as it is, and answer how it stands. |
| `ANSWERED call order` | The order is over. |
| `WAITING call valve plumber` | The plan needs a valve whose order belongs to another call. `CLEARED call valve` ends the wait. A space or a control character in the plumber's name is sent as `_`. |
| `DRY apartment…` | The apartments in the whole tower that have no water, going by the answers so far. |
| `FORECAST apartment…` | Those that will have none once every order is carried out, including a `REOPEN` that waits for a narrowed plan to be closed. A closed valve that an `ALARM` relies on counts as staying closed. Two plans together can cut off more than each does alone. |
| `STUCK valve…` | The valves that won't close, or let water by. Plans go round them, and `DRY` and `FORECAST` count them as open. |
| `JAMMED valve…` | The valves that are shut and won't open. `DRY` and `FORECAST` count them as closed, unless they're also in `STUCK`. |

### Narrowing a plan

`FREED` leaves a plan that went round the valve as it is. To give the neighbors their water back, its plumber sends `NARROW`. The repair is planned again, round the call's avoided valves as usual. The new valves get `CLOSE`, and an order to close that's no longer needed gets `HALT`. It counts as narrowing the call even if the plan comes out the same. A second one straight after changes nothing, so `NARROW` is safe to send twice.

Each of the call's closed valves that no repair relies on then gets a `REOPEN`, without waiting for `END`, and so does one whose halted order is answered `closed`. The repair stays under way. One that another repair relies on passes to that repair.

**A repair that's isolated stays `ISOLATED`.** The valves of its outgoing plan only get their `REOPEN`s once every valve of the new one is confirmed closed. If a new valve sticks, it's planned again as usual. If an outgoing one is reported as passing meanwhile, it gets `ALARM`, and has lost that plan.

A lost plan's valves are never reopened by `NARROW`. A repair that has an `ALARM` keeps its other valves too, until the `ALARM` is over.

### A valve that lets water by

Any plumber may report one, by `PASSING` or in answer to any order. It joins `STUCK`, and every repair whose plan has it is planned again. After `PASSING`, any order for the valve stays, with its number, and a jammed valve stays in `JAMMED`. A repair that was isolated, and now isn't, gets `ALARM`. An app that's offline, or is sending a drawing, hears of it late, so whoever reports a valve should also warn anyone who's working behind it.

No valve gets a `CLOSE` just because an `ALARM` relies on it. **If water already reaches the pipe, it has no barrier, so other calls' valves reopen as usual,** even if that lets more water in.

The passing valve is still wound shut. Like any closed valve, it stays in a call's charge, passes to the oldest repair that relies on it, and is offered for reopening in the end. While it's in `STUCK`, answering `closed` means `passing`, and answering `open` leaves it there. After `FREED`, the call that has charge of it gets a `CLOSE` if any plan has the valve, or else a `HALT`, and it counts as open until that's answered, unless it's also jammed.

### A valve that won't reopen

Answer its order with `jammed`. That only answers an order to reopen, halted or not, and any other gets `ERR not_reopening`. The call gives up the valve, so it can finish, and the drawing can be replaced. The new drawing has to have the valve, which stays in `JAMMED`.

A jammed valve isolates nothing until somebody has looked at it again, so a plan that has it gets the usual `CLOSE`. Any other answer for the valve takes it out of `JAMMED`.

**Never force a jammed valve without a `REOPEN` for it,** since somebody may be working behind it, or be about to. Any plumber may send `RETRY` to get one. That takes the valve out of `JAMMED`, and opens a call of theirs that's already `ENDED`, on the valve's `from` pipe. Like any order, this one can be halted, so go by the notices and not by the `OK`. If the valve still won't open, answer `jammed` again.

### Reconnecting

A plumber has one connection at a time. When a `HELLO` succeeds, their earlier connection is sent `ERR replaced`, whether or not it has asked for anything, and is closed. Each request on it either shows in the notices before the new `OK`, or never takes effect.

- Wait for `HELLO`'s `OK` before sending anything else. The server doesn't enforce this. If an app sends `HELLO` and an `ANSWER` together, and both are held up, they replace the plumber's newer connection and the stale answer counts. A pipe could then be declared isolated behind a valve that has since been opened.
- After `ERR replaced`, don't reconnect until the plumber asks to, or two devices would keep replacing each other.

### When a reply doesn't come

An `ANSWER`, `END` or `CANCEL` that gets no reply, or `ERR down`, may have taken effect. So keep the plumber away from that valve or pipe until the next `HELLO` gets its `OK`, and then go by the notices. Don't send the old answer again, since the valve may have been turned meanwhile. If the order is still there, ask the plumber afresh.

The same goes for `PASSING`, `RETRY` and `NARROW`. Send `PASSING` again if the valve isn't in `STUCK`, since others may still be shown `ISOLATED` behind it.

## Limits

### Sizes and times

- One server holds one tower. Its drawing has at most 20,000 lines and 1,000 loops.
- A name in a drawing has up to 32 ASCII letters, digits and `-_./`, and a line that you send has up to 256 bytes.
- A plumber may have 32 open calls, and one repair under way on each pipe.
- A connection is closed without a reply if it's silent for a minute in the middle of a request, or takes five minutes over one.

### How someone could still be flooded

- The server believes its data folder. One that was copied after a crash may be cut short, and is then taken for an earlier state with no warning, so it needs the steps under "Restoring a backup" too.
- A drawing whose count is too low is saved without its last lines, which may hide a bypass. It gets `OK`, and only the next line gets `ERR syntax`. No request reads the drawing back.
- Whoever reports a leak isn't told whom to warn, since no request shows another plumber's repairs.
- A `PASSING` that can't be saved raises no `ALARM`, so the repairs behind that valve are still shown `ISOLATED`.
- An app's notices wait while it's sending a drawing, so an `ALARM` can be five minutes late.
- While a narrowed repair is behind its outgoing plan, no notice names the valves that isolate it. `PLAN` shows the new ones, which may still be open.
- A plan leaves out the valves that lead only to dead ends, such as an apartment's own stopcock. The water that's standing in those can still drain back to the repair.
- Only the app can prevent a stale `HELLO` and `ANSWER` from counting, as "Reconnecting" explains.

### How neighbors could stay dry, or work be held up

- A lost plan's valves stay shut until the repair ends, even once everything has been mended.
- `AVOID` can't be taken back. The wider plan stays, even if the avoided valve is closed after all.
- If there's no way round all of a call's avoided valves, a stuck valve or a `NARROW` may bring back more of them than are needed, even one that the plan was doing without.
- A valve that's both passing and jammed counts as closed once it's freed, and nobody is asked to look. If whoever mended it left it open, `DRY` is wrong.
- `FORECAST` counts a jammed valve as staying shut while its order to close is halted, though answering that with `closed` brings a `REOPEN`.
- Neither calls nor orders expire, so an absent plumber's order can hold up a repair indefinitely if there's no way round its valve. To take over their calls, sign in with their token. Calls are kept under the plumber's name, so if that has left `TOKENS`, put it back first.

## Restoring a backup

The server believes a restored backup. It would declare pipes isolated behind valves that have since been opened, even for new repairs, and it gives out the numbers of calls, orders and drawings again. So before work resumes:

1. Tell every plumber, in person or by phone, to stop work and to seal any pipe that they've opened. No `ISOLATED` can be trusted, and the water is about to come back.
2. Close every app, and have it forget its notices and any request that it hasn't had a reply to.
3. Start the server on the backup, with a `--listen` address that the apps can't reach.
4. Sign in with each plumber's token, and `END` all their calls. If the backup has calls under a name that has left `TOKENS`, put the name back first.
5. Go to every valve in the tower, and open it, since the server doesn't know of those that were closed after the backup. If one won't open, or has to stay closed, hold off until it can be opened. For one that's in `JAMMED`, get a `REOPEN` first, by `RETRY`, or if it has a `HALT`, by answering that with `closed`.
6. Sign in as each plumber again, and answer all their orders with `open`. Nobody should have a call left, and `JAMMED` should be empty.
7. Send `FREED` for any valve in `STUCK` that has been mended, removed or renamed. `LOAD` the drawing of the tower as it is today. If that gets `ERR different`, `REPLACE` the server's. The server has forgotten any valve that was found passing after the backup, so tell every plumber to answer `passing` when they're asked to close one of those.
8. Restart the server on its usual address. Each plumber opens a new call, and waits for its `ISOLATED`.

## What's proved

The proofs hold for any pipework and any sequence of requests, starting from an empty data folder. They take the drawing as true, and each answer as still true when it arrives, and they assume that the store works. `stet prove --list-claims` prints the exact claims.

### The three promises

**A pipe is declared isolated only when confirmed closures cut every path from every tank.** A valve only becomes confirmed closed when the plumber who has its order says so. An isolated repair stays so, even through `NARROW`, until its own plumber ends it or anyone sends `PASSING` for a valve that isolates it. A repair has an `ALARM` exactly when it has been isolated, isn't now and hasn't ended.

**No valve is offered for reopening while a repair relies on it,** whoever else has finished or canceled. That covers everything under "What a repair relies on", though it's only tested that a barrier has the nearest valves. A repair remembers each plan that it has lost, and only loses one to a passing valve. A call that has an `ALARM` has no `REOPEN`, and if its pipe is dry, carrying out every `REOPEN` in the tower would leave it dry.

**The list of dry apartments is exact.** `DRY` has just the apartments that no tank can reach, with each valve as a plumber last reported it, and with stuck, jammed and freed ones counted as the protocol says. `AFFECTS` has just those that its plan cuts off. `FORECAST` has just those that all the plans cut off, together with the valves that are jammed or staying closed.

### Also proved

- **Plans work.** No plan has a stuck valve, and `BLOCKED` means that no set of working valves would do. `AVOID` never brings back a valve that the call has avoided, and nothing else does while there's a way round them all.
- **No valve is forgotten.** One that's closed, or may be, is always in an open call's charge or in `JAMMED`. Each valve of a plan is closed or has an order. Once a repair ends, each of its valves has an order or passes to another repair.
- **A bad valve stays on record.** It's in `STUCK` from its report until it's freed, and in `JAMMED` from its report until its next answer or a `RETRY`. No new drawing changes either list.
- **Narrowing leaves no spare valve.** Once every order in the tower has been answered, a narrowed call has charge only of valves in its plan or a lost one, unless it has an `ALARM`. A call that isn't narrowed has no order to reopen until it has ended.
- **Numbers are never reused,** for calls, orders or drawings. An order stands for one valve, and can be answered only once. A drawing is replaced only by a `REPLACE` that names its number, and never while a call is open.
- **A plumber's notices are complete, and their own.** They have the drawing's number, and the status, plan, orders and waits of each of that plumber's calls, and of nobody else's.
- **Requests come from the right plumber.** Each is run for the plumber whose token signed in on its connection, and a change succeeds only if it's saved. After a new sign-in, nothing from that plumber's earlier connection changes anything.
- **Of the requests that are run, a valid one is never refused, and an invalid one is never accepted.** A refused one changes no call, valve or drawing. `State.run`, `State.load` and `State.replace_drawing` in src/state.stet say which are valid, and what each records.

The proofs start from a request that has been parsed, and stop at the notices, before those are turned into lines. They don't rule out a panic, which would close the connection, or a store that can't save. Nor do they cover a restored backup, or a data file that's cut short. As the server runs, it checks only that a drawing's links and apartments name its pipes, and that the saved calls and valves that it reads fit together.

### Only tested

- A model that tries every set of valves checks that plans and barriers are the nearest, and have no valve to spare.
- Random plumbers work in model towers, whose valves stick, pass and jam. They check that each refusal has the right reason, that a closed valve passes to the oldest repair that relies on it, that `RETRY` finds its valve in the drawing, and that all valves reopen in the end.
- Scenes run the whole server on a simulated network and disk. They check tokens, reading requests and drawings, sending the right lines to the right app, simultaneous requests, and surviving crashes and power cuts. They also check that the notices before `HELLO`'s `OK` have all that the earlier connection did, that data from earlier versions still opens, and that this page's example and its steps for a backup work.
- A script runs the built server on the largest drawing, with a full quota of repairs, 1,001 jammed valves, every plan narrowed and 31 alarms.

## Finding your way in the code

| Where | What |
|-|-|
| src/main.stet, src/talk.stet, src/plumbers.stet | Starting up, and one app's connection |
| src/protocol.stet, src/drawing.stet | Reading requests and drawings |
| src/state.stet | What's saved, and the rules for every change to it |
| src/works.stet, src/works/ | Calls, valves and orders. reliance.stet has the central idea, and terms.stet has the words that claims use |
| src/pipework.stet | Where water goes, and the nearest valves that stop it |
| src/notices.stet, src/feed.stet | What each app is told |
| src/main.tests, src/scenes/ | The scenes |
| src/state.tests, src/random_plumbers/ | The random plumbers |
| test/run.stet | The script |

To check a change, run `stet prove --thorough` and then `stet test --thorough --scripts`. NOTES.md has the rules that it has to keep.
