# Notes

## Open questions
There are none.

## Rules that must always hold
1. I'm told that my pipe is isolated only when every path to it, from every tank, goes through a valve that's confirmed closed.
2. Once my pipe is isolated, it stays isolated until I end or cancel my repair, or anyone reports one of the valves that isolate it as `PASSING`. That holds even if I narrow my plan: I get the new plan's `CLOSE`s and stay `ISOLATED`, and the `REOPEN`s for my outgoing plan wait until the whole new one is confirmed closed.
3. Nobody is told to reopen a valve that my repair relies on, whoever finishes or cancels.
4. The list of dry apartments has every apartment without water, and no other.
5. No valve is forgotten. If it was closed, or may have been, a call stays open until someone confirms that it's open, or it's in `JAMMED`.
6. What the server has confirmed survives a lost connection, a crash and a power cut.
7. A call's or an order's number is never reused, so a late or repeated request can't be taken for a newer one.
8. Only I can answer my orders, or change or end my calls, since that could flood me while I work. But anyone's `PASSING` can take away my isolation. A valid request of mine is never refused. One on a connection that's been replaced isn't valid.
9. I'm told of each of my orders, and of each other order that holds my repair up, even if it's on another of my calls.
10. Once I've signed in and been shown my notices, nothing from my earlier connections changes anything.
11. A drawing is replaced only by a request that names its number, and that number is never given to another.
12. If a valve fails after my pipe was isolated, I'm not shown `ISOLATED` behind it until it's freed and confirmed closed again. I have an `ALARM` for as long as I'm not isolated.
13. Nobody is told to reopen any valve of the plan that I lost that way until I end my repair. Once I've been isolated, the same goes for every plan that a passing valve takes from me, even one that wasn't fully closed yet, and whether or not I narrow my plan.
14. Once I've narrowed my plan and every order has been carried out, my call keeps no valve shut that isn't needed. A lost plan's valves count as needed, and so does whatever an `ALARM` relies on.
15. If nobody sends `NARROW`, no plan is narrowed, and no valve is offered for reopening until its call ends.
16. While I have an `ALARM`, my call has no `REOPEN`. If my pipe is still dry, carrying out every `REOPEN` in the tower would leave it dry.
17. No new drawing makes the server forget a stuck, passing or jammed valve.

The server believes a restored backup, so these hold again only after README.md's steps for one.

## Other rules
- Water can flow either way through any pipe, and every tank is full. Heights and check valves aren't modeled.
- An apartment draws from one pipe. One with two supplies can be drawn as two, such as `12A.kitchen` and `12A.bath`.
- A valve is known by its name, so it stays stuck or jammed wherever a new drawing puts it.
- Two drawings are the same if they have the same pipes, links and apartments, each in the same order, and each link's ends the same way round. An empty drawing counts as a drawing, so after `LOAD 0` it takes a `REPLACE` to load another.
- A drawing that was saved before drawings had numbers is number 1.
- A drawing is refused if some pipe has no path from a tank, since that pipe would count as isolated with nothing closed.
- A lost connection ends no call or order.
- A token stands for one person, so two people who share one replace each other's connections, and could both act on the same order.
- Names in `TOKENS` are compared exactly, so `Ann` and `ann` are two plumbers. To change a plumber's token, replace it, since the old and the new can't both be listed.
- Signing in ends no call or order, and never waits for the earlier app. It does wait for changes that are being saved. It works on a full disk, but gets `ERR down` while a failing disk leaves it unknown whether a change was saved.
- The server doesn't refuse requests that were sent before `HELLO`'s `OK`, and the last `HELLO` to arrive wins. It's up to an app to wait.
- A request that took effect just before its connection was replaced gets its own reply, and then `ERR replaced`.
- A valve has one order at a time. Other repairs that need it wait for the answer, even if its call was canceled, or go round it with `AVOID`.
- A repair that needs a valve which was already offered for reopening halts that offer, and waits for its answer. A halted order comes back if it's needed again before it's answered.
- An order that's answered with the valve unmoved is given again, under a new number, if it's still needed.
- A valve that's both passing and jammed has no call, unless it still has an order from before its leak was reported.
- The order that follows `FREED` is an order to close, even if it's halted, and so is a plan's order for a jammed valve. Either may be answered `stuck`, which says that the valve stands open, and neither may be answered `jammed`.
- A repair relies on a lost plan's valves staying as they are. Nobody is told to close one that's open, unless a plan has it. One that had already been offered for reopening stays halted until the repair ends. If it's answered `jammed`, a `RETRY` is accepted, but its order starts as a `HALT` too.
- The nearest closed valves that an `ALARM` relies on are chosen again after every change, and may include a jammed one, whose `RETRY` then starts as a `HALT`. The repair gets no `WAITING` for one that isn't in its plan.
- `RETRY`'s call counts toward the 32. Its pipe may be a tank, or one that the plumber is already repairing.
- A valve that a wider plan no longer needs stays closed until the repair ends, unless its call has been narrowed. A narrowed call gives up each closed valve as soon as it doesn't rely on it, even if its plan widens again or it's blocked, but none during an `ALARM`. A shared valve passes to the oldest repair that relies on it, and is reopened by the last that has charge of it.
- Any plumber may free a stuck valve. Blocked repairs are then planned again, and other plans stay as they are.
- `NARROW` can widen a plan that had fallen back on an avoided valve, if there's now a way round.
- `AVOID` never brings back a valve that the call avoided earlier, and is refused if there's no other way round. If the way round sticks later, and that would block the repair, the plan takes the nearest valves, however many of them were avoided. A later `AVOID` can keep the ones that it does use.
- Apartments and a plan's valves are listed in the drawing's order.
