# Notes

README.md explains the words that are used here, under "How a repair works".

## Open questions
There are none.

## Rules that must always hold
1. I'm told that my pipe is isolated only when every path to it, from every tank, goes through a valve that's confirmed closed. One that has failed doesn't count until it's freed and confirmed closed again.
2. Once my pipe is isolated, it stays so, even if I narrow my plan, until I end or cancel my repair, or anyone reports one of the valves that isolate it as `PASSING`. I then have an `ALARM` for as long as I'm not isolated.
3. Nobody is told to reopen a valve that my repair relies on, whoever finishes or cancels. That covers my plan, my outgoing plan until the whole new one is confirmed closed, and every plan that I've lost, even one that wasn't fully closed yet. While I have an `ALARM`, my call has no `REOPEN`, and if my pipe is still dry, carrying out every `REOPEN` in the tower would leave it dry.
4. The list of dry apartments has every apartment without water, and no other.
5. No valve is forgotten. If it was closed, or may have been, a call stays open until someone confirms that it's open, or it's in `JAMMED`. No new drawing makes the server forget a stuck, passing or jammed valve.
6. What the server has confirmed survives a lost connection, a crash and a power cut.
7. The number of a call, an order or a drawing is never reused, so a late or repeated request can't be taken for a newer one. A drawing is replaced only by a request that names its number.
8. Only I can answer my orders, or change or end my calls, since that could flood me while I work. I do so on my latest connection, where a valid request is never refused. Once I've signed in and been shown my notices, nothing from my earlier connections changes anything.
9. I'm told of each of my orders, and of each other order that holds my repair up, even if it's on another of my calls.
10. Only my `NARROW` narrows my plan, or has my call offer a valve for reopening before it ends. Once I've sent it and every order has been carried out, my call keeps no valve shut that my repair doesn't rely on.

The server believes a restored backup, so these hold again only after README.md's steps for one.

## Other rules

### Water and drawings
- Water can flow either way through any pipe, and every tank is full. Heights and check valves aren't modeled.
- An apartment draws from one pipe. One with two supplies can be drawn as two, such as `12A.kitchen` and `12A.bath`.
- A drawing is refused if some pipe has no path from a tank, since that pipe would count as isolated with nothing closed.
- Two drawings are the same if they have the same pipes, links and apartments, each in the same order, and each link's ends the same way round. An empty drawing counts as a drawing, so after `LOAD 0` it takes a `REPLACE` to load another.
- A drawing that was saved without a number is number 1.
- A valve is known by its name, so it stays stuck or jammed wherever a new drawing puts it.
- Apartments and a plan's valves are listed in the drawing's order.

### Plumbers and connections
- A token stands for one person, so two people who share one replace each other's connections, and could both act on the same order.
- Names in `TOKENS` are compared exactly, so `Ann` and `ann` are two plumbers. To change a plumber's token, replace it, since the old and the new can't both be listed.
- Neither a lost connection nor a new sign-in ends any call or order.
- Signing in never waits for the earlier app, and the last `HELLO` to arrive wins. It does wait for changes that are being saved. It works on a full disk, but gets `ERR down` while a failing disk leaves it unknown whether a change was saved.
- A request that took effect just before its connection was replaced gets its own reply, and then `ERR replaced`.

### Orders
- A valve has one order at a time. Other repairs that need it wait for the answer, even if its call was canceled, or go round it with `AVOID`.
- A halted order comes back if it's needed again before it's answered.
- An order that's answered with the valve unmoved is given again, under a new number, if it's still needed.
- The order that follows `FREED` is an order to close, even if it's halted, and so is a plan's order for a jammed valve. Either may be answered `stuck`, which says that the valve stands open, and neither may be answered `jammed`.

### Plans
- A valve that a wider plan no longer needs stays closed until the repair ends, unless its call has been narrowed. A narrowed call gives up each closed valve as soon as it doesn't rely on it, even if its plan widens again or it's blocked.
- Any plumber may free a stuck valve, and blocked repairs are then planned again.
- `AVOID` is refused if there's no way round without a valve that the call avoided earlier. If the way round sticks later, and that would block the repair, the plan takes the nearest valves, however many of them were avoided. A later `AVOID` can keep the ones that it does use.
- `NARROW` never blocks a repair. It can widen a plan that had fallen back on an avoided valve, if there's now a way round.

### Failed valves
- A repair relies on a lost plan's valves staying as they are, so nobody is told to close one that's open, unless a plan has it.
- A barrier is chosen again after every change. The repair gets no `WAITING` for a valve of it that isn't in its plan.
- A lost plan or a barrier may have a jammed valve. A `RETRY` for it is accepted, but its order starts as a `HALT`.
- `RETRY`'s call counts toward the 32. Its pipe may be a tank, or one that the plumber is already repairing.
- A valve that's both passing and jammed has no call, unless it still has an order from before its leak was reported.
