# Notes

## Open questions
- **Should a valve be closed if no tank can feed the repair through it?** I assumed not. A plan leaves out the valves that only lead to dead ends, such as an apartment's own stopcock. The water that's standing in those dead ends can still drain back to the repair.
- **Is an apartment with two supplies dry when it loses one?** I assumed that each apartment draws from one pipe. One with two supplies can be drawn as two, such as `12A.kitchen` and `12A.bath`.
- **May one plumber end another's repair?** I assumed not, since that could flood someone who is still working.

## Rules that must always hold
1. I'm told that my pipe is isolated only when every path to it, from every tank, goes through a valve that's confirmed closed.
2. Once my pipe is isolated, it stays isolated until I end or cancel my repair.
3. Nobody is told to reopen a valve that my repair relies on, whoever finishes or cancels.
4. The list of dry apartments has every apartment without water, and no other.
5. No valve is forgotten. If it was closed, or may have been, a call stays open until someone confirms that it's open.
6. What the server has confirmed survives a lost connection, a crash and a power cut.

## Other rules
- Water can flow either way through any pipe, and every tank is full. Heights and check valves aren't modeled.
