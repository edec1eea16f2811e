# Reviews

Gaps 1, 8, 10, 15, 16, 17, 20 and 21 below have since been fixed, and `Works.narrow` has its claim. Gap 9 is now part of rule 14 in NOTES.md, whose two questions are settled. The other gaps stand.

## 2027-01-09, at 3edbf71 (after NARROW)

**I found no bug.** The gaps below could hurt someone, and are for the owner to decide.

### What I tried, on the built server
- About 1,800 random towers, with three plumbers, 400 steps each and 5,000 kills and restarts in all. A separate checker, written from README.md and NOTES.md, watched `ISOLATED`, `ALARM`, `BLOCKED`, `REOPEN`, `PLAN`, `AFFECTS`, `DRY`, and what `HELLO` shows. It also carried out every order and compared `DRY` with the earlier `FORECAST`. They differed once, as in gap 12.
- A narrowed plan's last answer racing another plumber's `REPAIR` behind its old valve, 200 times.
- Strangers and 300 wrong tokens, CRLF, bad UTF-8, numbers and lines at their limits, names such as `OK` and `ERR`, requests inside a drawing, and a request that's cut off.
- A data folder that's missing, cut short, replaced in use, reached by a link, opened by two servers, or can't be written.
- The largest drawing, with ten plumbers each narrowing 32 repairs to 1,001 valves. No request that I timed took much over a second, and memory peaked at 800 MB. Also a chain of 6,666 valves, 500 of which stuck.

### Gaps for the owner to decide, worst first
I saw each of these. Towers A and C are TICKET.md's, and the requests are Ann's unless it says otherwise. Each starts on an empty server that has loaded its tower.

**Someone could be flooded**

1. **`NARROW` during an `ALARM` reopens a valve beside a pipe that may be cut open** (NOTES.md's second question). In C: `REPAIR b`, `ANSWER 1 closed`, `ANSWER 2 closed`, `PASSING ab`, `PASSING bc`, `ANSWER 4 closed`, `FREED bc`, `NARROW 1`. She gets `REOPEN 1 6 cw` while `bc` isn't confirmed closed, so `cw` may be all that holds back the west tank. I'd have it wait, as an isolated repair does.
2. **A held-up `HELLO` and `ANSWER` can isolate a pipe behind an open valve.** In A, Ann has `REOPEN 1 2 floor3`, which Bo's repair halts. Her app sends `HELLO` and `ANSWER 2 closed` together, and they're held up. Bo ends, and she signs in afresh and is shown the `REOPEN`. Bo sends `REPAIR branch`. When the old lines arrive, he gets `ISOLATED 3 branch`. Only README.md's advice to apps prevents it.
3. **Old data is believed.** In A: `REPAIR branch`, `ANSWER 1 closed`, `END 1`, `ANSWER 2 open`. On a backup from before the `END`, Bo's `REPAIR branch` gets `ISOLATED` at once. README.md has steps for that, but it can also happen unnoticed. Kill the server, and cut state.1 at the end of a line just before the `END`'s record: it starts with no warning, and shows Ann `ISOLATED 1 branch`. After a clean stop, the same cut is refused. So a folder that was copied after a crash needs the steps for a backup too.
4. **A `PASSING` that can't be saved raises no alarm.** In A, Ann is isolated behind `floor3`, and then writes start to fail. Bo's `PASSING floor3` gets `ERR down`, and she's still shown `ISOLATED`, even after a new `HELLO`.
5. **An `ALARM` waits while its app is sending a drawing.** Ann sent two lines of a `LOAD`, and heard nothing of Bo's `PASSING floor3` until she sent the rest. The limits allow five minutes of that.
6. **No notice names the valves that isolate a narrowed repair.** In A: `REPAIR branch`, `ANSWER 1 stuck`, `ANSWER 2 closed`, `FREED floor3`, `NARROW 1`. Her `HELLO` shows `ISOLATED 1 branch` and `PLAN 1 floor3`, which is open. Nothing mentions `main`, which is what holds the water back.
7. **Standing water can drain into an isolated pipe.** In A, `REPAIR riser` is `ISOLATED` behind `main` alone, with `floor3` open.

**Neighbors stay dry, or `DRY` is wrong**

8. **`NARROW` can say `OK` and leave a spare valve shut.** In C: `REPAIR b`, `ANSWER 1 stuck`, `ANSWER 3 closed`, `ANSWER 2 stuck`, `ANSWER 4 stuck`, `FREED ab`, `FREED bc`, `ANSWER 5 closed`, `ANSWER 6 closed`, `NARROW 1`. The plan is `ab bc` already, so nothing changes, and `ea` keeps 1A dry until `END`. The ticket asks both that the same plan changes nothing and that no spare valve stays shut (rule 14). Here they conflict, and the program follows the first.
9. **A lost plan keeps neighbors dry after it's all mended** (NOTES.md's first question). In C: `REPAIR b`, `ANSWER 1 stuck`, `ANSWER 2 closed`, `ANSWER 3 closed`, `PASSING bc`, `ANSWER 4 closed`, `FREED ab`, `FREED bc`, `NARROW 1`, and every order carried out. She's isolated behind `ab bc`, but `ea` keeps 1A dry until `END`.
10. **A mistaken drawing erases jammed valves for good.** In A: `REPAIR branch`, `ANSWER 1 closed`, `END 1`, `ANSWER 2 jammed`, `REPLACE 1 0`, and then a `REPLACE` with A again. `floor3` is still shut, but `JAMMED` and `DRY` are empty, and `RETRY floor3` gets `ERR not_jammed`. Any drawing that lacks the valve's name would do it.
11. **A valve that's passing and jammed counts as closed once it's freed, and nobody is asked.** In A: `REPAIR branch`, `ANSWER 1 passing`, `END 1`, `ANSWER 2 open`, `ANSWER 3 jammed`, `FREED floor3`. That gives `DRY 3A`, even if whoever mended it left it open.
12. **`FORECAST` misses one `REOPEN`.** In A, with `floor3` jammed as in gap 10: `REPAIR branch`, `END 2`. `FORECAST` is `3A`, but answering the `HALT` with `closed` brings a `REOPEN`. It's right if the valve jams again.

**Work is held up**

13. **An absent plumber's order can hold up a repair indefinitely.** In A, Ann sends `REPAIR riser`, and is then removed from `TOKENS`. Bo's `REPAIR riser` waits for her at `main`. His `AVOID` gets `ERR no_way_round`, and he can't answer her order or end her call.
14. **`NARROW` can bring back an avoided valve that the plan was doing without.** In C: `REPAIR b`, `AVOID 1 ab`, `AVOID 1 bc`, `ANSWER 3 stuck`, `AVOID 1 bc`. The plan is `ab cw`. With nothing mended, `NARROW 1` makes it `ab bc`.

### For the next programmer
src/main.stet has a `never uses` claim for each of the changes to `Works` that a request makes, except `Works.narrow`. Only `State.run` calls it today, but no claim would stop a second caller.

## 2027-01-09, at 9cdd946 (where the review above didn't look)

**I found no bug.** The code hasn't changed, so gaps 1 to 14 stand, and the new ones are numbered on from there.

### What I tried, on the built server
- **Upgrades.** 600 random histories, saved by four earlier builds. Each opened with the same notices, took more requests, and ended with every valve open. Without `NARROW`, the build before it gave the same replies and notices, line for line. An earlier build refuses data that it would lose.
- **Six apps at once,** in about 1,450 random towers, with pipelined requests, dropped connections and a stop or a kill while busy. What each app had gathered from its notices matched a fresh `HELLO`. In the half with no passing valves I also followed the water, and none reached an isolated pipe.
- **The time limits, on the real clock.** Silence, requests that come a piece at a time, a slow drawing, an `ALARM` in the middle of a line or after five idle minutes, a half-closed connection and an app that stops reading.
- **A long run.** 91,000 repairs in a tower of 720 apartments, 900,000 `PING`s and 15,000 sign-ins. Memory stayed under 8 MB, and the data folder under 6 MB. With 100 plumbers and 800 calls, a request took about 0.1 seconds.
- **Damage.** About 1,500 flipped bits, and each data file removed or emptied. The server refused to start, or showed the right state. 300 stops and kills while large drawings were being replaced lost nothing that was confirmed.
- **Settings.** Odd `TOKENS`, 200 strangers holding connections open, and a memory limit. With `STET_MEMORY=64M`, the largest drawing's twelfth repair loses its connection, but is saved. 256M is enough for one plumber's 32.

I didn't try a real power cut, or `stet deploy backup`.

### More gaps for the owner to decide, worst first
I saw each of these, and they're set out as above.

**Someone could be flooded**

15. **Another plumber's `END` can send water to a pipe that has an `ALARM`.** Take `roof`, `top`, `riser` and `branch` in a row, joined by `main`, `zone` and `floor3`. Ann sends `REPAIR branch` and `ANSWER 1 closed`, Bo `REPAIR top`, Ann `PASSING floor3`, and Bo `ANSWER 2 closed`. Now only `main` keeps her cut-open pipe dry, since she hasn't closed `zone` yet. His `END 2` gets `REOPEN 2 4 main`, and he's told nothing of her. `main` is in none of her plans, so no rule is broken. Unlike gap 1, it takes no `NARROW`.
16. **A leak can't be reported while its valve has an order, and the next repair is then isolated behind it.** In A: `REPAIR branch`, `ANSWER 1 closed`, `END 1`. Bo sees `floor3` letting water by, but his `PASSING floor3` gets `ERR not_closed`. Cy sends `REPAIR branch`, Ann answers her `HALT` with `closed`, and Cy gets `ISOLATED 2 branch`. A jammed valve's leak is refused too, and `DRY` goes on listing 3A. The ticket asked for these refusals, but README.md doesn't say what Bo should do next.
17. **One `NARROW`, long before an `ALARM`, is enough for gap 1.** In C: `REPAIR b`, `ANSWER 1 stuck`, `FREED ab`, `NARROW 1`, `ANSWER 3 open`, `ANSWER 2 closed` and `ANSWER 4 closed` isolate her. Then `PASSING ab`, `PASSING bc`, `ANSWER 6 closed`, `ANSWER 5 stuck`. She gets `BLOCKED` and `REOPEN 1 7 cw`, which would let a second tank into her open pipe. README.md's "close the new valves first" can't help, as there are none. So an answer to NOTES.md's second question should cover every `REOPEN` during an `ALARM`.
18. **Whoever reports a leak isn't told whom to warn.** README.md has them warn anyone who's working behind the valve, since that app may be offline. In A, with Ann isolated on `branch`, Bo's `PASSING floor3` gets only `STUCK`, `DRY`, `FORECAST` and `OK`. No request shows him her repair.
19. **A drawing whose count is too low is saved without its last lines.** Send `LOAD 7`, then A, then `VALVE bypass riser branch`. That gets `DRAWING 1` and `OK`, and only then `ERR syntax`, which looks like a refusal. After a new `HELLO`, `REPAIR branch` and `ANSWER 1 closed` give `ISOLATED` with `bypass` open. No request reads the drawing back.
20. **Two plumbers with the same name in `TOKENS` are one plumber.** With `ann:` before two different tokens, the server starts with no warning. The second Ann's `HELLO` replaces the first's connection, and her `END 1` ends the first's isolated repair and gets `REOPEN 1 2 floor3`. That suits changing a token, but README.md doesn't say that names must differ.
21. **Gap 10's mistaken drawing also erases passing valves.** In A: `REPAIR branch`, `ANSWER 1 passing`, `END 1`, both orders answered `open`, `REPLACE 1 0`, and a `REPLACE` with A again. Bo's `REPAIR branch` is planned behind `floor3`, and is `ISOLATED` once he winds it shut.

**Neighbors stay dry**

22. **`AVOID` can't be taken back.** In A: `REPAIR branch`, `AVOID 1 floor3`, `ANSWER 1 closed`, `ANSWER 2 closed`, `NARROW 1`. She has closed `floor3` after all, but `main` keeps 4A dry until `END`.
