# Reviews

## 2027-01-08, at b3b6424
One small bug was found, in the advice. None of the rules in NOTES.md that must always hold was seen to break.

### What was tried
All of it was on the built server, over TCP.
- The ticket's cases, odd names and times, lines of 1,023 to 1,025 bytes, a line cut short, piped commands and an HTTP caller.
- 86,800 random commands, with 437 kills and restarts. A separate checker held each printed plan to the rules on mechanics, positions, the car, order and the penalty, and each bare START to its `next:` line. Nothing was lost, and nothing panicked.
- Overruns and the countdown in real time, idle and half-typed consoles, and 300 races of REDO against CHECKOUT.
- A second server on the same data, and data that was linked to, replaced while in use, cut short or damaged. Each was refused or recovered. A cut in the journal's last record lost that change, and the log said so.
- Five stops of 20 mechanics and 100 jobs, with chains, full lists or 310 skills. Each was planned in about 0.2s or less.
- How good the plans are, on 291 random stops, and whether the advice is true, on 5,219.

A full disk and a reset of the machine's clock weren't tried.

### Bug: the chief is told that dropping a job would save time, when it would lose time
On a fresh server, paste these lines in one go:

    LIMIT 15m
    MECHANIC ville
    MECHANIC m0 fix
    MECHANIC m1 fix
    MECHANIC m2 fix
    JOB radio 5m 1s cabin either
    JOB leak 5m safety under either skills=fix
    JOB j0 11m safety front-left lowered skills=fix
    JOB j1 1m 10s front-left either skills=fix
    JOB j2 2m 45s right raised skills=fix needs=j1
    JOB j3 5m 2m rear-right raised skills=fix
    JOB j4 5m 20s front-right lowered skills=fix needs=j1
    JOB j5 1m 15s under raised skills=fix needs=j1
    JOB j6 3m 5s left either skills=fix
    JOB j7 12m safety front either skills=fix
    CHECKIN
    START radio
    START leak
    ETA leak 14m

**The right answer** has no `if you DROP radio` line. Ville can do no other job, no other job uses the cabin or follows radio, and radio ends at 05:00, long before the car can leave. Dropping it frees nothing, and loses its worth. README.md promises the line when a drop "would save time, even counting its worth", and excused a false saving only "on a large stop". This one has ten jobs.

**The program** sends a plan that ends:

    * ready at 19:00, 4m late, penalty 40s
    * if you DROP radio now: ready at 18:00, 3m late, penalty 30s, saves 4s
    * next: START (j1)

`DROP radio` then gives a plan that leaves out j6 and is ready at 18:00. Typing `PLAN` instead gives the very same plan, with radio still in it. So a chief who obeys abandons a repair for nothing.

With the same radio job and overrun among random jobs, the false advice came this often:

| Jobs | Stops with false advice | Largest false saving |
|-|-|-|
| 8 | 0 of 845 | |
| 10 | 2 of 839 | 4s |
| 12 | 3 of 917 | 9s |
| 16 | 26 of 842 | 9s |
| 22 | 133 of 937 | 34s |
| 32 | 277 of 839 | 49s |

### For the owner to decide
Each of these was seen, and could hurt a crew. README.md or NOTES.md allows all but the last. The inputs follow `MECHANIC aino` on a fresh server.

1. **A safety job that can't be sent back doesn't hold the car.** `JOB pads 5m safety front either`, `JOB bleed 4m safety cabin either needs=pads`, check in, and finish both. `REDO pads` gets `ERR order`, the plan says `next: CHECKOUT`, and CHECKOUT is accepted with no word of pads. The ticket lists no such refusal, and a weeping brake line is likeliest to show after bleeding. CHECKOUT is accepted too after `ERR unskilled`, whether from REDO or from listing a new safety job.
2. **The plan says to lower the car while a wheel is off.** `JOB tyre 1m safety front either parts=wheel`, `CHECKIN`, `RAISE`, `RAISED`, `START`. The plan has both `off the car for tyre: wheel` and `next: LOWER`, and LOWER is accepted. README.md warns of this, but HELP doesn't.
3. **A bare START can drop, for good, the job that the chief meant to start.** `LIMIT 10m`, `JOB pads 8m 5s front either`, `JOB torque 2m safety front either after=pads`, `CHECKIN`. The plan says `next: START (pads)`. START, sent one second later, gets `OK aino starts torque. Dropped: pads`, and `KEEP pads` is then refused. The plan with the warning came only an instant before.
4. **A part that's reported off after DONE doesn't hold the car.** `REMOVE pads wheel` is then refused, with advice to list a safety job. Unless the chief does, CHECKOUT is accepted.
5. **A job that's under way can't be made a safety job.** `JOB hose 5m 5s front either`, `CHECKIN`, `START`. `AMEND hose 5m safety front either` is refused, and after `ETA hose 40m` the plan advises dropping hose.
6. **Two jobs that run equally long bring no advice.** `LIMIT 10m`, a second mechanic, two jobs under way that are worth 5s each, and an ETA of 30m for both. The plan shows a penalty of 3m20s, and doesn't say that dropping both would save 3m10s.
7. **A plan can drop jobs that are worth doing.** `LIMIT 15m`, a second mechanic, `JOB paint 60m 1s cabin either`, 40 jobs of `1s 5s cabin either`, `JOB j0 24m10s 75s front either`, `JOB j1 24m10s 75s front-left either`, `CHECKIN`. The plan drops j0 and j1, and loses 2m31s in all. After `KEEP j0` it loses only 1m41s. On random stops, trying KEEP on each job found a better plan for 2 of 62 with 12 jobs (by 12s), and 12 of 81 with 24 jobs (by up to 21s).
8. **A console has to send UTF-8, and nothing says so.** In Latin-1, README.md's `MECHANIC Väinö` gets `ERR unknown: that isn't a command`. As a first line, it also closes the connection.

## 2027-01-08, at bdc4ac7
A second look, where the review above didn't go. One more small bug was found, in the price of refusing the drops. No confirmed change was lost, and no panic was seen.

### What was tried
All of it was on the built server, over TCP. Disk errors and jumps of the clock were faked in that process's system calls.
- A full disk, failing syncs, and a restart while the disk was full. Changes got `ERR unsaved` or `ERR unsure`, STATUS stayed right, and the server recovered by itself.
- The clock set back an hour during a stop, and moved by ten or twenty years across restarts.
- 80 stops saved by four earlier versions, and carried forward to this one. STATUS was the same after each upgrade. A version from before `needs=` refused to start on data that used it, and left it whole.
- 400 whole stops with a crew that obeys every `next:` line, half of them with overruns, slow jacks, REDO and the DROP advice. Every car got out. With no delays, none lost more time than its first plan said.
- 1,500 stops of up to 40 jobs, each built from a timetable that's known to fit. The plan fitted everything in all but one, which had 20 jobs and a penalty of 10s.
- Whether `with no drops` is what the chief then gets, on 2,817 stops.
- 100 kills amid piped changes to a stop with 20,000 parts, and then 6,000 more changes, in which memory stayed under 15 MB.
- 300 watchers that never read, eight consoles flooding PLAN, SIGTERM during that, a second server on the same port, and the server's own output typed back in.

### Bug: refusing the drops can cost more than the plan said
On a fresh server:

    LIMIT 15m
    MECHANIC aino c
    MECHANIC eero
    JOB j0 5m 5s front-right,rear-right either skills=c
    JOB j1 9m safety front-right lowered skills=c
    JOB j2 3m 45s front raised
    JOB j3 3m 30s front-right,under either
    JOB j4 2m 5s rear either
    JOB j5 4m 15s cabin lowered skills=c needs=j1
    JOB j6 7m safety front raised needs=j3
    JOB j7 8m 60s front-left raised
    PLAN
    KEEP j0
    KEEP j5
    PLAN

The first plan drops j0 and j5, and says `with no drops: ready at 25:20, 10m20s late, penalty 1m50s`.

**The right answer** is a second plan that loses at most 1m50s. The server has just quoted that for the same jobs and crew, and the clock hasn't started. README.md says that the search may miss the very best plan, but this one had already been found and offered.

**The program** answers `ready at 26:20, 11m20s late, penalty 2m`, and typing PLAN again doesn't help. It's the same after CHECKIN. With `KEEP j5` before `KEEP j0`, it does give 25:20.

It's rare. On random stops of 6 to 24 jobs, keeping each dropped job in turn cost more than was quoted in 18 of 2,817, by up to 20s. With 24 jobs it was 11 of 565.

### For the owner to decide
Each of these was seen, and none breaks a written rule. They're numbered on from the list above. The inputs follow `MECHANIC aino` on a fresh server.

9. **AMEND silently forgets a job's parts and skills.** List `MECHANIC eero brakes` and `JOB pads 5m safety front raised skills=brakes parts=wheel`, finish pads, and REDO it. Then shorten it as README.md suggests, with `AMEND pads 2m safety front raised`. The reply is only `OK pads is amended`. The brakes can now go to a mechanic who lacks the skill, and DONE, LOWER and CHECKOUT are accepted with no FIT of the wheel. README.md says that AMEND replaces `needs=` and `after=`, but neither it nor HELP says so of `skills=` and `parts=`.
10. **A job that ends on time can cost another its place for good.** At its due second, a job is taken to need a whole minute more. `LIMIT 10m`, a second mechanic, `JOB hose 3s safety front either`, `JOB pads 7m30s 5s front either`, `JOB torque 2m safety rear either after=pads`, `CHECKIN`, `START hose`. All three fit, with 27s to spare. At 00:03 the plan says `next: START (torque), which drops pads`, though torque could wait nearly eight minutes. A chief who obeys, and reports hose done at 00:07, can't bring pads back, though there's time for it. In the stop's last minute, the same guess brings `if you DROP` for a job worth 5s at the very second that it's due.
11. **A safety job that needs a dropped one isn't recorded, and doesn't hold the car.** `JOB guard 3m 20s under either`, `CHECKIN`, `DROP guard`. `JOB hose 1m safety under either needs=guard` gets `ERR order`, and CHECKOUT is accepted with no word of hose. This is another way into gap 1.
12. **A CHECKOUT typed too soon is final, even with a kept job waiting.** `JOB align 5m 2m front lowered`, `KEEP align`, `CHECKIN`, `CHECKOUT`. With 30 minutes left, START gets `ERR phase`, as REDO and JOB do after any checkout. The only way on is NEXT, which clears the jobs and the clock.
13. **On a full disk the countdown stops without a word.** Watchers hear of no overrun or penalty, PLAN is refused, and WATCH at 08:20 sent the plan from 00:00, with its `2m to spare`.
14. **Setting the clock back past check-in freezes the countdown.** The owner has settled that the clock follows the machine's, but may not expect this. Set back an hour at 05:00, it still read 00:00 twenty minutes later, no overrun was sent, and CHECKOUT gave `15m to spare` to a car that was ten minutes late.
15. **The plan finishes a move that would be better reversed.** `LIMIT 9m`, `JACK 1m`, `JOB damper 7m safety front-left raised`, `CHECKIN`, `RAISE`, `RAISED`, `START`, `DONE damper`, `LOWER`, `REDO damper`. The plan says `next: LOWERED`, with a penalty of 10s. Typing RAISE instead gives a plan with none.

On gap 2 above, the ticket in 27a13a4 has already settled that LOWER is accepted. What's left to decide is whether the plan should ask for it. It also does so with a mechanic at work on an `under either` job.
