# Reviews

## 2027-01-08, at b3b6424
One small bug was found, in the advice. None of the rules in NOTES.md that must always hold was seen to break.

### What was tried
All of it was on the built server, over TCP.
- The ticket's cases, odd names and times, lines of 1,023 to 1,025 bytes, a line cut short, piped commands and an HTTP caller.
- 86,800 random commands, with 437 kills and restarts. A separate checker held each printed plan to the rules on mechanics, positions, the car, order and the penalty, and each bare START to its `next:` line. Nothing was lost, and nothing panicked.
- Overruns and the countdown in real time, idle and half-typed consoles, and 300 races of REDO against CHECKOUT.
- A second server on the same data, and data that was linked to, replaced while in use, cut short or damaged. Each was refused or recovered. A cut in the journal's last record lost that change, and the log said so.
- Five stops of 20 mechanics and 100 jobs, with chains, full lists or 310 skills. Each was planned in about 0.2s or less.
- How good the plans are, on 291 random stops, and whether the advice is true, on 5,219.

A full disk and a reset of the machine's clock weren't tried.

### Bug: the chief is told that dropping a job would save time, when it would lose time
On a fresh server, paste these lines in one go:

    LIMIT 15m
    MECHANIC ville
    MECHANIC m0 fix
    MECHANIC m1 fix
    MECHANIC m2 fix
    JOB radio 5m 1s cabin either
    JOB leak 5m safety under either skills=fix
    JOB j0 11m safety front-left lowered skills=fix
    JOB j1 1m 10s front-left either skills=fix
    JOB j2 2m 45s right raised skills=fix needs=j1
    JOB j3 5m 2m rear-right raised skills=fix
    JOB j4 5m 20s front-right lowered skills=fix needs=j1
    JOB j5 1m 15s under raised skills=fix needs=j1
    JOB j6 3m 5s left either skills=fix
    JOB j7 12m safety front either skills=fix
    CHECKIN
    START radio
    START leak
    ETA leak 14m

**The right answer** has no `if you DROP radio` line. Ville can do no other job, no other job uses the cabin or follows radio, and radio ends at 05:00, long before the car can leave. Dropping it frees nothing, and loses its worth. README.md promises the line when a drop "would save time, even counting its worth", and excused a false saving only "on a large stop". This one has ten jobs.

**The program** sends a plan that ends:

    * ready at 19:00, 4m late, penalty 40s
    * if you DROP radio now: ready at 18:00, 3m late, penalty 30s, saves 4s
    * next: START (j1)

`DROP radio` then gives a plan that leaves out j6 and is ready at 18:00. Typing `PLAN` instead gives the very same plan, with radio still in it. So a chief who obeys abandons a repair for nothing.

With the same radio job and overrun among random jobs, the false advice came this often:

| Jobs | Stops with false advice | Largest false saving |
|-|-|-|
| 8 | 0 of 845 | |
| 10 | 2 of 839 | 4s |
| 12 | 3 of 917 | 9s |
| 16 | 26 of 842 | 9s |
| 22 | 133 of 937 | 34s |
| 32 | 277 of 839 | 49s |

### For the owner to decide
Each of these was seen, and could hurt a crew. README.md or NOTES.md allows all but the last. The inputs follow `MECHANIC aino` on a fresh server.

1. **A safety job that can't be sent back doesn't hold the car.** `JOB pads 5m safety front either`, `JOB bleed 4m safety cabin either needs=pads`, check in, and finish both. `REDO pads` gets `ERR order`, the plan says `next: CHECKOUT`, and CHECKOUT is accepted with no word of pads. The ticket lists no such refusal, and a weeping brake line is likeliest to show after bleeding. CHECKOUT is accepted too after `ERR unskilled`, whether from REDO or from listing a new safety job.
2. **The plan says to lower the car while a wheel is off.** `JOB tyre 1m safety front either parts=wheel`, `CHECKIN`, `RAISE`, `RAISED`, `START`. The plan has both `off the car for tyre: wheel` and `next: LOWER`, and LOWER is accepted. README.md warns of this, but HELP doesn't.
3. **A bare START can drop, for good, the job that the chief meant to start.** `LIMIT 10m`, `JOB pads 8m 5s front either`, `JOB torque 2m safety front either after=pads`, `CHECKIN`. The plan says `next: START (pads)`. START, sent one second later, gets `OK aino starts torque. Dropped: pads`, and `KEEP pads` is then refused. The plan with the warning came only an instant before.
4. **A part that's reported off after DONE doesn't hold the car.** `REMOVE pads wheel` is then refused, with advice to list a safety job. Unless the chief does, CHECKOUT is accepted.
5. **A job that's under way can't be made a safety job.** `JOB hose 5m 5s front either`, `CHECKIN`, `START`. `AMEND hose 5m safety front either` is refused, and after `ETA hose 40m` the plan advises dropping hose.
6. **Two jobs that run equally long bring no advice.** `LIMIT 10m`, a second mechanic, two jobs under way that are worth 5s each, and an ETA of 30m for both. The plan shows a penalty of 3m20s, and doesn't say that dropping both would save 3m10s.
7. **A plan can drop jobs that are worth doing.** `LIMIT 15m`, a second mechanic, `JOB paint 60m 1s cabin either`, 40 jobs of `1s 5s cabin either`, `JOB j0 24m10s 75s front either`, `JOB j1 24m10s 75s front-left either`, `CHECKIN`. The plan drops j0 and j1, and loses 2m31s in all. After `KEEP j0` it loses only 1m41s. On random stops, trying KEEP on each job found a better plan for 2 of 62 with 12 jobs (by 12s), and 12 of 81 with 24 jobs (by up to 21s).
8. **A console has to send UTF-8, and nothing says so.** In Latin-1, README.md's `MECHANIC Väinö` gets `ERR unknown: that isn't a command`. As a first line, it also closes the connection.
