# Notes

## Open questions
- **Does a job hold up a kept job that needs it, if the kept one is what costs the time?** Radio ends at 05:00, and aerial, which is kept and takes 20m, starts then. `DROP aerial` would save as much as `DROP radio`, but no plan may leave aerial out. It does wait for radio, so `if you DROP radio now, and with it aerial` is still shown. It isn't if the plan starts aerial later anyway.

## Rules that must always hold
1. No mechanic is on two jobs at once, and no two jobs share a position at once.
2. Nobody works on a job that needs the car raised while it's on its wheels, or the other way round.
3. A safety job is never dropped, and the car doesn't leave until it's done.
4. The car doesn't leave while anything that was removed is still off. It stays until as many parts are fitted as came off.
5. A plan that I'm offered keeps rules 1 to 3, and gives each job to a mechanic who has its skills.
6. The penalty that I'm shown is the one that I'd get for leaving at that time, and a plan is revised as soon as a delay raises it.
7. Whatever the server has confirmed is still there after a crash, and the clock keeps running.
8. After a hand-over, nobody is on two jobs, or on one that they lack the skills for.
9. The advice to drop a job that's under way never names a safety job, and by itself stops nothing and starts nothing.
10. While a job is under way or done, each job that it follows is done or dropped, and each that it needs is done.
11. Every plan that I'm offered keeps that order. One that leaves a job out also leaves out those that need it.
12. Nothing that a safety job needs is ever dropped, and no advice says to drop it.
13. A safety job that I send back holds the car until I report it done again.
14. REDO changes no job but the one that it names.
15. AMEND changes no list that I didn't type.
16. With nothing else changed, refusing the drops never costs more than I was quoted.
17. I'm never advised to drop a job that holds up neither another job nor the car.

## Other rules
- A job can't be paused. HAND gives one that's under way to another mechanic, with its due time, its positions and the parts that it has off, and frees the first at once.
- HAND refuses, in this order: an unknown job or mechanic (`missing`), a job that isn't under way (`progress`), a mechanic who lacks one of its skills (`unskilled`), and one who's on any job, even this one (`busy`). A job that names no skills can be handed to anyone.
- REDO refuses, in this order: after checkout (`phase`), an unknown job (`missing`), one that isn't done (`progress`), one that nobody in the crew could do (`unskilled`), and one that's followed, however indirectly, by jobs that are under way or done (`order`, which names them all).
- A refused safety job doesn't hold the car. So `ERR order` and `ERR unskilled` end with `. The car isn't held for pads` when they refuse a JOB that lists a safety job, an AMEND that makes a job one, or the REDO of one. They do so even if another safety job needs that job. No other refusal does.
- The car may be lowered while an `either` job has parts off.
- LIMIT and PENALTY may change until checkout, and apply to the whole stop. The stop's clock follows the machine's, even when that's set back. Either can lower a penalty.
- The penalty is 10s for each minute begun after the limit, until the chief sets another. There's no maximum lateness.
- A job's importance is either `safety`, or the time that the car would lose on the stages without it.
- A safety job never comes off the list, even before check-in. Its details can be corrected, but it has to be reported done.
- A job that nobody in the crew can do is refused, even a safety job. Nor can the crew lose the last mechanic who could do a waiting job, or a mechanic lose a skill that their job under way takes.
- There's no sign-in, so anyone who can reach the port acts as the chief.
- The limit is 30 minutes and moving the car takes 20 seconds, until the chief sets others. NEXT keeps these, the penalty and the crew, and carries no job over.
- A job takes one mechanic, who has to have all of its skills. Moving the car takes none, and `either` jobs carry on meanwhile.
- The positions are a fixed list, and none includes another. A job that fills the whole front lists `front,front-left,front-right`.
- A job that has overrun is expected to end at its next whole minute over, until ETA says otherwise.
- A plan finishes any move of the car that has begun, though the chief can reverse it at once. A move that's overdue is expected to end at any second.
- AMEND doesn't undo DROP or KEEP, but a dropped job that becomes a safety job is waiting again.
- After their other refusals, JOB, AMEND, KEEP and MAYBE refuse, in this order: a list that names an unlisted job (`missing`), a job that would follow itself (`loop`), a job that isn't dropped but would need one that is (`order`), and a job that would be waiting or under way though one that follows it has started (`order`, which says to list the work as a new job). A new job isn't listed yet, so one that names itself gets `missing`.
- STATUS shows `needs=` and then `after=` as they were typed, even if both name a job. A name that's twice in one list counts once.
- `START job` gives `order` after `phase`, `missing` and `progress`, and ahead of `car`, `occupied` and `busy`. It names each job that this one follows, however indirectly, that isn't done or dropped.
- DROP of a job that safety jobs need names them all, and gives `safety` ahead of `unfitted`, so that nobody refits parts for nothing. DROP doesn't name a job that was dropped already.
- Jobs that are dropped together or named in a refusal come in the order that they were listed. The jobs that a bare START starts come in the plan's order, in its reply and in `next:`.
- If the car is to move as well, `next:` gives that last, as in `next: START (torque) and RAISE` or `next: START (torque), which drops pads. Then RAISE`.
- A job's duration includes refitting its parts. Each job has its own parts, even if two use the same name.
- JOB, AMEND and REMOVE refuse a list that names a part twice, so two wheels need two names. REMOVE also refuses a part that its job already has off, and records nothing from that line. A part that has been fitted may come off again.
- REMOVE is refused unless its job is under way. The refusal says that the part wasn't recorded, and to list a safety job to refit it.
- Where plans cost the same, the one with fewer drops wins, then the earlier finish, then the one with its important jobs first. Failing that, the last plan stands.
- The `if you DROP` line weighs a job even if it or one that needs it was kept, and a tie goes to the job that was listed first. It's in PLAN and every revised plan, last but for `next:`.
- A bare START follows the latest plan, which may have been revised a moment before, so its reply says what started.
- Jobs that were never started don't hold the car, even if they were kept, unless they're safety jobs. Checkout lists them, and the crew has to keep someone who could do each until NEXT.
- The stop's clock counts whole seconds, and never reads less than 00:00.
- If the disk is full, changes are refused and no revised plan is sent until it has room. STATUS still works.
- Case doesn't matter, and in a name `İ` counts as `i`. A name has up to 32 letters, digits and hyphens, a time is from 1s to 1440m, a line has up to 1,024 bytes, and a job has up to 1,000 parts off.
- A connection is closed if its first line doesn't begin with a command word, or if it's silent for a minute before then. After that it may be idle for any time, except for a minute partway through a line. Blank lines are ignored.
