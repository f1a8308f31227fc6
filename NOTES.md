# Notes

## Open questions
There are none.

## Rules that must always hold
1. No mechanic is on two jobs at once, or on one that they lack the skills for, even after a hand-over. No two jobs share a position at once.
2. Nobody works on a job that needs the car raised while it's on its wheels, or the other way round.
3. Neither a safety job nor anything that it needs is ever dropped. The car doesn't leave until the job is done, or done again if I send it back.
4. While a job is under way or done, each job that it follows is done or dropped, and each that it needs is done.
5. Every plan that I'm offered keeps rules 1 to 4. One that leaves a job out also leaves out those that need it.
6. The car doesn't leave while anything that was removed is still off. It stays until as many parts are fitted as came off.
7. I'm never advised to drop a job under way that is a safety job, is needed by one, or holds up neither another job nor the car. The advice by itself stops nothing and starts nothing.
8. The penalty that I'm shown is the one that I'd get for leaving at that time, and a plan is revised as soon as a delay raises it.
9. With nothing else changed, refusing the drops never costs more than I was quoted.
10. REDO changes no job but the one that it names, and AMEND changes no list that I didn't type.
11. Whatever the server has confirmed is still there after a crash, and the clock keeps running.

## Other rules
- HAND refuses, in this order: an unknown job or mechanic (`missing`), a job that isn't under way (`progress`), a mechanic who lacks one of its skills (`unskilled`), and one who's on any job, even this one (`busy`). A job that names no skills can be handed to anyone.
- REDO refuses, in this order: after checkout (`phase`), an unknown job (`missing`), one that isn't done (`progress`), one that nobody in the crew could do (`unskilled`), and one that's followed, however indirectly, by jobs that are under way or done (`order`, which names them all).
- Only `ERR order` and `ERR unskilled` warn that the car isn't held. They do so even if another safety job needs the refused one.
- LIMIT and PENALTY may change until checkout, and apply to the whole stop, so they can lower a penalty.
- The penalty is 10s for each minute begun after the limit, until the chief sets another.
- The limit is 30 minutes and moving the car takes 20 seconds, until the chief sets others. NEXT keeps these, the penalty and the crew, and carries no job over.
- A job takes one mechanic, who has to have all of its skills. Moving the car takes none, and `either` jobs carry on meanwhile.
- The positions are a fixed list, and none includes another. A job that fills the whole front lists `front,front-left,front-right`.
- A job that has overrun is expected to end at its next whole minute over, until ETA says otherwise.
- A plan finishes any move of the car that has begun, though the chief can reverse it at once. A move that's overdue is expected to end at any second.
- AMEND doesn't undo DROP or KEEP, but a dropped job that becomes a safety job is waiting again.
- After their other refusals, JOB, AMEND, KEEP and MAYBE refuse, in this order: a list that names an unlisted job (`missing`), a job that would follow itself (`loop`), a job that isn't dropped but would need one that is (`order`), and a job that would be waiting or under way though one that follows it has started (`order`, which says to list the work as a new job). A new job isn't listed yet, so one that names itself gets `missing`.
- STATUS shows `needs=` and then `after=` as they were typed, even if both name a job. A name that's twice in one list counts once.
- `START job` gives `order` after `phase`, `missing` and `progress`, and ahead of `car`, `occupied` and `busy`. It names each job that this one follows, however indirectly, that isn't done or dropped.
- DROP of a job that safety jobs need names them all, and gives `safety` ahead of `unfitted`, so that nobody refits parts for nothing. DROP doesn't name a job that was dropped already.
- Jobs that are dropped together or named in a refusal come in the order that they were listed. The jobs that a bare START starts come in the plan's order, in its reply and in `next:`.
- If the car is to move as well, `next:` gives that last, as in `next: START (torque) and RAISE` or `next: START (torque), which drops pads. Then RAISE`.
- A job's duration includes refitting its parts. Each job has its own parts, even if two use the same name.
- JOB, AMEND and REMOVE refuse a list that names a part twice, so two wheels need two names. REMOVE also refuses a part that its job already has off, and records nothing from that line. A part that has been fitted may come off again.
- REMOVE is refused unless its job is under way. The refusal says that the part wasn't recorded, and to list a safety job to refit it.
- Where plans cost the same, the one with fewer drops wins, then the earlier finish, then the one with its important jobs first. Failing that, the last plan stands.
- The `if you DROP` line weighs a job even if it or one that needs it was kept, and a tie goes to the job that was listed first. It's in PLAN and every revised plan, last but for `next:`.
- A job holds up a kept job that needs it and starts just as it ends. So the `if you DROP` line may name it, even where dropping the kept job alone would save as much.
- Jobs that were never started don't hold the car, even if they were kept, unless they're safety jobs. Checkout lists them, and the crew has to keep someone who could do each until NEXT.
- The stop's clock counts whole seconds, and never reads less than 00:00.
- If the disk is full, changes are refused and no revised plan is sent until it has room. STATUS still works.
- Case doesn't matter, and in a name `İ` counts as `i`. A name has up to 32 letters, digits and hyphens, a time is from 1s to 1440m, a line has up to 1,024 bytes, and a job has up to 1,000 parts off.
- A connection is closed if its first line doesn't begin with a command word, or if it's silent for a minute before then. After that it may be idle for any time, except for a minute partway through a line. Blank lines are ignored.
