# Notes

## Open questions
There are none.

## Rules that must always hold
1. No mechanic is on two jobs at once, or on one that they lack the skills for, even after a hand-over. No two jobs share a position at once.
2. Nobody works on a job that needs the car raised while it's on its wheels, or the other way round.
3. Neither a safety job nor anything that it needs is ever dropped. The car doesn't leave until the job is done, or done again if I send it back.
4. While a job is under way or done, each job that it follows is done or dropped, and each that it needs is done.
5. Every plan that I'm offered keeps rules 1 to 4. One that leaves a job out also leaves out those that need it.
6. The car doesn't leave while anything that was removed is still off. It stays until as many parts are fitted as came off.
7. I'm never advised to drop a job under way that is a safety job, is needed by one, or holds up neither another job nor the car. The advice by itself stops nothing and starts nothing.
8. The penalty that I'm shown is the one that I'd get for leaving at that time, and a plan is revised as soon as a delay raises it.
9. With nothing else changed, refusing the drops never costs more than I was quoted.
10. REDO changes no job but the one that it names, and AMEND changes no list that I didn't type.
11. Whatever the server has confirmed is still there after a crash, and the clock keeps running.

## Other rules
### The stop
- Until the chief sets others, the limit is 30 minutes, the penalty is 10s a minute and moving the car takes 20 seconds. NEXT keeps these and the crew, carries no job over, and is refused before checkout.
- LIMIT and PENALTY may change until checkout, and apply to the whole stop, so they can lower a penalty.
- Jobs that were never started don't hold the car unless they're safety jobs. Checkout lists them, and the crew has to keep someone who could do each until NEXT.

### Jobs
- A job takes one mechanic, who has to have all of its skills. Moving the car takes none, and `either` jobs carry on meanwhile.
- The positions are a fixed list, and none includes another. A job that fills the whole front lists `front,front-left,front-right`.
- A job is due to end its listed duration after it starts. Once it has overrun, it's expected to end at its next whole minute over, until ETA says otherwise.
- A list that AMEND gives replaces that list alone, and nothing after its `=` empties it. AMEND's refusals go by the job as it would then be, with the lists that it keeps.
- AMEND doesn't undo DROP or KEEP, but a dropped job that becomes a safety job is waiting again.
- A job that's handed over keeps its due time, its positions and the parts that it has off, and its first mechanic is free at once.
- HAND refuses, in this order: an unknown job or mechanic (`missing`), a job that isn't under way (`progress`), a mechanic who lacks one of its skills (`unskilled`), and one who's on any job, even this one (`busy`). A job that names no skills can be handed to anyone.
- A job that's sent back by REDO keeps its details and its place in the list, but is no longer kept. It gets its full time, and its listed parts come off again when it starts.
- REDO refuses, in this order: after checkout (`phase`), an unknown job (`missing`), one that isn't done (`progress`), one that nobody in the crew could do (`unskilled`), and one that's followed, however indirectly, by jobs that are under way or done (`order`, which names them all). The job then still counts as done.
- Only `ERR order` and `ERR unskilled` warn that the car isn't held. They do so even if another safety job needs the refused one.
- A stop that an earlier version saved still loads, even if a mechanic had lost a skill during a job.

### Parts
- A job's duration includes refitting its parts. Each job has its own parts, even if two use the same name.
- JOB, AMEND and REMOVE refuse a list that names a part twice, so two wheels need two names. REMOVE also refuses a part that its job already has off, and records nothing from that line. A part that has been fitted may come off again.
- REMOVE is refused unless its job is under way. The refusal says that the part wasn't recorded, and to list a safety job to refit it.

### Jobs that follow others
- A job follows those that it names and all that they follow, even through a dropped job. It also needs whatever the jobs that it needs do. `needs=` wins if both lists name a job.
- After their other refusals, JOB, AMEND, KEEP and MAYBE refuse, in this order: a list that names an unlisted job (`missing`), a job that would follow itself (`loop`), a job that isn't dropped but would need one that is (`order`), and a job that would be waiting or under way though one that follows it has started (`order`, which says to list the work as a new job). A new job isn't listed yet, so one that names itself gets `missing`.
- KEEP and MAYBE bring back only the job that they name, so what it needs has to come back first.
- `START job` gives `order` after `phase`, `missing` and `progress`, and ahead of `car`, `occupied` and `busy`. It names each job that this one follows, however indirectly, that isn't done or dropped.
- DROP of a job that safety jobs need names them all, and gives `safety` ahead of `unfitted`, so that nobody refits parts for nothing. DROP doesn't name a job that was dropped already.
- STATUS shows `needs=` and then `after=` as they were typed, even if both name a job. A name that's twice in one list counts once.
- Jobs that are dropped together or named in a refusal come in the order that they were listed. The jobs that a bare START starts come in the plan's order, in its reply and in `next:`.

### Plans
- A job that's worth little stays in a plan if one that needs it pays for both.
- Where plans cost the same, the one with fewer drops wins, then the earlier finish, then the one with its important jobs first. Failing that, the last plan stands.
- A plan finishes any move of the car that has begun, though the chief can reverse it at once. A move that's overdue is expected to end at any second.
- If the car is to move as well, `next:` gives that last, as in `next: START (torque) and RAISE` or `next: START (torque), which drops pads. Then RAISE`.
- The `if you DROP` line weighs a job even if it or one that needs it was kept, and a tie goes to the job that was listed first. It names the jobs that need that one, and counts their worth. It's in PLAN and every revised plan, last but for `next:`.
- If the timetable behind that line works as well with the job carrying on, the chief is offered that plan or a better one. Any saving counts from the plan on offer.
- A job holds something up if, before it ends, the timetable without it uses its mechanic or one of its positions, starts a job that follows it, moves a car that it needs to stand still, or has the car ready.
- A job also holds up one that needs it and starts just as it ends, even a kept one. So the line may name it where dropping the kept job alone would save as much.

### Consoles
- A reply ends with a line that begins `OK` or `ERR code:`, and any lines before that are indented.
- From check-in, a revised plan goes to every console that has sent a command and isn't quiet. One goes at each change, each overrun of a job and each minute of the countdown, and whenever another delay, such as a late start or a stuck jack, raises the penalty.
- If the disk is full, changes are refused and no revised plan is sent until it has room. STATUS still works.
- Case doesn't matter, and in a name `İ` counts as `i`. A name has up to 32 letters, digits and hyphens, a time is from 1s to 1440m, a line has up to 1,024 bytes, and a job has up to 1,000 parts off.
- A connection is closed if its first line doesn't begin with a command word, or if it's silent for a minute before then. After that it may be idle for any time, except for a minute partway through a line. Blank lines are ignored.
