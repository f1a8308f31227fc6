# Rally Service Countdown

A TCP console that plans a rally car's service stop. The crew chief lists the jobs, and the server assigns mechanics, counts down, and says what to drop when a repair runs long.

    stet build
    tmp/main --listen 127.0.0.1:7000 --data data
    nc 127.0.0.1 7000

A server looks after one car. There's no sign-in, so listen only where the crew alone can reach it.

## A stop
The lines with `>` are typed, and most replies are left out.

    > LIMIT 15m
    > MECHANIC Aino suspension,brakes
    > MECHANIC Väinö brakes
    > JOB damper 7m safety front-left raised skills=suspension parts=wheel,damper
    > JOB pads 5m safety rear-left,rear-right raised skills=brakes
    > JOB align 5m 25s front-left,front-right lowered skills=suspension
    > CHECKIN
    > RAISE
    > RAISED
    > START
    OK väinö starts pads, aino starts damper
    > ETA damper 13m
    OK damper needs 13m more
    * 00:00 gone, 15:00 left, car raised
    * 00:00-13:00  damper  aino   front-left            safety  under way
    * 00:00-05:00  pads    väinö  rear-left,rear-right  safety  under way
    * 13:00-13:20  LOWER
    * off the car for damper: wheel, damper
    * DROP align, worth 25s
    * ready at 13:20, 1m40s to spare
    * with no drops: ready at 18:20, 3m20s late, penalty 40s
    > DONE pads
    > CHECKOUT
    ERR unfitted: damper still has wheel, damper off the car
    > FIT damper wheel,damper
    > DONE damper
    > LOWER
    > LOWERED
    > CHECKOUT

A job has a name, a duration, an importance, its positions, and whether it needs the car `raised`, `lowered` or `either`. It may also name the skills that it takes, the parts that come off for it, and the jobs that it follows. Its importance is `safety`, or its *worth*: the time that the car would lose on the stages without it.

**List any job that takes a wheel off as `raised`.** The server doesn't know what a part is, so it lets the car be lowered while an `either` job has parts off. Give each of a job's parts its own name, such as `wheel` and `wheel-2`.

AMEND corrects a job that hasn't started. It keeps each of `skills=`, `parts=`, `needs=` and `after=` that you don't give, and one that you give replaces that list alone. To empty a list, put nothing after its `=`, as in `AMEND pads 2m safety front raised parts=`. Its refusals go by the job as it would then be, with the lists that it keeps.

A job can't be paused, but `HAND pads eero` gives one that's under way to a free mechanic who has its skills. It keeps its due time, its positions and the parts that it has off. The first mechanic is free at once, so if they're hurt, DISMISS them, or the plan may give them another job.

If a finished job turns out to be wrong, `REDO pads` makes it wait again, with its details and its place in the list. It's no longer kept, so the plan gives it its full time or may leave it out. AMEND it if the second go will be quicker. Its listed parts come off again when it starts, and a safety job holds the car until it's done again.

REDO is refused if nobody left in the crew could do the job, or if a job that follows it is under way or done. The job then still counts as done.

**A safety job that's refused doesn't hold the car.** When JOB, AMEND or REDO would have given you one, and gets `ERR order` or `ERR unskilled`, the reply says so.

    > JOB arm 3m safety rear either skills=weld
    ERR unskilled: nobody in the crew could do arm. The car isn't held for arm

A plan aims for the least time lost, counting the penalty and the worth of what's dropped. Its drops are advice: START passes those jobs over, and they come back if time is regained. If you KEEP them, in any order, and nothing else changes, the plan costs no more than its `with no drops` line said.

The timetable keeps every job that's under way. But if dropping one would save time, even counting its worth, the plan names the one that would save most. It's never a safety job, one that a safety job needs, or one that holds up neither another job nor the car, and it carries on until you type DROP.

    * if you DROP wash now: ready at 05:00, 10m to spare, saves 1m25s, less the time to refit grille, lamp

- If the timetable behind that line works as well with the job carrying on, you're offered that plan or a better one. Any saving counts from the plan that you're offered.
- Only one job is weighed at a time. If two run equally long, and only dropping both would help, you aren't told.
- Refitting isn't counted in the figures, and DROP is refused until the job's parts are fitted.
- You must judge whether the car can be driven with the job half done.

| When | Commands (HELP explains each) |
|-|-|
| Setting up, or later | `MECHANIC` `DISMISS` `JOB` `AMEND` `LIMIT` `PENALTY` `JACK` |
| The clock | `CHECKIN` `CHECKOUT` `NEXT` |
| The work | `START` `ETA` `HAND` `REMOVE` `FIT` `DONE` `REDO` |
| The car | `RAISE` or `LOWER` before touching the jack, then `RAISED` or `LOWERED` |
| Overruling the plan | `KEEP` `DROP` `MAYBE` `START job` |
| Looking | `PLAN` `STATUS` `WATCH` `QUIET` |

A reply ends with a line that begins `OK` or `ERR code:`, and any lines before that are indented. Lines that begin `* ` are a revised plan. From check-in, one goes to every console that has sent a command, at each change, each overrun of a job and each minute of the countdown. One also goes as soon as any other delay, such as a late start or a stuck jack, raises the penalty that the last plan gave.

## Jobs that follow others
Two lists in JOB and AMEND put jobs in order. They can name only jobs that are already listed.

    > JOB oil 3m safety under raised needs=gearbox
    > JOB torque 2m safety front-left,front-right lowered after=damper,pads

- `after=a,b` is order alone. If one of those is dropped, this job still goes ahead.
- `needs=a,b` is the same order, but this job can't be done without them. It wins if both lists name a job.

A job *follows* those that it names, and all that they follow, even through a dropped job. It also *needs* whatever the jobs that it needs do. No job may follow itself.

**Plans** start a job only once each that it follows has ended or is left out. A plan that leaves a job out also leaves out those that need it, so whatever a safety job or a kept job needs is in every plan. A job that's worth little stays if one that needs it pays for both.

**Starting.** `START job` is refused until each job that it follows is done or dropped. A bare START may start a job that follows some that the plan leaves out. It's then too late for those, so it really drops them, and those that need them. The plan warns you first, and KEEP prevents it.

    * next: START (torque), which drops pads, bed-in
    > START
    OK aino starts torque. Dropped: pads, bed-in

A dropped job can't come back while one that follows it is under way or done. List the work as a new job.

**Sending back.** After REDO, the jobs that follow that one wait for it again. If some have started, finish them and send them back first, beginning with the last. If they needn't be repeated, list the work as a new job instead.

    > REDO pads
    ERR order: bleed has started, so pads can't come before it. List the work as a new job, or first REDO bleed once it's done. The car isn't held for pads
    > REDO bleed
    > REDO pads
    OK pads is waiting again

**Dropping** a job also drops those that need it, even if they're kept, and is refused if one is a safety job. The `if you DROP` line names them and counts their worth. KEEP and MAYBE bring back only the job that they name, so bring back what it needs first.

    > DROP guard
    OK guard is dropped, and with it shaft, oil

## What's proved
These are about the server's record of a stop, which knows only what it's told. They hold for every change that the server saves.
- Two jobs that are under way never have the same mechanic or share a position.
- A job is started by or handed to only a mechanic who has its skills, and they keep those while they're on it. The crew always has someone who could do each waiting job. (An earlier version let a mechanic lose a skill during a job. A stop that was saved like that still loads.)
- While a job is under way, the car stands as the job needs it to, so raised and lowered jobs never overlap. The car moves only by RAISE, LOWER, RAISED and LOWERED.
- A safety job is never dropped or made less important, and counts as done only once DONE names it. It stays on the list until NEXT, which is refused before checkout.
- While a job is under way or done, each job that it follows is done or dropped, and each that it needs is done.
- A job that isn't dropped never needs one that is, so nothing that a safety job needs is ever dropped. DROP drops its job and the waiting or kept jobs that need it, and no others.
- A job's parts count as off from its start or from REMOVE, until FIT names each, and the job can't end before then. REMOVE records every part that it names, or none if it's refused, as when the job isn't under way or already has one of them off.
- Checkout succeeds exactly when the car is checked in and on its wheels, every safety job is done, and no job is under way, which means that no part is off.
- The clock counts whole seconds from CHECKIN until CHECKOUT, and no command restarts it during a stop. Resetting the machine's clock does move it, and so can change the penalty.
- The penalty for a given leaving time is nothing within the limit, and the set amount for each minute begun after it. Only LIMIT and PENALTY change those figures, and not once the car has left.
- A valid command is accepted and recorded, unless it can't be saved, and an invalid one is refused.
- A bare START starts exactly the jobs that the latest plan begins at once, with that plan's mechanics. **That plan may be newer than the one you last read.** START drops exactly the waiting jobs that those follow, and the ones that need them. None of these is kept or in that plan.
- When a job starts, it's due to end after its listed duration.
- AMEND gives a job all that was typed, and changes no list that wasn't.
- HAND changes only who is on the job, and frees the mechanic who had it.
- REDO is accepted exactly when the car hasn't left, the job is done, someone in the crew could do it, and no job that follows it is under way or done. The job is then waiting, with the same details and place in the list and nothing off the car, and no other job changes. A safety job holds the car until DONE names it again. Nothing else takes DONE back during a stop.
- The advice to drop a job that's under way never names a safety job, or one that a safety job needs. Making a plan, with or without that advice, stops no job and starts none.

**Checked on every plan,** before it's offered:
- It has every unfinished safety job, and every job that's kept or under way, so none of those is among its drops.
- It gives each job its full time, and a mechanic with its skills. A job that's under way stays with its mechanic.
- It starts no job before the end of one in the plan that it follows, and whatever its jobs need is done or in the plan too.
- It assigns no mechanic or position twice at once.
- The car stands as each job needs throughout that job, has time for each move, and ends on its wheels.

It's proved that passing the check means all of that, that the planner can't skip it, and that the saved plan meets those rules after every change. The plan behind an `if you DROP` line gets the same check, as if its job and those that need it had been dropped.

That line also has to pass a check that its job holds something up. Before the job ends, the timetable without it must use its mechanic or one of its positions, start a job that follows it, move a car that it needs to stand still, or have the car ready. Or else the plan on offer must start a job that needs it just as it ends. It's proved that this check can't be skipped, but what it catches is only tested.

**Where the proofs stop.** They begin with a command that has been read and a time, and end with what's handed to Stet's store, which they trust. It's proved that a command succeeds only once the store reports it saved, but turning that into `OK` or `ERR` is only tested. The proofs don't rule out a panic, which saves nothing. A plan that fails its check causes one.

**Only tested:**
- That a plan is always found, and how good it is, including that the one "with no drops" drops nothing. The search matches an exhaustive one on 120 stops of six jobs, half of them made with random `needs=` and `after=` lists, but may miss the very best plan. It misses by more on a stop of dozens of jobs, and more again if many follow others.
- That refusing the drops costs no more than was quoted. A test keeps them in a random order on 24 stops of 20 jobs.
- Which job the `if you DROP` line names, and its figures. A test compares them with really dropping each job at that second. Others put a job that's in nobody's way among two dozen random ones, and expect no line. On a large stop, part of a saving can still come from a plan that the search had missed, and DROP may give a better plan than the line said. A later DROP may give a different one.
- Which refusal comes first, when it warns that the car isn't held, and which jobs a reply or the `which drops` warning names, in what order.
- Reading commands, including that no part is lost from a list or named twice in it, and all that's displayed. One test types random commands, reads each printed plan and penalty, and holds them to the rules above.
- That STATUS, plans and CHECKOUT all go by the machine's clock, even when that's reset.
- That the plan on show is made afresh at each change, such as a new LIMIT, and whenever a delay changes what it would cost or what its advice would save.
- The sending of plans, consoles acting at once, and that confirmed changes survive a crash.
- That the largest stop, of 20 mechanics and 100 jobs, is planned in time, even with ten jobs under way. It takes under a second, and the test allows five. With 200 names in its jobs' lists it takes about as long, and the test allows two. The slowest that was found, where many jobs each need dozens that aren't worth doing, takes about one second, and its test allows five.

## The code
- **stop.stet** has the rules and their claims, using the types in **jobs.stet** and **timing.stet**. **links.stet** finds the jobs that a job follows or needs.
- **allowed.stet** and **outcomes.stet** are only for claims. They say when each command is valid, and what it may change.
- **planner.stet** makes a plan: **search.stet** picks an order, **schedule.stet** times it, and **plan.stet** checks it.
- **talk.stet** serves a console, with **protocol.stet**, **commands.stet**, **display.stet** and **refusal.stet**.
- **state.stet** is what's saved, with the rules for every change, and **countdown.stet** revises the plan as time passes.
