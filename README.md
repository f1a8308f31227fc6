# Rally Service Countdown

A rally crew has only minutes to repair its car between stages. This server plans that stop. The crew chief lists the jobs at a TCP console, and the server assigns mechanics, counts down, and says what to drop when a repair runs long.

    stet build
    tmp/main --listen 127.0.0.1:7000 --data data
    nc 127.0.0.1 7000

A server looks after one car. There's no sign-in, so listen only where the crew alone can reach it.

## Running a stop
Type the lines that begin with `>` at a server with no saved data. QUIET keeps this example short. Without it, a console is sent each revised plan, in lines that begin with `* `.

First, list the crew and the jobs.

    > QUIET
    OK quiet
    > LIMIT 15m
    OK limit 15m, penalty 10s a minute, jack 20s
    > MECHANIC Aino suspension,brakes
    OK aino is in the crew
    > MECHANIC Väinö brakes
    OK väinö is in the crew
    > JOB damper 7m safety front-left raised skills=suspension parts=wheel,damper
    OK damper is listed
    > JOB pads 5m safety rear-left,rear-right raised skills=brakes
    OK pads is listed
    > JOB align 5m 25s front-left,front-right lowered skills=suspension
    OK align is listed

A job has a name, a duration, an importance and its positions, and needs the car `raised`, `lowered` or `either`. It may also name the skills that it takes and the parts that come off for it. Its importance is `safety`, or its *worth*, which is the time that the car would lose on the stages without it.

When the car arrives, start the clock and the work. Type RAISE or LOWER before anyone touches the jack, and RAISED or LOWERED afterwards. A bare START, which names no job, starts what the plan has next. Here the damper turns out to need 13 minutes.

    > CHECKIN
    OK checked in, with 15:00 to go
    > RAISE
    OK go ahead, and type RAISED when it's done
    > RAISED
    OK the car is raised
    > START
    OK väinö starts pads, aino starts damper
    > ETA damper 13m
    OK damper needs 13m more
    > PLAN
      00:00 gone, 15:00 left, car raised
      00:00-13:00  damper  aino   front-left            safety  under way
      00:00-05:00  pads    väinö  rear-left,rear-right  safety  under way
      13:00-13:20  LOWER
      off the car for damper: wheel, damper
      DROP align, worth 25s
      ready at 13:20, 1m40s to spare
      with no drops: ready at 18:20, 3m20s late, penalty 40s
    OK

A plan aims to lose the least time, counting the penalty and the worth of what it drops. This one drops align, which is worth 25s and would bring a penalty of 40s.

Report each job as it ends. The car can't leave until its safety jobs are done and its parts are back on.

    > DONE pads
    OK pads is done
    > CHECKOUT
    ERR unfitted: damper still has wheel, damper off the car
    > FIT damper wheel,damper
    OK damper has nothing off the car
    > DONE damper
    OK damper is done
    > LOWER
    OK go ahead, and type LOWERED when it's done
    > LOWERED
    OK the car is lowered
    > CHECKOUT
    OK checked out at 00:00, 15m to spare. Not done: align

The figures in PLAN and in the last reply are for lines that all arrive within a second of CHECKIN. If you type more slowly, the times will be later, there will be less to spare, and the penalties may be higher.

| When | Commands (HELP explains each) |
|-|-|
| Setting up, or later | `MECHANIC` `DISMISS` `JOB` `AMEND` `LIMIT` `PENALTY` `JACK` |
| The clock | `CHECKIN` `CHECKOUT` `NEXT` |
| The work | `START` `ETA` `HAND` `REMOVE` `FIT` `DONE` `REDO` |
| The car | `RAISE` `RAISED` `LOWER` `LOWERED` |
| Overruling the plan | `KEEP` `DROP` `MAYBE` `START job` |
| Looking | `PLAN` `STATUS` `WATCH` `QUIET` |

## When things change
**A plan's drops are advice.** A bare START passes those jobs over, and they come back if time is regained. KEEP puts a job in every plan, DROP takes it out, and MAYBE leaves it to the plan again.

**A job that's under way carries on until you drop it.** If dropping one would save time, even counting its worth, the plan names the one that would save most in a line that begins `if you DROP`. You must judge whether the car can be driven with the job half done. You must also refit its parts first, and the figures don't count that time.

**AMEND** corrects a job that hasn't started, and keeps each list that you don't give. **HAND** gives a job that's under way to a free mechanic, since a job can't be paused. If the first mechanic is hurt, DISMISS them, or the plan may give them more work. **REDO** makes a finished job wait again.

**Jobs can follow others.** A job with `after=pads` waits for pads, but still goes ahead if pads is dropped. A job with `needs=pads` waits too, and is dropped if pads is. A bare START may start a job that follows one that the plan leaves out, which then really is dropped. The plan's `next:` line warns you of that, and KEEP prevents it.

## Limits to know about
- A plan may ask for LOWER while an `either` job has parts off, or is under the car, and LOWER is accepted. **List such a job as `raised`.**
- A safety job that's refused doesn't hold the car. If JOB, AMEND or REDO gets `ERR order` or `ERR unskilled` for one, the reply says so.
- A job that's under way can't be made a safety job.
- A bare START follows the latest plan, which may be newer than the one that you last read.
- Only one job that's under way is weighed at a time. If only dropping two would help, you aren't told.
- CHECKOUT is final, even with a kept job waiting.
- The clock follows the machine's, so resetting that can change the penalty. If it's set back past check-in, the countdown stands at 00:00 until it catches up.
- A console has to send UTF-8.

NOTES.md has the finer rules.

## What's proved
The proofs are about the server's record of a stop, which knows only what it's told. They hold for every change that it saves.
- Two jobs that are under way never share a mechanic or a position, and the car stands as each needs it to. The car moves only by RAISE, LOWER, RAISED and LOWERED.
- A job is started by or handed to only a mechanic who has its skills, and no change takes those away during the job. The crew always has someone for each waiting job.
- A safety job is never made less important, and neither it nor anything that it needs is ever dropped. It stays on the list until NEXT, and counts as done only once DONE names it.
- While a job is under way or done, each job that it follows is done or dropped, and each that it needs is done.
- A part counts as off from its job's start or from REMOVE until FIT names it, and the job can't end before then.
- Checkout succeeds exactly when the car is checked in and on its wheels, every safety job is done, and no job is under way, so no part is off.
- The clock counts whole seconds from CHECKIN to CHECKOUT, and no command restarts it during a stop. The penalty is the set amount for each minute begun after the limit, and is final once the car has left.
- A valid command is accepted unless it can't be saved, and an invalid one is refused. An accepted one is recorded, and changes no other part of the stop. For example, AMEND changes no list that wasn't typed, HAND changes only who is on the job, and REDO changes no other job.
- DROP drops just its job and the waiting or kept jobs that need it. A bare START starts just the jobs that the plan begins at once, with the plan's mechanics. It drops just the waiting jobs that those follow and any that need them, none of which is kept or in that plan.
- The `if you DROP` line never names a safety job or one that a safety job needs. Making a plan stops no job and starts none.

**Every plan is checked** before it's offered. It's proved that the check can't be skipped, and that a plan that passes it keeps these rules:
- It has every unfinished safety job, every job that's kept or under way, and whatever unfinished jobs its own jobs need.
- It gives each job its full time, after those that it follows, with a mechanic who has its skills. A job that's under way stays with its mechanic.
- It assigns no mechanic or position twice at once.
- The car stands as each job needs, has time for each move, and ends on its wheels.

The plan behind an `if you DROP` line gets the same check, and the line's job is checked to hold something up. What that last check catches is only tested.

The proofs begin with a command that has been read, and end with what's handed to Stet's store, which they trust. A command succeeds only once the store reports it saved, but turning that into `OK` or `ERR` is only tested. The proofs don't rule out a panic, which saves nothing, and a plan that fails its check causes one.

## What's only tested
- A plan is always found, and the one `with no drops` drops nothing. On 120 stops of six jobs, the plan is as good as an exhaustive search's. It may miss the very best, and by more on a stop of dozens of jobs or where many follow others.
- Refusing the drops costs no more than was quoted.
- The `if you DROP` line names the right job, with the right figures. On a large stop, part of a saving can come from a luckier search, and DROP may give a better plan than the line said. A later DROP may give a different one.
- Commands are read as they were typed, and the replies, warnings and plans are worded correctly, with the right refusal first.
- Plans are revised and sent on time, and agree with STATUS and CHECKOUT even when the machine's clock is reset.
- Consoles can act at once, and confirmed changes survive a crash.
- The largest stops, of 20 mechanics and 100 jobs, are planned in time. They take up to about a second, and the tests allow two to five.

## The code
The code is in src/, and test/run.stet runs the built server on the largest stops.
- **main.stet** starts the server, and **countdown.stet** revises the plan as time passes.
- **talk.stet** serves a console. **protocol.stet** reads its lines, and **display.stet** and **refusal.stet** word what it's sent.
- **commands.stet** carries out a command, with **bare_start.stet** for a START that names no job.
- **state.stet** is what's saved, with the rules for every change.
- **stop.stet** has a stop's rules and their claims, using the types in **jobs.stet** and **timing.stet**. **links.stet** finds the jobs that a job follows or needs.
- **planner.stet** makes an offer and its advice. **search.stet** picks an order of jobs, and **schedule.stet** times it. **plan.stet** says what a plan is, and **plan_check.stet** checks one.
- **allowed.stet**, **outcomes.stet** and **plan_rules.stet** are only for claims. They say when a command is valid, what it may change, and when a plan is safe.
- A `.tests` file tests the module of the same name, except that **helpers.tests** has shared helpers, and **bystander.tests** is an independent model of a stop.
