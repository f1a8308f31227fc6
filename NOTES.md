# Notes

## Open questions
- **What is the penalty?** The spec gives no rate. It's 10 seconds for each minute begun after the limit, and the chief can set another. There's no maximum lateness, though real rallies retire a car that is very late.
- **What is a job's importance?** It's either `safety`, or the time that the car would lose on the stages without the job. That lets a plan weigh a dropped job against a penalty.
- **Can a safety job ever be taken off the list?** "Never dropped" is read strictly: not even before check-in, or if the car retires. Its details can be corrected, but it has to be reported done.
- **What if nobody in the crew can do a job?** It's refused, even if it's a safety job, so the chief has to add the mechanic first. Nor can the crew lose the last mechanic who could do a waiting job, or a mechanic lose a skill that their job under way takes.
- **Who may use the console?** The spec names no sign-in, so anyone who can reach the port acts as the chief.

## Rules that must always hold
1. No mechanic is on two jobs at once, and no two jobs share a position at once.
2. Nobody works on a job that needs the car raised while it's on its wheels, or the other way round.
3. A safety job is never dropped, and the car doesn't leave until it's done.
4. The car doesn't leave while anything that was removed is still off.
5. A plan that I'm offered keeps rules 1 to 3, and gives each job to a mechanic who has its skills.
6. The penalty that I'm shown is the one that I'd get for leaving at that time.
7. Whatever the server has confirmed is still there after a crash, and the clock keeps running.

## Other rules
- The limit is 30 minutes and moving the car takes 20 seconds, until the chief sets others. NEXT keeps these, the penalty and the crew, and carries no job over.
- LIMIT and PENALTY can be changed until checkout, and then apply to the whole stop, even if the car is already late.
- A job takes one mechanic, who has to have all of its skills. Moving the car takes none, and `either` jobs carry on meanwhile.
- The positions are a fixed list, and none includes another. A job that fills the whole front lists `front,front-left,front-right`.
- A job that has overrun is expected to end at its next whole minute over, until ETA says otherwise.
- A plan never drops a job that's under way. The chief can, once its parts are fitted.
- AMEND doesn't undo DROP or KEEP, but a dropped job that becomes a safety job is waiting again.
- A job's duration includes refitting its parts. Each job has its own parts, even if two use the same name.
- JOB, AMEND and REMOVE refuse a list that names a part twice, so two wheels need two names.
- Where plans cost the same, the one with fewer drops wins, then the earlier finish, then the one with its important jobs first. Failing that, the last plan stands.
- A bare START follows the latest plan, which may have been revised a moment before, so its reply says what started.
- Jobs that were never started don't hold the car, even if they were kept, unless they're safety jobs. Checkout lists them.
- The stop's clock follows the machine's in whole seconds, even when that's reset, but never reads less than 00:00.
- If the disk is full, changes are refused and no revised plan is sent until it has room. STATUS still works.
- Case doesn't matter. A name has up to 32 letters, digits and hyphens, a time is from 1s to 1440m, a line has up to 1,024 bytes, and a job has up to 1,000 parts off.
- A connection is closed if its first line doesn't begin with a command word, or if it's silent for a minute before then. After that it may be idle for any time, except for a minute partway through a line. Blank lines are ignored.
