# Notes

## Open questions
- **What is the penalty?** The spec gives no rate. It's 10 seconds for each minute begun after the limit, and the chief can set another. There's no maximum lateness, though real rallies retire a car that is very late.
- **What is a job's importance?** It's either `safety`, or the time that the car would lose on the stages without the job. That lets a plan weigh a dropped job against a penalty.
- **Can a safety job ever be taken off the list?** "Never dropped" is read strictly: not even before check-in, or if the car retires. Its details can be corrected, but it has to be reported done.
- **Who may use the console?** The spec names no sign-in, so anyone who can reach the port acts as the chief.

## Rules that must always hold
1. No mechanic is on two jobs at once, and no two jobs share a position at once.
2. Nobody works on a job that needs the car raised while it's on its wheels, or the other way round.
3. A safety job is never dropped, and the car doesn't leave until it's done.
4. The car doesn't leave while anything that was removed is still off.
5. A plan that I'm offered keeps rules 1 to 3, and gives each job to a mechanic who has its skills.
6. The penalty that I'm shown is the one that I'd get for leaving at that time.
7. Whatever the server has confirmed is still there after a crash, and the clock keeps running.
