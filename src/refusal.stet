// Why a command was refused. A refused command changes nothing.
import ./jobs { Car, Stance }

pub type Refusal =
  | unknown
  | usage(form: Text)
  | bad(word: Text, expected: Text)
  | twice(part: Text)
  | already_off(job: Text, part: Text)
  | full(limit: Int, things: Text)
  | missing(kind: Text, name: Text)
  | exists(job: Text)
  | follows_itself(job: Text)
  // Nobody in the crew would have the job's skills.
  | no_mechanic_for(job: Text)
  // MECHANIC would take away a skill that their job under way takes.
  | skill_in_use(mechanic: Text, job: Text)
  // HAND names a mechanic who lacks one of the job's skills.
  | unable_to_take_over(mechanic: Text, job: Text)
  | safety(job: Text)
  | needed(job: Text, safety_jobs: List<Text>)
  | needs_dropped(job: Text, dropped: List<Text>)
  // START names a job that follows some that aren't done or dropped.
  | start_before_turn(job: Text, awaited: List<Text>)
  // AMEND, KEEP or MAYBE would leave these jobs unfinished, though one that follows has started.
  | ahead_of_started(jobs: List<Text>, follower: Text)
  // REDO would do the same, and the chief can get past that by sending the followers back first.
  | redo_ahead_of_started(job: Text, started: List<Text>)
  | not_checked_in
  | checked_in
  | not_checked_out
  | checked_out
  | unsafe(jobs: List<Text>)
  | progress(job: Text, state: Text)
  | unrecorded(job: Text, parts: List<Text>)
  | busy(mechanic: Text)
  | nobody_free(job: Text)
  | nothing_due
  | occupied(jobs: List<Text>)
  | working(jobs: List<Text>)
  | car(Car)
  | wrong_stance(what: Text, needed: Stance)
  | unfitted(job: Text, parts: List<Text>)
  | not_off(job: Text, part: Text)
  // Another refusal, with a warning that this safety job doesn't hold the car.
  | not_held(job: Text, reason: Refusal)

// The line that a console gets: a code for programs, and then a sentence for the chief.
pub fn Refusal.reply(self) -> Text {
  match self {
    :unknown => "ERR unknown: that isn't a command. Try HELP"
    :usage(form) => "ERR usage: {form}"
    :bad(word, expected) => "ERR bad: \"{word}\" isn't {expected}"
    :twice(part) => "ERR twice: {part} is named twice. Give each part its own name, such as wheel-2"
    :already_off(job, part) => "ERR twice: {job} already has {part} off the car, so nothing was recorded. Give a second part its own name, such as wheel-2"
    :full(limit, things) => "ERR full: there's room for {limit} {things}"
    :missing(kind, name) => "ERR missing: there's no {kind} called {name}"
    :exists(job) => "ERR exists: {job} is already listed. AMEND changes a job"
    :follows_itself(job) => "ERR loop: {job} would follow itself"
    :no_mechanic_for(job) => "ERR unskilled: nobody in the crew could do {job}"
    :skill_in_use(mechanic, job) => "ERR unskilled: {mechanic} is on {job}, and needs its skills"
    :unable_to_take_over(mechanic, job) =>
      "ERR unskilled: {mechanic} lacks a skill that {job} takes"
    :safety(job) => "ERR safety: {job} is a safety job, and has to be done"
    :needed(job, [other]) => "ERR safety: {job} is needed by {other}, which is a safety job"
    :needed(job, others) =>
      "ERR safety: {job} is needed by {others.join(", ")}, which are safety jobs"
    :needs_dropped(job, [other]) => "ERR order: {job} needs {other}, which is dropped"
    :needs_dropped(job, others) => "ERR order: {job} needs {others.join(", ")}, which are dropped"
    :start_before_turn(job, awaited) => "ERR order: {job} has to wait for {awaited.join(", ")}"
    :ahead_of_started(jobs, follower) => "ERR order: {follower} has started, so {jobs.join(", ")} can't come before it. List the work as a new job"
    :redo_ahead_of_started(job, [other]) => "ERR order: {other} has started, so {job} can't come before it. List the work as a new job, or first REDO {other} once it's done"
    :redo_ahead_of_started(job, others) => "ERR order: {others.join(", ")} have started, so {job} can't come before them. List the work as a new job, or first REDO them once they're done"
    :not_checked_in => "ERR phase: the car hasn't checked in"
    :checked_in => "ERR phase: the car has already checked in"
    :not_checked_out => "ERR phase: the car hasn't checked out"
    :checked_out => "ERR phase: the car has checked out. NEXT begins another stop"
    :unsafe(jobs) => "ERR safety: still to be done: {jobs.join(", ")}"
    :progress(job, state) => "ERR progress: {job} is {state}"
    :unrecorded(job, [part]) => "ERR progress: {job} is not under way, so {part} wasn't recorded. List a safety job to refit it"
    :unrecorded(job, parts) => "ERR progress: {job} is not under way, so {parts.join(", ")} weren't recorded. List a safety job to refit them"
    :busy(mechanic) => "ERR busy: {mechanic} is on a job"
    :nobody_free(job) => "ERR busy: everyone who could do {job} is on another job"
    :nothing_due => "ERR plan: the plan has no job to start now"
    :occupied(jobs) => "ERR occupied: the position is taken by {jobs.join(", ")}"
    :working(jobs) => "ERR working: still under way: {jobs.join(", ")}"
    :car(car) => "ERR car: the car is {car.description()}"
    :wrong_stance(what, needed) => "ERR car: {what} needs the car {needed.name}"
    :unfitted(job, parts) => "ERR unfitted: {job} still has {parts.join(", ")} off the car"
    :not_off(job, part) => "ERR missing: {job} has no part called {part} off the car"
    :not_held(job, reason) => "{reason.reply()}. The car isn't held for {job}"
  }
}
