// One service stop, and the rules for changing it. Other modules can't write its fields.
import bytes { Bytes }
import ./jobs { Details, Job, Mechanic }
import ./refusal { Refusal }
import ./timing { Elapsed, Terms }

pub const max_mechanics = 20
pub const max_jobs = 100

pub type Phase = expected | in_service(checked_in: Moment) | checked_out(at: Elapsed)

pub type Stop {
  pub readonly phase: Phase = :expected,
  pub readonly terms: Terms = Terms {},
  pub readonly crew: Map<Text, Mechanic> = Map(),
  pub readonly jobs: Map<Text, Job> = Map(),
}
  // **Safety jobs.** None is ever marked as dropped, taken off the list or made less important.
  claim every _, job in @jobs { not (job.is_safety() and job.progress is :dropped) }
  claim every method {
    every name, job in (old self).jobs {
      if job.is_safety() { @jobs.get(name) is some(now) and now.is_safety() }
    }
  }
  // **Checkout.** A car that has left had no safety job outstanding.
  claim if @phase is :checked_out(_) {
    every _, job in @jobs { not job.is_safety() }
  }

pub Stop is Bytes

pub fn Stop.new() -> Stop { Stop {} }

// The car's next stop, which has the same crew and terms, and no jobs yet.
pub fn Stop.next(self) -> Stop {
  claim succeeds == (@phase is :checked_out(_))

  if @phase is not :checked_out(_) { fail Refusal.not_checked_out }
  Stop { terms: @terms, crew: copy @crew }
}

// ## The clock

pub fn Stop.clock(self, now: Moment) -> Elapsed {
  match @phase {
    :expected => 0
    // The machine's clock may have been set back to before the check-in.
    :in_service(checked_in) => max((now - checked_in).seconds(), 0)
    :checked_out(at) => at
  }
}

fn Stop.check_not_over(self) {
  if @phase is :checked_out(_) { fail Refusal.checked_out }
}

fn Stop.check_in_service(self) {
  @check_not_over()
  if @phase is :expected { fail Refusal.not_checked_in }
}

pub fn Stop.set_terms(edit self, terms: Terms) {
  @check_not_over()
  @terms = terms
}

pub fn Stop.check_in(edit self, now: Moment) {
  // A second check-in can't restart the clock.
  claim succeeds == (old @phase is :expected)
  claim @phase == if succeeds { :in_service(now) } else { old @phase }

  @check_not_over()
  if @phase is not :expected { fail Refusal.checked_in }
  @phase = :in_service(now)
}

pub fn Stop.check_out(edit self, now: Moment) {
  claim if succeeds { @phase == :checked_out((old self).clock(now)) }

  @check_in_service()
  unfinished = @jobs_where(job => job.is_safety())
  if not unfinished.is_empty() { fail Refusal.unsafe(unfinished) }

  @phase = :checked_out(@clock(now))
}

// ## The crew

// A mechanic who is already in the crew gets these skills in place of their old ones.
pub fn Stop.set_mechanic(edit self, name: Str, take mechanic: Mechanic) {
  if not @crew.has(name) and @crew.size >= max_mechanics {
    fail Refusal.full(max_mechanics, "mechanics")
  }

  var crew = copy @crew
  crew[name] = mechanic
  @set_crew(crew)
}

pub fn Stop.dismiss(edit self, name: Str) {
  if not @crew.has(name) { fail Refusal.missing("mechanic", name) }
  var crew = copy @crew
  crew.retain((each, _) => each != name)
  @set_crew(crew)
}

fn Stop.set_crew(edit self, take crew: Map<Text, Mechanic>) {
  for name, job in @jobs {
    if job.is_pending() { check_skills(crew, name, job.details) }
  }

  @crew = crew
}

// A job that nobody could do would leave the stop with no plan.
fn check_skills(crew: Map<Text, Mechanic>, name: Str, details: Details) {
  if not crew.any((_, mechanic) => mechanic.can_do(details)) { fail Refusal.unskilled(name) }
}

// ## The list of jobs

pub fn Stop.job(self, name: Str) -> Job { @jobs.get(name) else fail Refusal.missing("job", name) }

pub fn Stop.jobs_where(self, test: fn(Job) -> Bool) -> List<Text> {
  var names = List<Text>()
  for name, job in @jobs {
    if test(job) { names.push(name) }
  }

  names
}

pub fn Stop.add_job(edit self, name: Str, take details: Details) {
  @check_not_over()
  if @jobs.has(name) { fail Refusal.exists(name) }
  if @jobs.size >= max_jobs { fail Refusal.full(max_jobs, "jobs") }
  check_skills(@crew, name, details)
  @jobs[name] = Job { details }
}

// A dropped job goes back to waiting, since it may now be a safety job.
pub fn Stop.amend_job(edit self, name: Str, take details: Details) {
  @check_not_over()
  job = @job(name)
  if job.is_safety() and details.importance is not :safety { fail Refusal.safety(name) }
  check_skills(@crew, name, details)
  @jobs[name] = Job { details, progress: if job.progress is :kept { :kept } else { :waiting } }
}

pub fn Stop.drop_job(edit self, name: Str) {
  @check_not_over()
  job = @job(name)
  if job.is_safety() { fail Refusal.safety(name) }
  @jobs[name] = Job { ..job, progress: :dropped }
}

// Undoes an earlier choice to drop or keep a job. If `is_kept` is set, no plan may leave it out.
pub fn Stop.queue_job(edit self, name: Str, is_kept: Bool) {
  @check_not_over()
  job = @job(name)
  check_skills(@crew, name, job.details)
  @jobs[name] = Job { ..job, progress: if is_kept { :kept } else { :waiting } }
}
