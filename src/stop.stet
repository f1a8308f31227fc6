// One service stop, and the rules for changing it. Other modules can't write its fields.
import bytes { Bytes }
import ./jobs { Details, Job, Mechanic }
import ./refusal { Refusal }

pub const max_mechanics = 20
pub const max_jobs = 100

pub type Stop {
  pub readonly crew: Map<Text, Mechanic> = Map(),
  pub readonly jobs: Map<Text, Job> = Map(),
}
  // **Safety jobs.** None is ever marked as dropped, taken off the list or made less important.
  claim every _, job in @jobs { not (job.is_safety() and job.progress is :dropped) }
  claim every method {
    every name, job in (old self).jobs {
      if job.is_safety() { @jobs.get(name) is some(now) and now.is_safety() }
    }
  }

pub Stop is Bytes

pub fn Stop.new() -> Stop { Stop {} }

// ## The crew

// A mechanic who is already in the crew gets these skills in place of their old ones.
pub fn Stop.set_mechanic(edit self, name: Str, take mechanic: Mechanic) {
  if not @crew.has(name) and @crew.size >= max_mechanics {
    fail Refusal.full(max_mechanics, "mechanics")
  }

  var crew = copy @crew
  crew[name] = mechanic
  @set_crew(crew)
}

pub fn Stop.dismiss(edit self, name: Str) {
  if not @crew.has(name) { fail Refusal.missing("mechanic", name) }
  var crew = copy @crew
  crew.retain((each, _) => each != name)
  @set_crew(crew)
}

fn Stop.set_crew(edit self, take crew: Map<Text, Mechanic>) {
  for name, job in @jobs {
    if job.is_pending() { check_skills(crew, name, job.details) }
  }

  @crew = crew
}

// A job that nobody could do would leave the stop with no plan.
fn check_skills(crew: Map<Text, Mechanic>, name: Str, details: Details) {
  if not crew.any((_, mechanic) => mechanic.can_do(details)) { fail Refusal.unskilled(name) }
}

// ## The list of jobs

pub fn Stop.job(self, name: Str) -> Job { @jobs.get(name) else fail Refusal.missing("job", name) }

pub fn Stop.add_job(edit self, name: Str, take details: Details) {
  if @jobs.has(name) { fail Refusal.exists(name) }
  if @jobs.size >= max_jobs { fail Refusal.full(max_jobs, "jobs") }
  check_skills(@crew, name, details)
  @jobs[name] = Job { details }
}

// A dropped job goes back to waiting, since it may now be a safety job.
pub fn Stop.amend_job(edit self, name: Str, take details: Details) {
  job = @job(name)
  if job.is_safety() and details.importance is not :safety { fail Refusal.safety(name) }
  check_skills(@crew, name, details)
  @jobs[name] = Job { details, progress: if job.progress is :kept { :kept } else { :waiting } }
}

pub fn Stop.drop_job(edit self, name: Str) {
  job = @job(name)
  if job.is_safety() { fail Refusal.safety(name) }
  @jobs[name] = Job { ..job, progress: :dropped }
}

// Undoes an earlier choice to drop or keep a job. If `is_kept` is set, no plan may leave it out.
pub fn Stop.queue_job(edit self, name: Str, is_kept: Bool) {
  job = @job(name)
  check_skills(@crew, name, job.details)
  @jobs[name] = Job { ..job, progress: if is_kept { :kept } else { :waiting } }
}
