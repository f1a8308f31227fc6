// One service stop, and the rules for changing it. Other modules can't write its fields.
part allowed

import bytes { Bytes }
import ./jobs { Amendment, Car, Details, Job, Mechanic, Stance }
import ./links { awaited, has_its_turn, is_linked, linked, linked_where, links_are_kept }
import ./refusal { Refusal }
import ./timing { Elapsed, Span, Terms }

pub const max_mechanics = 20
pub const max_jobs = 100
const max_parts_off = 1_000  // This is for each job.

pub type Phase = expected | in_service(checked_in: Moment) | checked_out(at: Elapsed)

pub type Stop {
  pub readonly phase: Phase = :expected,
  pub readonly terms: Terms = Terms {},
  pub readonly car: Car = :standing(:lowered),
  pub readonly crew: Map<Text, Mechanic> = Map(),
  pub readonly jobs: Map<Text, Job> = Map(),
}
  // **No clashes.** Two jobs that are under way never have the same mechanic, or share a position.
  // allow(slow-guard): there are at most `max_jobs` jobs.
  claim every name, job in @jobs {
    every other_name, other in @jobs {
      if name != other_name
          and job.progress is :running(mechanic, _)
          and other.progress is :running(other_mechanic, _) {
        mechanic != other_mechanic
          and every position in job.details.positions { not other.details.positions.has(position) }
      }
    }
  }
  // **The car.** It stands as each job that's under way needs it to.
  claim every _, job in @jobs {
    if job.progress is :running(_, _) and job.details.stance is some(needed) {
      @car == :standing(needed)
    }
  }
  // It moves only when it's reported to.
  claim every method except [begin_move, end_move] { @car == old @car }
  // **The clock.** Only check-in starts it and only checkout stops it. The terms change only when
  // they're set, so nothing else can alter a penalty.
  claim every method except [check_in, check_out] { @phase == old @phase }
  claim every method except [set_terms] { @terms == old @terms }
  // **Safety jobs.** None is ever marked as dropped, taken off the list or made less important.
  claim every _, job in @jobs {
    not (job.details.importance is :safety and job.progress is :dropped)
  }
  claim every method {
    every name, job in (old self).jobs {
      if job.details.importance is :safety {
        @jobs.get(name) is some(now) and now.details.importance is :safety
      }
    }
  }
  // **Needs.** A job that isn't dropped needs none that is, and one that has started needs only
  // jobs that are done. `needs_are_met` carries this through any number of jobs.
  claim every _, job in @jobs {
    every name in job.details.needs {
      job.progress is :dropped
        or (@jobs.get(name) is some(needed)
          and needed.progress is not :dropped
          and (job.progress is :waiting | :kept or needed.progress is :done))
    }
  }
  // **Order.** No change leaves a job under way or done while one that it follows is unfinished.
  claim every pub method {
    if is_in_order((old self).jobs) { is_in_order(@jobs) }
  }
  // **Skills.** No change leaves a job without a mechanic for it. This isn't claimed of every
  // Stop, since an earlier version could save one whose mechanic had lost a skill during a job.
  claim every pub method {
    if (old self).is_staffed() { @is_staffed() }
  }
  // **No short cuts.** A job gets under way only by being started, changes its mechanic only by
  // being handed over, and counts as done only by being reported done. While it's under way or
  // done, its details can't be changed to suit the rules above.
  claim every method except [start_job] {
    every name, job in @jobs {
      if job.progress is :running(_, _) { (old self).is_under_way(name) }
    }
  }
  claim every method except [start_job, hand_job] {
    every name, job in @jobs {
      if job.progress is :running(mechanic, _) {
        (old self).jobs.get(name) is some(before)
          and before.progress is :running(earlier_mechanic, _)
          and earlier_mechanic == mechanic
      }
    }
  }
  claim every method except [finish_job] {
    every name, job in @jobs {
      if job.progress is :done {
        (old self).jobs.get(name) is some(before) and before.progress is :done
      }
    }
  }
  claim every method {
    every name, job in (old self).jobs {
      if job.progress is :running(_, _) | :done {
        @jobs.get(name) is some(now) and now.details == job.details
      }
    }
  }
  // A job that's done stays done until it's sent back.
  claim every method except [redo_job] {
    every name, job in (old self).jobs {
      if job.progress is :done { @jobs.get(name) is some(now) and now.progress is :done }
    }
  }
  // **Parts.** A part counts as off until it's fitted, and its job can't end before then. So the
  // car isn't lowered while a job that needs it raised has a wheel off.
  claim every _, job in @jobs { job.parts_off.is_empty() or job.progress is :running(_, _) }
  claim every method except [fit_parts] {
    every name, job in (old self).jobs {
      every part in job.parts_off { @jobs.get(name) is some(now) and now.parts_off.has(part) }
    }
  }
  // **Checkout.** A car that has left was on its wheels, with every safety job done, every part
  // fitted and nobody working on it.
  claim if @phase is :checked_out(_) {
    @car is :standing(:lowered) and every _, job in @jobs {
      job.parts_off.is_empty()
        and job.progress is not :running(_, _)
        and (job.details.importance is not :safety or job.progress is :done)
    }
  }
  // **Refusals.** A change that's refused leaves the stop as it was.
  claim every method {
    if fails { identical(self, old self) }
  }

pub Stop is Bytes

pub fn Stop.new() -> Stop { Stop {} }

// The car's next stop, which has the same crew and terms, and no jobs yet.
pub fn Stop.next(self) -> Stop {
  claim succeeds == (@phase is :checked_out(_))
  claim if succeeds {
    result.phase is :expected
      and result.jobs.is_empty()
      and result.car == @car
      and result.terms == @terms
      and identical(result.crew, @crew)
  }

  if @phase is not :checked_out(_) { fail Refusal.not_checked_out }
  Stop { terms: @terms, crew: copy @crew }
}

// ## The clock

pub fn Stop.clock(self, now: Moment) -> Elapsed {
  // It reads the whole seconds since check-in, and stands still before that and after checkout.
  claim match @phase {
    :expected => result == 0
    :in_service(checked_in) => if now < checked_in {
      result == 0
    } else {
      result * 1_000_000 <= now.micros() - checked_in.micros() < (result + 1) * 1_000_000
    }
    :checked_out(at) => result == at
  }

  match @phase {
    :expected => 0
    // The machine's clock may have been set back to before the check-in.
    :in_service(checked_in) => max((now - checked_in).seconds(), 0)
    :checked_out(at) => at
  }
}

fn Stop.check_not_over(self) {
  if @phase is :checked_out(_) { fail Refusal.checked_out }
}

pub fn Stop.check_in_service(self) {
  @check_not_over()
  if @phase is :expected { fail Refusal.not_checked_in }
}

pub fn Stop.set_terms(edit self, terms: Terms) {
  // A penalty is final once the car has left.
  claim succeeds == (old @phase is not :checked_out(_))
  claim @terms == if succeeds { terms } else { old @terms }

  @check_not_over()
  @terms = terms
}

pub fn Stop.check_in(edit self, now: Moment) {
  // A second check-in can't restart the clock.
  claim succeeds == (old @phase is :expected)
  claim @phase == if succeeds { :in_service(now) } else { old @phase }

  @check_not_over()
  if @phase is not :expected { fail Refusal.checked_in }
  @phase = :in_service(now)
}

pub fn Stop.check_out(edit self, now: Moment) {
  // A car that's ready is never held back.
  claim succeeds == (old self).may_leave()
  claim @phase == if succeeds { :checked_out((old self).clock(now)) } else { old @phase }

  @check_in_service()
  for name, job in @jobs { check_fitted(name, job) }
  unfinished = @jobs_where(job => job.is_safety() and job.progress is not :done)
  if not unfinished.is_empty() { fail Refusal.unsafe(unfinished) }
  running = @jobs_where(job => job.is_running())
  if not running.is_empty() { fail Refusal.working(running) }
  if @car is not :standing(:lowered) { fail Refusal.wrong_stance("checkout", :lowered) }

  @phase = :checked_out(@clock(now))
}

// Waiting never lowers the penalty, and leaving in time never brings one.
pub proof fn lateness_is_charged(stop: Stop, earlier: Moment, later: Moment) {
  claim if earlier <= later {
    stop.terms.penalty(stop.clock(earlier)) <= stop.terms.penalty(stop.clock(later))
  }

  claim if stop.phase is :in_service(checked_in) {
    (stop.terms.penalty(stop.clock(later)) == 0)
      == (later.micros() - checked_in.micros() < (stop.terms.limit + 1) * 1_000_000)
  }
}

// ## The crew

// A mechanic who is already in the crew gets these skills in place of their old ones, which have to
// cover any job that they're on.
pub fn Stop.set_mechanic(edit self, name: Str, take mechanic: Mechanic) {
  claim succeeds == (old self).may_set_mechanic(name, old mechanic)
  claim if succeeds {
    every each: Text {
      @crew.get(each) == if each == name { some(old mechanic) } else { (old @crew).get(each) }
    }
  }

  if not @crew.has(name) and @crew.size >= max_mechanics {
    fail Refusal.full(max_mechanics, "mechanics")
  }

  for job_name, job in @jobs {
    if job.is_worked_by(name) and not mechanic.can_do(job.details) {
      fail Refusal.skill_in_use(name, job_name)
    }
  }

  var crew = copy @crew
  crew[name] = mechanic
  @set_crew(crew)
}

pub fn Stop.dismiss(edit self, name: Str) {
  claim succeeds == (old self).may_dismiss(name)

  if not @crew.has(name) { fail Refusal.missing("mechanic", name) }
  @check_free(name)
  var crew = copy @crew
  crew.retain((each, _) => each != name)
  @set_crew(crew)
}

fn Stop.set_crew(edit self, take crew: Map<Text, Mechanic>) {
  claim identical(@jobs, old @jobs)
  claim if succeeds {
    identical(@crew, old crew) and every _, job in @jobs {
      if job.progress is :waiting | :kept { @has_mechanic_for(job.details) }
    }
  }

  for name, job in @jobs {
    if job.is_pending() { check_skills(crew, name, job.details) }
  }

  @crew = crew
}

// A job that nobody could do would leave the stop with no plan.
fn check_skills(crew: Map<Text, Mechanic>, name: Str, details: Details) {
  if not crew.any((_, mechanic) => mechanic.can_do(details)) { fail Refusal.no_mechanic_for(name) }
}

// ## The list of jobs

pub fn Stop.job(self, name: Str) -> Job { @jobs.get(name) else fail Refusal.missing("job", name) }

fn Stop.unstarted_job(self, name: Str) -> Job {
  job = @job(name)
  match job.progress {
    :waiting | :kept | :dropped => job
    :running(_, _) => fail Refusal.progress(name, "under way")
    :done => fail Refusal.progress(name, "done")
  }
}

fn Stop.running_job(self, name: Str) -> Job {
  job = @job(name)
  if not job.is_running() { fail Refusal.progress(name, "not under way") }
  job
}

pub fn Stop.jobs_where(self, test: pure fn(Job) -> Bool) -> List<Text> {
  claim result.is_empty() == every _, job in @jobs { not test(job) }

  var names = List<Text>()
  for name, job in @jobs {
    if test(job) { names.push(name) }
  }

  names
}

pub fn Stop.add_job(edit self, name: Str, take details: Details) {
  claim succeeds == (old self).may_list(name, old details)

  @check_not_over()
  if @jobs.has(name) { fail Refusal.exists(name) }
  if @jobs.size >= max_jobs { fail Refusal.full(max_jobs, "jobs") }
  @put_job(name, Job { details })
}

// A dropped job stays dropped, unless it becomes a safety job.
pub fn Stop.amend_job(edit self, name: Str, amendment: Amendment) {
  claim succeeds == (old self).may_amend(name, amendment)

  @check_not_over()
  job = @unstarted_job(name)
  details = amendment.applied_to(job.details)
  if job.is_safety() and details.importance is not :safety { fail Refusal.safety(name) }
  comes_back = job.progress is :dropped and details.importance is :safety
  @put_job(name, Job { details, progress: if comes_back { :waiting } else { job.progress } })
}

// Lists a job, or puts it in place of the one with its name, if the crew and the order allow.
fn Stop.put_job(edit self, name: Str, take job: Job) {
  // It's no way to start a job, drop one, make one less important or change one that has started.
  proved require @phase is not :checked_out(_) and job.parts_off.is_empty()
  proved require job.is_pending()
    or (job.progress is :dropped and @jobs.get(name)?.progress == :dropped and not job.is_safety())
  proved require if @jobs.get(name) is some(was) {
    not was.has_started() and (job.is_safety() or not was.is_safety())
  }

  claim identical(@crew, old @crew)
  claim if succeeds { (old self).would_have(@jobs, name, old job) }
  claim if is_in_order(old @jobs) { is_in_order(@jobs) }

  check_skills(@crew, name, job.details)
  @check_order(name, job)
  @jobs[name] = job
  proof links.named_jobs_are_linked(@jobs, name)
}

// Fails if listing this job, or putting it in place of the one with its name, would break the
// order.
fn Stop.check_order(self, name: Str, job: Job) {
  claim succeeds == @may_order(name, job)

  for other in job.details.needs + job.details.after {
    if not @jobs.has(other) { fail Refusal.missing("job", other) }
  }

  var jobs = copy @jobs
  jobs[name] = job
  prove @would_have(jobs, name, job)
  prove every other: Map<Text, Job> {
    if @would_have(other, name, job) {
      has_place(other, name, job) == has_place(jobs, name, job)
        and is_in_order(other) == is_in_order(jobs)
    }
  } by {
    links_are_kept(jobs, other)
  }

  if linked(jobs, :follows, name).has(name) { fail Refusal.follows_itself(name) }
  if job.progress is not :dropped {
    dropped = linked_where(jobs, :needs, name, other => other.progress is :dropped)
    if not dropped.is_empty() { fail Refusal.needs_dropped(name, dropped) }
  }

  check_started_in_turn(jobs)
}

// A job that has started can follow another through a dropped one, so each of them is looked at.
fn check_started_in_turn(jobs: Map<Text, Job>) {
  claim succeeds == is_in_order(jobs)

  for name, job in jobs {
    if not job.has_started() { continue }
    late = awaited(jobs, name)
    if not late.is_empty() { fail Refusal.ahead_of_started(late, name) }
  }
}

// The waiting jobs that need this one, in the order that they were listed.
pub fn Stop.dependents(self, name: Str) -> List<Text> {
  claim every other: Text { result.has(other) == @goes_with(other, name) }

  @jobs.keys().filter(other => @jobs[other].is_pending() and linked(@jobs, :needs, other).has(name))
}

// These keep the job from being dropped. They're in the order that they were listed.
pub fn Stop.safety_jobs_needing(self, name: Str) -> List<Text> {
  claim result.is_empty() == not @is_needed_for_safety(name)

  @jobs.keys().filter(other => @jobs[other].is_safety() and linked(@jobs, :needs, other).has(name))
}

// The time that the car would lose on the stages without these jobs.
pub fn Stop.worth_of(self, names: [Text]) -> Int {
  names.sum(name => @jobs[name].worth() else panic("a safety job is never dropped"))
}

// A job that's under way can be dropped too, which frees its mechanic. Returns the jobs that were
// dropped with it.
pub fn Stop.drop_job(edit self, name: Str) -> List<Text> {
  claim succeeds == (old self).may_drop(name)
  claim if succeeds { @jobs.get(name) is some(job) and job.progress is :dropped }
  claim if succeeds { (old self).is_dropped_in(name, @jobs) }
  claim if succeeds {
    every other: Text { result.has(other) == (old self).goes_with(other, name) }
  }

  proof needs_are_met(self)
  @check_not_over()
  job = @job(name)
  if job.progress is :done { fail Refusal.progress(name, "done") }
  if job.is_safety() { fail Refusal.safety(name) }
  safety_jobs = @safety_jobs_needing(name)
  if not safety_jobs.is_empty() { fail Refusal.needed(name, safety_jobs) }
  check_fitted(name, job)
  dependents = @dependents(name)
  @jobs = @jobs_after_drop(name)
  dependents
}

// The stop as it would be with this job's parts fitted and the job dropped. It's only for planning,
// and the store refuses one that forgets a part.
pub fn Stop.supposing_dropped(self, name: Str) -> Stop {
  require @jobs.get(name) is some(job) and not job.is_safety() and job.progress is not :done
  claim @is_dropped_in(name, result.jobs)

  if not @safety_jobs_needing(name).is_empty() { panic("a safety job needs it") }
  Stop { ..self, jobs: @jobs_after_drop(name) }
}

fn Stop.jobs_after_drop(self, name: Str) -> Map<Text, Job> {
  require @jobs.get(name) is some(job) and job.progress is not :done
  claim @is_dropped_in(name, result)
  claim if is_in_order(@jobs) { is_in_order(result) }
  claim every _, job in result {
    job.progress is :dropped
      or every needed in job.details.needs { needed != name and not @goes_with(needed, name) }
  }

  var jobs = copy @jobs
  dropped = @dependents(name) + [name]
  for at, other in dropped {
    invariant every each, _ in jobs { @jobs.has(each) }
    invariant every each, was in @jobs {
      jobs.get(each)
        == if dropped[..at].has(each) {
          Job { details: was.details, progress: :dropped }
        } else {
          was
        }
    }

    jobs[other] = Job { details: @jobs[other].details, progress: :dropped }
  }

  prove every each: Text {
    dropped.has(each) == (each == name or @goes_with(each, name))
  }

  proof links_are_kept(@jobs, jobs)
  proof links.chains_join(@jobs, :needs)
  proof needs_are_met(self)
  prove every each, job in @jobs {
    every needed in job.details.needs {
      if needed == name or @goes_with(needed, name) { is_linked(@jobs, :needs, each, name) }
    }
  } by {
    links.named_jobs_are_linked(@jobs, each)
  }

  jobs
}

// Undoes an earlier choice to drop or keep a job. If `is_kept` is set, no plan may leave it out.
pub fn Stop.queue_job(edit self, name: Str, is_kept: Bool) {
  claim succeeds == (old self).may_queue(name, is_kept)

  @check_not_over()
  job = @unstarted_job(name)
  @put_job(name, Job { ..job, progress: if is_kept { :kept } else { :waiting } })
}

// **Nothing that a safety job needs is ever dropped,** however many jobs lie between them, and all
// that a job needs was done before it started.
pub proof fn needs_are_met(stop: Stop) {
  claim every name, job in stop.jobs {
    every other: Text {
      if is_linked(stop.jobs, :needs, name, other) and job.progress is not :dropped {
        stop.jobs.get(other) is some(needed)
          and needed.progress is not :dropped
          and (job.progress is :waiting | :kept or needed.progress is :done)
      }
    }
  }

  claim every name, job in stop.jobs {
    every other, needed in stop.jobs {
      if job.details.importance is :safety and is_linked(stop.jobs, :needs, name, other) {
        needed.progress is not :dropped
      }
    }
  }

  prove every name, job in stop.jobs {
    every other: Text {
      every chain: links.Chain {
        if chain.leads(stop.jobs, :needs, name, other) and job.progress is not :dropped {
          every i in 1..chain.names.size {
            stop.jobs.get(chain.names[i]) is some(needed)
              and needed.progress is not :dropped
              and (job.progress is :waiting | :kept or needed.progress is :done)
          }
        }
      }
    }
  }
}

// ## The work

pub fn Stop.is_free(self, mechanic: Str) -> Bool {
  not @jobs.any((_, job) => job.is_worked_by(mechanic))
}

fn Stop.check_free(self, mechanic: Str) {
  if not @is_free(mechanic) { fail Refusal.busy(mechanic) }
}

// Fails unless the job could start now, given a mechanic.
pub fn Stop.check_ready(self, name: Str) {
  claim succeeds == @is_ready_for(name)

  @check_in_service()
  job = @unstarted_job(name)
  if job.progress is :dropped { fail Refusal.progress(name, "dropped") }
  earlier = awaited(@jobs, name)
  if not earlier.is_empty() { fail Refusal.start_before_turn(name, earlier) }
  if job.details.stance is some(needed) and @car != :standing(needed) {
    fail Refusal.wrong_stance(name, needed)
  }

  in_the_way =
    @jobs_where(other => other.is_running() and other.details.shares_position(job.details))
  if not in_the_way.is_empty() { fail Refusal.occupied(in_the_way) }
}

pub fn Stop.start_job(edit self, name: Str, mechanic: Str, now: Moment) {
  claim succeeds == ((old self).is_ready_for(name) and (old self).may_assign(name, mechanic))
  claim every each, job in @jobs { each == name or (old self).jobs.get(each) == job }
  claim if succeeds {
    @jobs.get(name) is some(job)
      and job.details == (old self).jobs[name].details
      and job.progress is :running(worker, due)
      and worker == mechanic
      and due == @clock(now) + job.details.duration
      and @crew.get(mechanic) is some(member)
      and has_skills(member, job.details)
      and job.parts_off == job.details.parts
  }

  @check_ready(name)
  job = @job(name)
  member = @crew.get(mechanic) else fail Refusal.missing("mechanic", mechanic)
  if not member.can_do(job.details) { fail Refusal.no_mechanic_for(name) }
  @check_free(mechanic)
  proof links.named_jobs_are_linked(@jobs, name)
  @jobs[name] = Job {
    ..job,
    progress: :running(mechanic, @clock(now) + job.details.duration),
    parts_off: job.details.parts,
  }

  proof links_are_kept(old @jobs, @jobs)
}

pub fn Stop.set_time_left(edit self, name: Str, left: Span, now: Moment) {
  claim succeeds == (old self).is_under_way(name)
  claim if succeeds {
    @jobs.get(name) is some(job) and job.progress is :running(_, due) and due == @clock(now) + left
  }

  job = @job(name)
  :running(mechanic, _) = job.progress else fail Refusal.progress(name, "not under way")
  @jobs[name] = Job { ..job, progress: :running(mechanic, @clock(now) + left) }
  proof links_are_kept(old @jobs, @jobs)
}

// Returns the mechanic who had the job.
pub fn Stop.hand_job(edit self, name: Str, mechanic: Str) -> Text {
  claim succeeds == (old self).may_hand(name, mechanic)
  claim if succeeds {
    (old self).has_at_work(name, result) and @has_at_work(name, mechanic) and @is_free(result)
  }

  job = @job(name)
  member = @crew.get(mechanic) else fail Refusal.missing("mechanic", mechanic)
  :running(relieved, due) = job.progress else fail Refusal.progress(name, "not under way")
  if not member.can_do(job.details) { fail Refusal.unable_to_take_over(mechanic, name) }
  @check_free(mechanic)
  @jobs[name] = Job { ..job, progress: :running(mechanic, due) }
  proof links_are_kept(old @jobs, @jobs)
  relieved
}

pub fn Stop.finish_job(edit self, name: Str) {
  claim succeeds == (old self).may_finish(name)
  claim if succeeds { @jobs.get(name) is some(job) and job.progress is :done }

  // No other job ends with it.
  claim every each, job in @jobs { each == name or (old self).jobs.get(each) == job }

  job = @running_job(name)
  check_fitted(name, job)
  @jobs[name] = Job { ..job, progress: :done }
  proof links_are_kept(old @jobs, @jobs)
}

// Sends back a job that's done. It can't wait again while one that follows it has started, and only
// the chief may send that one back too.
pub fn Stop.redo_job(edit self, name: Str) {
  claim succeeds == (old self).may_redo(name)
  claim if succeeds {
    @jobs.get(name)
      == Job { details: (old self).jobs[name].details, progress: :waiting, parts_off: [] }
  }

  // No other job changes, and the list keeps its order.
  claim every each, job in @jobs { each == name or (old self).jobs.get(each) == job }
  claim @jobs.keys() == (old self).jobs.keys()

  // A safety job holds the car again.
  claim if succeeds and (old self).jobs[name].details.importance is :safety { not @may_leave() }

  @check_not_over()
  job = @job(name)
  if job.progress is not :done { fail Refusal.progress(name, "not done") }
  check_skills(@crew, name, job.details)
  started = @jobs.keys()
    .filter(other => @jobs[other].has_started() and linked(@jobs, :follows, other).has(name))
  if not started.is_empty() { fail Refusal.redo_ahead_of_started(name, started) }
  prove every other, follower in @jobs {
    if follower.details.needs.has(name) { is_linked(@jobs, :follows, other, name) }
  } by {
    links.named_jobs_are_linked(@jobs, other)
  }

  @jobs[name] = Job { ..job, progress: :waiting }
  proof links_are_kept(old @jobs, @jobs)
}

// ## The car

// This is asked before the jack is touched, so that a refusal comes in time.
pub fn Stop.begin_move(edit self, to: Stance, now: Moment) {
  claim succeeds == (old self).may_move(to)
  claim @car == if succeeds { :moving(to, @clock(now) + @terms.jack) } else { old @car }

  @check_in_service()
  if @car == :standing(to) or (@car is :moving(already, _) and already == to) {
    fail Refusal.car(@car)
  }

  in_the_way = @jobs_where(job => job.is_running() and job.details.stance is not none)
  if not in_the_way.is_empty() { fail Refusal.working(in_the_way) }
  @car = :moving(to, @clock(now) + @terms.jack)
}

pub fn Stop.end_move(edit self, stance: Stance) {
  claim succeeds == (old @car is :moving(to, _) and to == stance)
  claim @car == if succeeds { :standing(stance) } else { old @car }

  if not (@car is :moving(to, _) and to == stance) { fail Refusal.car(@car) }
  @car = :standing(stance)
}

// ## Parts

fn check_fitted(name: Str, job: Job) {
  if not job.parts_off.is_empty() { fail Refusal.unfitted(name, job.parts_off) }
}

// Records parts that a job turned out to need off, besides those in its details.
pub fn Stop.remove_parts(edit self, name: Str, parts: [Text]) {
  claim succeeds == (old self).may_remove(name, parts)
  claim if succeeds {
    @jobs.get(name) is some(job) and every part in parts { job.parts_off.has(part) }
  }

  claim if succeeds {
    was = (old self).jobs[name]
    (old self).would_have(@jobs, name, Job { ..was, parts_off: was.parts_off + parts })
  }

  job = @job(name)
  if not job.is_running() { fail Refusal.unrecorded(name, parts) }
  for part in parts {
    if job.parts_off.has(part) { fail Refusal.already_off(name, part) }
  }

  parts_off = job.parts_off + parts
  if parts_off.size > max_parts_off { fail Refusal.full(max_parts_off, "parts off for one job") }
  @jobs[name] = Job { ..job, parts_off }
  proof links_are_kept(old @jobs, @jobs)
}

pub fn Stop.fit_parts(edit self, name: Str, parts: [Text]) {
  claim succeeds == (old self).may_fit(name, parts)
  claim if succeeds {
    @jobs.get(name) is some(job) and every part in parts { not job.parts_off.has(part) }
  }

  claim if succeeds {
    was = (old self).jobs[name]
    (old self).would_have(@jobs, name, Job { ..was, parts_off: @jobs[name].parts_off })
  }

  // Only the parts that were named stop counting as off.
  claim every each, job in (old self).jobs {
    every part in job.parts_off {
      (each == name and parts.has(part))
        or (@jobs.get(each) is some(now) and now.parts_off.has(part))
    }
  }

  job = @running_job(name)
  for part in parts {
    if not job.parts_off.has(part) { fail Refusal.not_off(name, part) }
  }

  @jobs[name] = Job { ..job, parts_off: job.parts_off.filter(part => not parts.has(part)) }
  proof links_are_kept(old @jobs, @jobs)
}
