// Makes the plan that the chief is offered.
import ./plan { Plan }
import ./schedule { Problem }
import ./search { Order }
import ./stop { needs_are_met, Stop }
import ./timing { Elapsed }

// A stop can have this many jobs under way, and there's time to weigh each of them once.
const max_trials = 10

// If the plan drops anything, `without_drops` is what the chief would get by refusing to.
pub data Offer { plan: Plan, without_drops: Plan?, advice: Advice? = none }

// The timetable that has every job.
pub fn Offer.whole_plan(self) -> Plan { @without_drops else @plan }

// What the chief would save by dropping a job that's under way, and the plan that they'd then get.
pub data Advice { job: Text, plan: Plan, saving: Int }

// It names a job that's under way, and neither is a safety job nor is needed by one. Dropping that
// would save something.
pub spec fn Advice.is_safe(self, stop: Stop) -> Bool {
  stop.jobs.get(@job) is some(job)
    and job.progress is :running(_, _)
    and job.details.importance is not :safety
    and not stop.is_needed_for_safety(@job)
    and @saving > 0
}

// `earlier` is the offer that this one replaces.
pub fn make_offer(stop: Stop, now: Elapsed, earlier: Offer? = none) -> Offer {
  claim result.plan.is_sound(stop) and result.plan.is_safe(stop)
  claim if result.without_drops is some(plan) { plan.is_sound(stop) and plan.is_safe(stop) }
  claim result.plan.made_at == now
  claim if result.advice is some(advice) {
    advice.is_safe(stop)
      and advice.plan.is_safe(stop.supposing_dropped(advice.job))
      and result.plan.holds_up(advice.job, advice.plan, stop)
  }

  var offer = propose(Problem(stop, now), earlier)

  // A chief who has just taken the advice gets the plan that it promised, or a better one.
  if earlier?.advice is some(advice) { offer.consider(advice.plan, stop) }

  // Weighing the jobs may turn up a cheaper plan, and then they're weighed again if there's time.
  under_way = stop.jobs.count((_, job) => job.is_running())
  for _ in 0..max_trials / max(under_way, 1) {
    cost = offer.plan.cost(stop)
    offer.advise(stop)
    if offer.plan.cost(stop) == cost { break }
  }

  check_sound(offer.plan, stop)
  if offer.without_drops is some(whole) { check_sound(whole, stop) }
  if offer.advice is some(advice) { check_sound(advice.plan, stop.supposing_dropped(advice.job)) }
  offer
}

fn check_sound(plan: Plan, stop: Stop) {
  if not plan.is_sound(stop) { panic("the planner proposed an unsound plan") }
}

// Names the job whose DROP would save most. A tie goes to the job that was listed first.
fn Offer.advise(edit self, stop: Stop) {
  claim @plan.made_at == old @plan.made_at
  claim if @advice is some(advice) {
    advice.is_safe(stop) and @plan.holds_up(advice.job, advice.plan, stop)
  }

  cost = @plan.cost(stop)
  trials = stop.jobs.keys().filter_map(name => @weigh(name, stop))
  @advice = none
  for trial in trials.sorted_by(each => -each.saving) {
    // Its search may just have been luckier, and found a plan that doesn't need the DROP.
    plan = trial.sparing_its_mechanic(stop)
    @consider(plan, stop)
    saving = trial.saving - (cost - @plan.cost(stop))
    if saving <= 0 { return }
    if @plan.holds_up(trial.job, plan, stop) {
      @advice = Advice { job: trial.job, plan, saving }
      return
    }
  }
}

// A job is weighed by the very search that would follow its DROP at this second.
fn Offer.weigh(self, name: Str, stop: Stop) -> Advice? {
  claim if result is some(advice) { advice.is_safe(stop) }

  if not stop.jobs[name].is_running() { return none }
  at_most = @plan.cost(stop) - try worth_with_dependents(stop, name)
  if at_most <= 0 { return none }  // Not even a plan that cost nothing would do.

  supposed = stop.supposing_dropped(name)
  plan = propose(Problem(supposed, @plan.made_at), self).plan
  saving = at_most - plan.cost(supposed)
  if saving > 0 { Advice { job: name, plan, saving } } else { none }
}

// The same timetable, with others standing in for the job's mechanic if they're free to.
fn Advice.sparing_its_mechanic(self, stop: Stop) -> Plan {
  restaffed = Plan { ..@plan, slots: Problem(stop, @plan.made_at).restaffed(@plan.slots) }
  if restaffed.is_sound(stop.supposing_dropped(@job)) { restaffed } else { @plan }
}

// Fits a timetable to the stop as it is, and makes that the plan if it costs less.
fn Offer.consider(edit self, timetable: Plan, stop: Stop) {
  claim @plan.made_at == old @plan.made_at and @advice == old @advice

  problem = Problem(stop, @plan.made_at)
  plan = problem.to_plan(search.filled_order(problem, problem.steps_of(timetable.slots)).steps)
  if plan.cost(stop) >= @plan.cost(stop) { return }
  @without_drops = if plan.drops(stop).is_empty() { none } else { @whole_plan() }
  @plan = plan
}

// What the car would lose by a DROP of this job. It's none if that would take a safety job.
fn worth_with_dependents(stop: Stop, name: Str) -> Int? {
  claim if result is not none and stop.is_under_way(name) {
    stop.jobs[name].details.importance is not :safety and not stop.is_needed_for_safety(name)
  }

  proof needs_are_met(stop)
  var total: Int = try stop.jobs[name].worth()
  for other in stop.dependents(name) { total += try stop.jobs[other].worth() }
  total
}

// Whether the work is so far behind one of the plans that following it now brings a higher penalty.
pub fn Offer.has_slipped(self, stop: Stop, now: Elapsed) -> Bool {
  problem = Problem(stop, now)
  costs_more_now(@plan, problem)
    or (@without_drops is some(whole) and costs_more_now(whole, problem))
    or (@advice is some(advice)
      and costs_more_now(advice.plan, Problem(stop.supposing_dropped(advice.job), now)))
}

fn costs_more_now(plan: Plan, problem: Problem) -> Bool {
  ready_at = problem.to_plan(problem.steps_of(plan.slots)).ready_at
  problem.terms.penalty(ready_at) > problem.terms.penalty(plan.ready_at)
}

fn propose(problem: Problem, earlier: Offer?) -> Offer {
  claim result.plan.made_at == problem.now and result.advice is none

  best = search.best_order(problem, problem.steps_of(earlier?.plan.slots else []))
  has_drops = best.steps.size < problem.tasks.size
  var whole = best
  if has_drops {
    whole = Order(problem, search.best_order(problem.without_drops(), best.steps).steps)
  }

  // A search may not find again what the chief was quoted for refusing the drops.
  if earlier is some(offer) {
    quoted = Order(problem, problem.steps_of(offer.whole_plan().slots))
    if quoted.steps.size == problem.tasks.size and quoted.beats(whole) { whole = quoted }
  }

  // The first search may have missed a way to do it all.
  whole_plan = problem.to_plan(whole.steps)
  if not has_drops or whole.beats(best) { return Offer { plan: whole_plan, without_drops: none } }
  Offer { plan: problem.to_plan(best.steps), without_drops: whole_plan }
}
