// Makes the plan that the chief is offered.
import ./plan { Plan }
import ./schedule { Problem }
import ./search { Order }
import ./stop { needs_are_met, Stop }
import ./timing { Elapsed }

// If the plan drops anything, `without_drops` is what the chief would get by refusing to.
pub data Offer { plan: Plan, without_drops: Plan?, advice: Advice? = none }

// The timetable that has every job.
pub fn Offer.whole_plan(self) -> Plan { @without_drops else @plan }

// What the chief would save by dropping a job that's under way, and the plan that they'd then get.
pub data Advice { job: Text, plan: Plan, saving: Int }

// It names a job that's under way, and neither is a safety job nor is needed by one. Dropping that
// would save something.
pub spec fn Advice.is_safe(self, stop: Stop) -> Bool {
  stop.jobs.get(@job) is some(job)
    and job.progress is :running(_, _)
    and job.details.importance is not :safety
    and not stop.is_needed_for_safety(@job)
    and @saving > 0
}

// `earlier` is the offer that this one replaces.
pub fn make_offer(stop: Stop, now: Elapsed, earlier: Offer? = none) -> Offer {
  claim result.plan.is_sound(stop) and result.plan.is_safe(stop)
  claim if result.without_drops is some(plan) { plan.is_sound(stop) and plan.is_safe(stop) }
  claim result.plan.made_at == now
  claim if result.advice is some(advice) {
    advice.is_safe(stop) and advice.plan.is_safe(stop.supposing_dropped(advice.job))
  }

  var offer = propose(Problem(stop, now), earlier)
  check_sound(offer.plan, stop)
  if offer.without_drops is some(whole) { check_sound(whole, stop) }
  offer.advice = best_advice(stop, offer)
  if offer.advice is some(advice) { check_sound(advice.plan, stop.supposing_dropped(advice.job)) }
  offer
}

fn check_sound(plan: Plan, stop: Stop) {
  if not plan.is_sound(stop) { panic("the planner proposed an unsound plan") }
}

// Each job is weighed by the very search that would follow its DROP at this second, so that the two
// agree. A tie goes to the job that was listed first.
fn best_advice(stop: Stop, current: Offer) -> Advice? {
  claim if result is some(advice) { advice.is_safe(stop) }

  cost = current.plan.cost(stop)
  var best: Advice? = none
  for name, job in stop.jobs {
    if not job.is_running() { continue }
    worth = worth_with_dependents(stop, name) else continue
    to_beat = best?.saving else 0
    if cost - worth <= to_beat { continue }  // Not even a plan that cost nothing would do.

    supposed = stop.supposing_dropped(name)
    plan = propose(Problem(supposed, current.plan.made_at), current).plan
    saving = cost - plan.cost(supposed) - worth
    if saving > to_beat { best = Advice { job: name, plan, saving } }
  }

  best
}

// What the car would lose by a DROP of this job. It's none if that would take a safety job.
fn worth_with_dependents(stop: Stop, name: Str) -> Int? {
  claim if result is not none and stop.is_under_way(name) {
    stop.jobs[name].details.importance is not :safety and not stop.is_needed_for_safety(name)
  }

  proof needs_are_met(stop)
  var total: Int = try stop.jobs[name].worth()
  for other in stop.dependents(name) { total += try stop.jobs[other].worth() }
  total
}

// Whether the work is so far behind one of the plans that following it now brings a higher penalty.
pub fn Offer.has_slipped(self, stop: Stop, now: Elapsed) -> Bool {
  problem = Problem(stop, now)
  costs_more_now(@plan, problem)
    or (@without_drops is some(whole) and costs_more_now(whole, problem))
    or (@advice is some(advice)
      and costs_more_now(advice.plan, Problem(stop.supposing_dropped(advice.job), now)))
}

fn costs_more_now(plan: Plan, problem: Problem) -> Bool {
  ready_at = problem.to_plan(problem.steps_of(plan.slots)).ready_at
  problem.terms.penalty(ready_at) > problem.terms.penalty(plan.ready_at)
}

fn propose(problem: Problem, earlier: Offer?) -> Offer {
  best = search.best_order(problem, problem.steps_of(earlier?.plan.slots else []))
  has_drops = best.steps.size < problem.tasks.size
  var whole = best
  if has_drops {
    whole = Order(problem, search.best_order(problem.without_drops(), best.steps).steps)
  }

  // A search may not find again what the chief was quoted for refusing the drops.
  if earlier is some(offer) {
    quoted = Order(problem, problem.steps_of(offer.whole_plan().slots))
    if quoted.steps.size == problem.tasks.size and quoted.beats(whole) { whole = quoted }
  }

  // The first search may have missed a way to do it all.
  whole_plan = problem.to_plan(whole.steps)
  if not has_drops or whole.beats(best) { return Offer { plan: whole_plan, without_drops: none } }
  Offer { plan: problem.to_plan(best.steps), without_drops: whole_plan }
}
