// Makes the plan that the chief is offered.
import ./links { linked }
import ./plan { clash, Plan }
import ./schedule { Problem, Step }
import ./search { Order }
import ./stop { Stop }
import ./timing { Elapsed }

// If the plan drops anything, `without_drops` is what the chief would get by refusing to.
pub data Offer { plan: Plan, without_drops: Plan?, advice: Advice? = none }

// The timetable that has every job.
pub fn Offer.whole_plan(self) -> Plan { @without_drops else @plan }

// What the chief would save by dropping a job that's under way, and the plan that they'd then get.
pub data Advice { job: Text, plan: Plan, saving: Int }

pub spec fn Advice.is_safe(self, stop: Stop) -> Bool {
  may_advise_dropping(stop, @job) and @saving > 0
}

// The job is under way, and neither is a safety job nor is needed by one.
spec fn may_advise_dropping(stop: Stop, name: Str) -> Bool {
  stop.jobs.get(name) is some(job)
    and job.progress is :running(_, _)
    and job.details.importance is not :safety
    and not stop.is_needed_for_safety(name)
}

// `earlier` is the offer that this one replaces.
pub fn make_offer(stop: Stop, now: Elapsed, earlier: Offer? = none) -> Offer {
  claim result.plan.is_sound(stop) and result.plan.made_at == now
  claim if result.without_drops is some(plan) { plan.is_sound(stop) }
  claim if result.advice is some(advice) {
    advice.is_safe(stop)
      and advice.plan.is_sound(stop.supposing_dropped(advice.job))
      and holds_something_up(advice.job, result.plan, advice.plan, stop)
  }

  // First plan the waiting jobs around those that are under way.
  proposal = propose(stop, now, earlier)

  // Then see whether one that's under way costs more time than it's worth.
  offer = with_advice(proposal, stop)

  // Nothing is proved of the search, so each timetable is checked before anyone sees it.
  check_sound(offer.plan, stop)
  if offer.without_drops is some(whole) { check_sound(whole, stop) }
  if offer.advice is some(advice) { check_sound(advice.plan, stop.supposing_dropped(advice.job)) }
  offer
}

fn check_sound(plan: Plan, stop: Stop) {
  if not plan.is_sound(stop) { panic("the planner proposed an unsound plan") }
}

// ## Planning the waiting jobs

// The timetables of an earlier offer, as far as they still fit the stop. A search may not find them
// again, and the chief has been told what they give.
data Carryover {
  plan: List<Step> = [],  // The search starts here, so the crew isn't reshuffled for nothing.
  quoted: List<Step>? = none,  // A chief who refuses the drops gets this, or better.
  promised: List<Step>? = none,  // A chief who takes the advice gets this, or better.
}

fn carry_over(earlier: Offer?, problem: Problem) -> Carryover {
  offer = earlier else return Carryover {}
  whole = problem.steps_of(offer.whole_plan().slots)
  Carryover {
    plan: problem.steps_of(offer.plan.slots),
    quoted: if whole.size == problem.tasks.size { whole } else { none },  // It must have every job.
    promised: offer.advice.map(advice => problem.steps_of(advice.plan.slots)),
  }
}

fn propose(stop: Stop, now: Elapsed, earlier: Offer?) -> Offer {
  claim result.plan.made_at == now and result.advice is none

  problem = Problem(stop, now)
  carried = carry_over(earlier, problem)
  best = search.best_order(problem, carried.plan)
  whole = best_whole_order(problem, best, carried.quoted)

  // The first search may have missed a way to do it all.
  whole_plan = problem.to_plan(whole.steps)
  var offer = if best.has_drops() and not whole.beats(best) {
    Offer { plan: problem.to_plan(best.steps), without_drops: whole_plan }
  } else {
    Offer { plan: whole_plan, without_drops: none }
  }

  if carried.promised is some(steps) { offer.adopt_if_cheaper(problem, steps, stop) }
  offer
}

// The best order that has every job. If `best` drops some, that takes a second search.
fn best_whole_order(problem: Problem, best: Order, quoted: List<Step>?) -> Order {
  found = if best.has_drops() {
    Order(problem, search.best_order(problem.without_drops(), best.steps).steps)
  } else {
    best
  }

  earlier = Order(problem, quoted else return found)
  if earlier.beats(found) { earlier } else { found }
}

// Adds the jobs that these steps lack and ought to have, and makes that the plan if it costs less.
fn Offer.adopt_if_cheaper(edit self, problem: Problem, steps: [Step], stop: Stop) {
  require problem.now == @plan.made_at
  claim @plan.made_at == old @plan.made_at and @advice == old @advice

  plan = problem.to_plan(search.filled_order(problem, steps).steps)
  if plan.cost(stop) >= @plan.cost(stop) { return }
  @without_drops = if plan.drops(stop).is_empty() { none } else { @whole_plan() }
  @plan = plan
}

// ## Weighing the jobs that are under way

// What would come of dropping a job that's under way. `cost` is all the time that the car would
// then lose: by this plan, and for want of the job and those that need it.
data Trial { job: Text, plan: Plan, cost: Int }

// The time budget for one offer. Each trial is a whole search, and there's time for this many. It's
// also the most jobs that can be under way, one at each position, so each is weighed at least once.
const max_trials = 10

// A round takes a trial for each job that's under way.
fn affordable_rounds(stop: Stop) -> Int {
  under_way = stop.jobs.count((_, job) => job.is_running())
  if under_way == 0 { 0 } else { max_trials / under_way }
}

// Adds the advice, if there is any. A round of trials may also turn up a cheaper plan, and then the
// jobs are weighed again from that one, if there's time.
fn with_advice(proposal: Offer, stop: Stop) -> Offer {
  claim result.plan.made_at == proposal.plan.made_at
  claim if result.advice is some(advice) {
    advice.is_safe(stop) and holds_something_up(advice.job, result.plan, advice.plan, stop)
  }

  // The advice joins the offer only at the end, or the next round's trials would carry it over.
  var offer = copy proposal, advice: Advice? = none
  for _ in 0..affordable_rounds(stop) {
    cost = offer.plan.cost(stop)
    advice = offer.improve_and_advise(stop)
    if offer.plan.cost(stop) == cost { break }
  }

  Offer { ..offer, advice }
}

// One round. It goes through the trials from the cheapest, and advises the first DROP that's still
// worth making once the plan has had the use of its timetable. A tie goes to the job listed first.
fn Offer.improve_and_advise(edit self, stop: Stop) -> Advice? {
  claim @plan.made_at == old @plan.made_at
  claim if result is some(advice) {
    advice.is_safe(stop) and holds_something_up(advice.job, @plan, advice.plan, stop)
  }

  trials = stop.jobs.keys().filter_map(name => @try_dropping(name, stop))
  for trial in trials.sorted_by(each => each.cost) {
    // Its search may just have been luckier, and found a timetable that doesn't need the DROP.
    problem = Problem(stop, @plan.made_at)
    timetable = trial.sparing_its_mechanic(problem, stop)
    @adopt_if_cheaper(problem, problem.steps_of(timetable.slots), stop)

    saving = @plan.cost(stop) - trial.cost
    if saving <= 0 { return none }  // The other trials cost at least as much.
    if holds_something_up(trial.job, @plan, timetable, stop) {
      return Advice { job: trial.job, plan: timetable, saving }
    }
  }

  none
}

// Runs the very search that would follow a DROP of the job at this second. It's none unless the job
// is under way, may be dropped, and would then cost less than the plan does.
fn Offer.try_dropping(self, name: Str, stop: Stop) -> Trial? {
  claim if result is some(trial) { may_advise_dropping(stop, trial.job) }

  job = stop.jobs[name]
  if not job.is_running() or job.is_safety() { return none }
  if not stop.safety_jobs_needing(name).is_empty() { return none }
  worth = stop.worth_of(stop.dependents(name) + [name])
  to_beat = @plan.cost(stop)
  if worth >= to_beat { return none }  // Not even a plan that cost nothing would do.

  supposed = stop.supposing_dropped(name)
  plan = propose(supposed, @plan.made_at, self).plan
  cost = worth + plan.cost(supposed)
  if cost < to_beat { Trial { job: name, plan, cost } } else { none }
}

// The trial's timetable, with others standing in for the job's mechanic if they're free to.
fn Trial.sparing_its_mechanic(self, problem: Problem, stop: Stop) -> Plan {
  restaffed = Plan { ..@plan, slots: problem.restaffed(@plan.slots) }
  if restaffed.is_sound(stop.supposing_dropped(@job)) { restaffed } else { @plan }
}

// Whether a job that's under way in the plan holds up the car or another job. `without` is the
// timetable that dropping it would give.
fn holds_something_up(name: Str, plan: Plan, without: Plan, stop: Stop) -> Bool {
  own = plan.slots.first_where(slot => slot.job == name) else panic("a plan has each job under way")
  has_stance = stop.jobs[name].details.stance is not none
  car_is_needed_at = if has_stance { without.spells[0].end } else { without.ready_at }
  car_is_needed_at < own.end
    or without.slots.any(
      slot => clash(own, slot, stop)
        or (slot.start < own.end and linked(stop.jobs, :follows, slot.job).has(name))
    )
    // A job that needs it isn't in that timetable, but may be waiting for it in the plan.
    or plan.slots.any(
      slot => slot.start == own.end and linked(stop.jobs, :needs, slot.job).has(name)
    )
}

// ## When an offer is out of date

// Whether the work is so far behind one of the plans that following it now brings a higher penalty.
pub fn Offer.has_slipped(self, stop: Stop, now: Elapsed) -> Bool {
  problem = Problem(stop, now)
  costs_more_now(@plan, problem)
    or (@without_drops is some(whole) and costs_more_now(whole, problem))
    or (@advice is some(advice)
      and costs_more_now(advice.plan, Problem(stop.supposing_dropped(advice.job), now)))
}

fn costs_more_now(plan: Plan, problem: Problem) -> Bool {
  ready_at = problem.to_plan(problem.steps_of(plan.slots)).ready_at
  problem.terms.penalty(ready_at) > problem.terms.penalty(plan.ready_at)
}
