// Makes the plan that the chief is offered.
import ./plan { Plan, Slot }
import ./schedule { Problem }
import ./search { Order }
import ./stop { Stop }
import ./timing { Elapsed }

// If the plan drops anything, `without_drops` is what the chief would get by refusing to.
pub data Offer { plan: Plan, without_drops: Plan? }

// `earlier` has the slots of the plan that this one replaces.
pub fn make_offer(stop: Stop, now: Elapsed, earlier: [Slot] = []) -> Offer {
  claim result.plan.is_sound(stop) and result.plan.is_safe(stop)
  claim if result.without_drops is some(plan) { plan.is_sound(stop) and plan.is_safe(stop) }
  claim result.plan.made_at == now

  offer = propose(Problem(stop, now), earlier)
  is_sound = offer.plan.is_sound(stop) and (offer.without_drops?.is_sound(stop) else true)
  if not is_sound { panic("the planner proposed an unsound plan") }
  offer
}

// Whether the work is so far behind one of the plans that following it now brings a higher penalty.
pub fn Offer.has_slipped(self, stop: Stop, now: Elapsed) -> Bool {
  problem = Problem(stop, now)
  costs_more_now(@plan, problem)
    or (@without_drops is some(whole) and costs_more_now(whole, problem))
}

fn costs_more_now(plan: Plan, problem: Problem) -> Bool {
  ready_at = problem.to_plan(problem.steps_of(plan.slots)).ready_at
  problem.terms.penalty(ready_at) > problem.terms.penalty(plan.ready_at)
}

fn propose(problem: Problem, earlier: [Slot]) -> Offer {
  best = search.best_order(problem, problem.steps_of(earlier))
  plan = problem.to_plan(best.steps)
  if best.steps.size == problem.tasks.size { return Offer { plan, without_drops: none } }

  whole = Order(problem, search.best_order(problem.without_drops(), best.steps).steps)
  whole_plan = problem.to_plan(whole.steps)

  // The first search may have missed a way to do it all.
  if whole.beats(best) { return Offer { plan: whole_plan, without_drops: none } }
  Offer { plan, without_drops: whole_plan }
}
