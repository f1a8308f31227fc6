// Makes the plan that the chief is offered.
import ./plan { Plan }
import ./schedule { Problem }
import ./search
import ./stop { Stop }
import ./timing { Elapsed }

pub fn make_plan(stop: Stop, now: Elapsed) -> Plan {
  claim result.is_sound(stop) and result.is_safe(stop)

  problem = Problem(stop, now)
  plan = problem.to_plan(search.best_order(problem).steps)
  if not plan.is_sound(stop) { panic("the planner proposed an unsound plan") }
  plan
}
