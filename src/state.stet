// What's saved on disk: the stop, and the plan that was last offered for it.
import server/saved_state
import server/store
import ./commands
import ./jobs { Car }
import ./outcomes { has_work_due, verdict, was_followed, was_obeyed }
import ./planner { Offer }
import ./protocol { Command }
import ./stop { is_in_order, Stop }

pub type State {
  pub readonly stop: Stop = Stop.new(),
  pub readonly offer: Offer? = none,  // There's none before the first command, or after checkout.
  pub readonly revision: Int = 0,     // This tells consoles that there is news.
}

pub State is store.Tables

pub State is saved_state.Stored {
  // A Stop keeps its own rules, but code could put another Stop in its place. These are proved for
  // every change that's saved, including any that's added later.
  fn rules(before: State, after: State, edit tx: saved_state.Tx) {
    kept_safety_jobs =
      tx.keeps_rule("no safety job is lost", keeps_safety_jobs(before.stop, after.stop))
    proved require kept_safety_jobs
    kept_parts =
      tx.keeps_rule("no part that's off is forgotten", keeps_parts(before.stop, after.stop))
    proved require kept_parts
    kept_clock = tx.keeps_rule("the clock is never restarted", keeps_clock(before.stop, after.stop))
    proved require kept_clock
    kept_car = tx.keeps_rule("the car never jumps", keeps_car(before.stop.car, after.stop.car))
    proved require kept_car

    if not tx.skips_proof {
      proved require after.has_safe_plans()
      proved require if before.stop.is_staffed() { after.stop.is_staffed() }
      proved require if is_in_order(before.stop.jobs) { is_in_order(after.stop.jobs) }
    }
  }
}

// Until the car has left, a safety job stays on the list, and isn't done before it has started.
fn keeps_safety_jobs(before: Stop, after: Stop) -> Bool {
  before.phase is :checked_out(_) or every name, was in before.jobs {
    was.details.importance is not :safety
      or (after.jobs.get(name) is some(job)
        and job.details.importance is :safety
        and (job.progress is not :done or was.progress is :running(_, _) | :done))
  }
}

// A job that has a part off is still under way, which holds the car.
fn keeps_parts(before: Stop, after: Stop) -> Bool {
  every name, was in before.jobs {
    was.parts_off.is_empty()
      or (after.jobs.get(name) is some(job) and job.progress is :running(_, _))
  }
}

// A stop goes through its phases in order, and its penalty is final once the car has left.
fn keeps_clock(before: Stop, after: Stop) -> Bool {
  match (before.phase, after.phase) {
    (:expected, :expected | :in_service(_)) | (:in_service(_), :checked_out(_)) => true
    (:checked_out(_), :expected) => true
    (:checked_out(_), _) => after.phase == before.phase and after.terms == before.terms
    else => after.phase == before.phase
  }
}

// The car stands as it did, or as it was being moved to.
fn keeps_car(before: Car, after: Car) -> Bool {
  match before {
    :standing(stance) | :moving(stance, _) => after is :moving(_, _) or after == :standing(stance)
  }
}

// The plans that are on offer are safe for the stop as it is now, so none is left over from before.
spec fn State.has_safe_plans(self) -> Bool {
  match @offer {
    some(offer) => offer.plan.is_safe(@stop)
      and if offer.without_drops is some(plan) { plan.is_safe(@stop) }
      and if offer.advice is some(advice) { advice.is_safe(@stop) }
    none => @stop.phase is not :in_service(_)
  }
}

pub proof fn new_state_is_valid() {
  claim State.new().has_safe_plans() and State.new().stop.is_staffed()
  claim is_in_order(State.new().stop.jobs)
}

// Nor is a stop out of order that was saved before jobs could follow others.
pub proof fn older_stop_is_in_order(stop: Stop) {
  require every _, job in stop.jobs {
    job.details.needs.is_empty() and job.details.after.is_empty()
  }

  claim is_in_order(stop.jobs)
}

// A change takes its time from `Clock.now()`, as STATUS and the countdown do. `tx.now` stands still
// when the machine's clock is set back a little, so it would disagree with them.
pub const database = saved_state.Database<State>.new()

pub fn State.new() -> State { State {} }

// Returns what the console is told.
pub fn State.apply(edit self, command: Command, now: Moment) -> Text {
  claim if verdict(old @stop, command) is some(is_valid) { succeeds == is_valid }
  claim if command is :start_due and (old self).has_safe_plans() and old @offer is some(offer) {
    succeeds == has_work_due(old @stop, offer.plan)
      and if succeeds { was_followed(old @stop, offer.plan, @stop) }
  }

  claim if succeeds {
    was_obeyed(old @stop, command, now, @stop)
      and keeps_safety_jobs(old @stop, @stop)
      and keeps_parts(old @stop, @stop)
      and @has_safe_plans()
  }

  reply = commands.run(edit @stop, @offer?.plan, command, now)
  @revise(now)
  reply
}

pub fn State.revise(edit self, now: Moment) {
  claim identical(@stop, old @stop)
  claim @has_safe_plans()
  claim if @offer is some(offer) { offer.plan.made_at == @stop.clock(now) }

  @revision += 1
  if @stop.phase is :checked_out(_) {
    @offer = none
    return
  }

  @offer = planner.make_offer(@stop, @stop.clock(now), @offer)
}

// A plan goes stale at each whole minute of the countdown, when a job outlasts its slot, when any
// other delay raises its penalty, and when the clock is set back to before it was made.
pub fn State.is_stale(self, now: Moment) -> Bool {
  if @stop.phase is not :in_service(_) { return false }
  offer = @offer else return true
  plan = offer.plan
  at = @stop.clock(now)
  limit = @stop.terms.limit
  (at - limit).floor_div(60) != (plan.made_at - limit).floor_div(60)
    or plan.slots.any(slot => @stop.jobs[slot.job].is_running() and slot.end <= at)
    or offer.has_slipped(@stop, at)
    or at < plan.made_at
}
