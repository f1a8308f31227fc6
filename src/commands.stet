// Carries out the commands that change the stop. Nothing here waits.
import ./bare_start
import ./display
import ./outcomes { has_work_due, verdict, was_followed, was_obeyed }
import ./plan { Plan }
import ./protocol { Command }
import ./refusal { Refusal }
import ./stop { is_in_order, Stop }
import ./timing { clock_text, span_text, Terms }

// Returns what the console is told. `plan` is the one that was last offered for this stop.
pub fn run(edit stop: Stop, plan: Plan?, command: Command, now: Moment) -> Text {
  claim if verdict(old stop, command) is some(is_valid) { succeeds == is_valid }
  claim if command is :start_due and plan is some(offered) and offered.is_safe(old stop) {
    succeeds == has_work_due(old stop, offered)
      and if succeeds { was_followed(old stop, offered, stop) }
  }

  claim if succeeds { was_obeyed(old stop, command, now, stop) } by { cases command }
  claim if (old stop).is_staffed() { stop.is_staffed() }
  claim if is_in_order((old stop).jobs) { is_in_order(stop.jobs) }

  carry_out(edit stop, plan, command, now) catch e { fail warn_if_unheld(e, stop, command) }
}

fn carry_out(edit stop: Stop, plan: Plan?, command: Command, now: Moment) -> Text {
  match command {
    :set_mechanic(name, mechanic) => {
      stop.set_mechanic(name, mechanic)
      "{name} is in the crew"
    }
    :dismiss(name) => {
      stop.dismiss(name)
      "{name} has left the crew"
    }
    :add_job(name, details) => {
      stop.add_job(name, details)
      "{name} is listed"
    }
    :amend_job(name, amendment) => {
      stop.amend_job(name, amendment)
      "{name} is amended"
    }
    :drop(job) => {
      dependents = stop.drop_job(job)
      "{job} is dropped{display.and_with_it(dependents)}"
    }
    :keep(job) => {
      stop.queue_job(job, is_kept: true)
      "{job} will be in every plan"
    }
    :maybe(job) => {
      stop.queue_job(job, is_kept: false)
      "{job} is up to the plan"
    }
    :set_limit(limit) => set_terms(edit stop, Terms { ..stop.terms, limit })
    :set_penalty(penalty_per_minute) =>
      set_terms(edit stop, Terms { ..stop.terms, penalty_per_minute })
    :set_jack(jack) => set_terms(edit stop, Terms { ..stop.terms, jack })
    :check_in => {
      stop.check_in(now)
      "checked in, with {clock_text(stop.terms.limit)} to go"
    }
    :start_due => bare_start.run(edit stop, plan, now)
    :start(job) => start_chosen(edit stop, plan, job, now)
    :eta(job, left) => {
      stop.set_time_left(job, left, now)
      "{job} needs {span_text(left)} more"
    }
    :hand(job, mechanic) => {
      relieved = stop.hand_job(job, mechanic)
      "{mechanic} takes over {job} from {relieved}"
    }
    :remove(job, parts) => {
      stop.remove_parts(job, parts)
      parts_report(stop, job)
    }
    :fit(job, parts) => {
      stop.fit_parts(job, parts)
      parts_report(stop, job)
    }
    :done(job) => {
      stop.finish_job(job)
      "{job} is done"
    }
    :redo(job) => {
      stop.redo_job(job)
      "{job} is waiting again"
    }
    :begin_move(stance) => {
      stop.begin_move(stance, now)
      "go ahead, and type {stance.name.upper_ascii()} when it's done"
    }
    :end_move(stance) => {
      stop.end_move(stance)
      "the car is {stance.name}"
    }
    :check_out => check_out(edit stop, now)
    :next_stop => {
      stop = stop.next()
      "ready for the next stop's jobs"
    }
  }
}

// A safety job that's refused doesn't hold the car. The chief is warned of that if the crew or the
// order of jobs is what's in the way.
fn warn_if_unheld(refusal: Refusal, stop: Stop, command: Command) -> Refusal {
  job = new_safety_job(stop, command) else return refusal
  match refusal {
    // JOB, AMEND and REDO get no other `ERR unskilled` or `ERR order`. The rest of those come only
    // from MECHANIC, HAND and START.
    :no_mechanic_for(_)
      | :needs_dropped(_, _)
      | :ahead_of_started(_, _)
      | :redo_ahead_of_started(_, _) => :not_held(job, refusal)
    else => refusal
  }
}

// The safety job that would begin to hold the car if this command were accepted.
fn new_safety_job(stop: Stop, command: Command) -> Text? {
  match command {
    :add_job(job, details) if details.importance is :safety => job
    :amend_job(job, amendment)
      if amendment.details.importance is :safety and not is_safety_job(stop, job) => job
    :redo(job) if is_safety_job(stop, job) => job
    else => none
  }
}

fn is_safety_job(stop: Stop, name: Str) -> Bool {
  stop.jobs.get(name) is some(job) and job.is_safety()
}

fn set_terms(edit stop: Stop, terms: Terms) -> Text {
  stop.set_terms(terms)
  display.terms_text(terms)
}

// The job goes to its mechanic in the plan, if they're free. Otherwise it goes to the free one with
// the fewest skills, which leaves the others for harder jobs.
fn start_chosen(edit stop: Stop, plan: Plan?, job: Str, now: Moment) -> Text {
  stop.check_ready(job)
  details = stop.job(job).details
  planned = plan?.slots.first_where(slot => slot.job == job)?.mechanic
  able = stop.crew.keys().filter(name => stop.is_free(name) and stop.crew[name].can_do(details))
  mechanic = able.min_by(name => (planned != name, stop.crew[name].skills.size))
    else fail Refusal.nobody_free(job)
  stop.start_job(job, mechanic, now)
  display.start_text(job, mechanic)
}

fn parts_report(stop: Stop, job: Str) -> Text {
  parts = stop.job(job).parts_off
  "{job} has {if parts.is_empty() { "nothing" } else { parts.join(", ") }} off the car"
}

fn check_out(edit stop: Stop, now: Moment) -> Text {
  stop.check_out(now)
  undone = stop.jobs_where(job => job.progress is not :done)
  summary = display.clock(stop, stop.clock(now))
  if undone.is_empty() { summary } else { "{summary}. Not done: {undone.join(", ")}" }
}
