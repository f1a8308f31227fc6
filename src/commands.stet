// Carries out the commands that change the stop. Nothing here waits.
import ./display
import ./outcomes { has_work_due, verdict, was_followed, was_obeyed }
import ./plan { Plan }
import ./protocol { Command }
import ./refusal { Refusal }
import ./stop { Stop }
import ./timing { clock_text, span_text, Terms }

// Returns what the console is told. `plan` is the one that was last offered for this stop.
pub fn run(edit stop: Stop, plan: Plan?, command: Command, now: Moment) -> Text {
  claim if verdict(old stop, command) is some(is_valid) { succeeds == is_valid }
  claim if command is :start_due and plan is some(offered) and offered.is_safe(old stop) {
    succeeds == has_work_due(old stop, offered)
      and if succeeds { was_followed(old stop, offered, stop) }
  }

  claim if succeeds { was_obeyed(old stop, command, now, stop) }
  claim if (old stop).is_staffed() { stop.is_staffed() }

  match command {
    :set_mechanic(name, mechanic) => {
      stop.set_mechanic(name, mechanic)
      "{name} is in the crew"
    }
    :dismiss(name) => {
      stop.dismiss(name)
      "{name} has left the crew"
    }
    :add_job(name, details) => {
      stop.add_job(name, details)
      "{name} is listed"
    }
    :amend_job(name, details) => {
      stop.amend_job(name, details)
      "{name} is amended"
    }
    :drop(job) => {
      dependents = stop.drop_job(job)
      "{job} is dropped{display.and_with_it(dependents)}"
    }
    :keep(job) => {
      stop.queue_job(job, is_kept: true)
      "{job} will be in every plan"
    }
    :maybe(job) => {
      stop.queue_job(job, is_kept: false)
      "{job} is up to the plan"
    }
    :set_limit(limit) => set_terms(edit stop, Terms { ..stop.terms, limit })
    :set_penalty(penalty_per_minute) =>
      set_terms(edit stop, Terms { ..stop.terms, penalty_per_minute })
    :set_jack(jack) => set_terms(edit stop, Terms { ..stop.terms, jack })
    :check_in => {
      stop.check_in(now)
      "checked in, with {clock_text(stop.terms.limit)} to go"
    }
    :start_due => start_due(edit stop, plan, now)
    :start(job) => start_chosen(edit stop, plan, job, now)
    :eta(job, left) => {
      stop.set_time_left(job, left, now)
      "{job} needs {span_text(left)} more"
    }
    :hand(job, mechanic) => {
      relieved = stop.hand_job(job, mechanic)
      "{mechanic} takes over {job} from {relieved}"
    }
    :remove(job, parts) => {
      stop.remove_parts(job, parts)
      parts_report(stop, job)
    }
    :fit(job, parts) => {
      stop.fit_parts(job, parts)
      parts_report(stop, job)
    }
    :done(job) => {
      stop.finish_job(job)
      "{job} is done"
    }
    :begin_move(stance) => {
      stop.begin_move(stance, now)
      "go ahead, and type {stance.name.upper_ascii()} when it's done"
    }
    :end_move(stance) => {
      stop.end_move(stance)
      "the car is {stance.name}"
    }
    :check_out => check_out(edit stop, now)
    :next_stop => {
      stop = stop.next()
      "ready for the next stop's jobs"
    }
  }
}

fn set_terms(edit stop: Stop, terms: Terms) -> Text {
  stop.set_terms(terms)
  display.terms_text(terms)
}

fn start_due(edit stop: Stop, plan: Plan?, now: Moment) -> Text {
  claim if plan is some(offered) and offered.is_safe(old stop) {
    succeeds == has_work_due(old stop, offered)
      and if succeeds { was_followed(old stop, offered, stop) }
  }

  claim was_obeyed(old stop, :start_due, now, stop)
  claim if (old stop).is_staffed() { stop.is_staffed() }

  stop.check_in_service()
  due = plan?.due_now(stop) else []
  if due.is_empty() { fail Refusal.nothing_due }
  dropped = plan?.drops_on_start(stop) else []
  for job in dropped { _ = stop.drop_job(job) }
  var started = List<Text>()
  spec is_safe = plan is some(offered) and offered.is_safe(stop)
  for at, slot in due {
    invariant every i in 0..at { stop.has_at_work(due[i].job, due[i].mechanic) }
    invariant every name, job in stop.jobs {
      (old stop).jobs.get(name) == job or any i in 0..at { due[i].job == name }
    }

    invariant if is_safe {
      every i in at..due.size {
        stop.is_ready_for(due[i].job) and stop.may_assign(due[i].job, due[i].mechanic)
      }
    }

    invariant was_obeyed(old stop, :start_due, now, stop)

    started.push(start(edit stop, slot.job, slot.mechanic, now))
  }

  summary = started.join(", ")
  if dropped.is_empty() { summary } else { "{summary}. Dropped: {dropped.join(", ")}" }
}

// The job goes to its mechanic in the plan, if they're free. Otherwise it goes to the free one with
// the fewest skills, which leaves the others for harder jobs.
fn start_chosen(edit stop: Stop, plan: Plan?, job: Str, now: Moment) -> Text {
  stop.check_ready(job)
  details = stop.job(job).details
  planned = plan?.slots.first_where(slot => slot.job == job)?.mechanic
  able = stop.crew.keys().filter(name => stop.is_free(name) and stop.crew[name].can_do(details))
  mechanic = able.min_by(name => (planned != name, stop.crew[name].skills.size))
    else fail Refusal.nobody_free(job)
  start(edit stop, job, mechanic, now)
}

fn start(edit stop: Stop, job: Str, mechanic: Str, now: Moment) -> Text {
  stop.start_job(job, mechanic, now)
  "{mechanic} starts {job}"
}

fn parts_report(stop: Stop, job: Str) -> Text {
  parts = stop.job(job).parts_off
  "{job} has {if parts.is_empty() { "nothing" } else { parts.join(", ") }} off the car"
}

fn check_out(edit stop: Stop, now: Moment) -> Text {
  stop.check_out(now)
  undone = stop.jobs_where(job => job.progress is not :done)
  summary = display.clock(stop, stop.clock(now))
  if undone.is_empty() { summary } else { "{summary}. Not done: {undone.join(", ")}" }
}
