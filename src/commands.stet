// Carries out the commands that change the stop. Nothing here waits.
import ./display
import ./outcomes {
  has_only_dropped, has_only_started, has_work_due, verdict, was_followed, was_obeyed,
}
import ./plan {
  can_work_together, Slot, passing_over_is_harmless, passing_over_takes_dependents, Plan,
}
import ./protocol { Command }
import ./refusal { Refusal }
import ./links { links_are_kept }
import ./stop { is_in_order, Stop }
import ./timing { clock_text, span_text, Terms }

// Returns what the console is told. `plan` is the one that was last offered for this stop.
pub fn run(edit stop: Stop, plan: Plan?, command: Command, now: Moment) -> Text {
  claim if verdict(old stop, command) is some(is_valid) { succeeds == is_valid }
  claim if command is :start_due and plan is some(offered) and offered.is_safe(old stop) {
    succeeds == has_work_due(old stop, offered)
      and if succeeds { was_followed(old stop, offered, stop) }
  }

  claim if succeeds { was_obeyed(old stop, command, now, stop) }
  claim if (old stop).is_staffed() { stop.is_staffed() }
  claim if is_in_order((old stop).jobs) { is_in_order(stop.jobs) }

  match command {
    :set_mechanic(name, mechanic) => {
      stop.set_mechanic(name, mechanic)
      "{name} is in the crew"
    }
    :dismiss(name) => {
      stop.dismiss(name)
      "{name} has left the crew"
    }
    :add_job(name, details) => {
      stop.add_job(name, details) catch e {
        fail if details.importance is :safety { e.leaving_unheld(name) } else { e }
      }

      "{name} is listed"
    }
    :amend_job(name, typed) => {
      stop.amend_job(name, typed) catch e {
        is_new = typed.importance is :safety and not is_safety_job(stop, name)
        fail if is_new { e.leaving_unheld(name) } else { e }
      }

      "{name} is amended"
    }
    :drop(job) => {
      dependents = stop.drop_job(job)
      "{job} is dropped{display.and_with_it(dependents)}"
    }
    :keep(job) => {
      stop.queue_job(job, is_kept: true)
      "{job} will be in every plan"
    }
    :maybe(job) => {
      stop.queue_job(job, is_kept: false)
      "{job} is up to the plan"
    }
    :set_limit(limit) => set_terms(edit stop, Terms { ..stop.terms, limit })
    :set_penalty(penalty_per_minute) =>
      set_terms(edit stop, Terms { ..stop.terms, penalty_per_minute })
    :set_jack(jack) => set_terms(edit stop, Terms { ..stop.terms, jack })
    :check_in => {
      stop.check_in(now)
      "checked in, with {clock_text(stop.terms.limit)} to go"
    }
    :start_due => start_due(edit stop, plan, now)
    :start(job) => start_chosen(edit stop, plan, job, now)
    :eta(job, left) => {
      stop.set_time_left(job, left, now)
      "{job} needs {span_text(left)} more"
    }
    :hand(job, mechanic) => {
      relieved = stop.hand_job(job, mechanic)
      "{mechanic} takes over {job} from {relieved}"
    }
    :remove(job, parts) => {
      stop.remove_parts(job, parts)
      parts_report(stop, job)
    }
    :fit(job, parts) => {
      stop.fit_parts(job, parts)
      parts_report(stop, job)
    }
    :done(job) => {
      stop.finish_job(job)
      "{job} is done"
    }
    :redo(job) => {
      stop.redo_job(job) catch e {
        fail if is_safety_job(stop, job) { e.leaving_unheld(job) } else { e }
      }

      "{job} is waiting again"
    }
    :begin_move(stance) => {
      stop.begin_move(stance, now)
      "go ahead, and type {stance.name.upper_ascii()} when it's done"
    }
    :end_move(stance) => {
      stop.end_move(stance)
      "the car is {stance.name}"
    }
    :check_out => check_out(edit stop, now)
    :next_stop => {
      stop = stop.next()
      "ready for the next stop's jobs"
    }
  }
}

fn is_safety_job(stop: Stop, name: Str) -> Bool {
  stop.jobs.get(name) is some(job) and job.is_safety()
}

fn set_terms(edit stop: Stop, terms: Terms) -> Text {
  stop.set_terms(terms)
  display.terms_text(terms)
}

fn start_due(edit stop: Stop, plan: Plan?, now: Moment) -> Text {
  claim if plan is some(offered) and offered.is_safe(old stop) {
    succeeds == has_work_due(old stop, offered)
      and if succeeds { was_followed(old stop, offered, stop) }
  }

  claim was_obeyed(old stop, :start_due, now, stop)
  claim if (old stop).is_staffed() { stop.is_staffed() }
  claim if is_in_order((old stop).jobs) { is_in_order(stop.jobs) }

  stop.check_in_service()
  latest = plan else fail Refusal.nothing_due
  due = latest.due_now(stop)
  if due.is_empty() { fail Refusal.nothing_due }
  dropped = latest.drops_on_start(stop)
  spec is_safe = latest.is_safe(stop)
  prove if is_safe { may_drop_all(stop, dropped) } by {
    passing_over_is_harmless(latest, stop)
    passing_over_takes_dependents(latest, stop)
  }

  drop_all(edit stop, dropped)
  proof links_are_kept((old stop).jobs, stop.jobs)
  prove if is_safe {
    every slot in due {
      not dropped.has(slot.job)
        and stop.is_ready_for(slot.job)
        and stop.may_assign(slot.job, slot.mechanic)
    }
  } by {
    passing_over_is_harmless(latest, old stop)
  }

  prove if is_safe { may_start_all(stop, due) }
  started = start_all(edit stop, due, now)
  if dropped.is_empty() { started } else { "{started}. Dropped: {dropped.join(", ")}" }
}

// Each can start, and none is in another's way.
spec fn may_start_all(stop: Stop, slots: [Slot]) -> Bool {
  every slot in slots {
    stop.is_ready_for(slot.job) and stop.may_assign(slot.job, slot.mechanic)
  }
    and every i, a in slots {
      every j, b in slots {
        if i != j { a.job != b.job and can_work_together(a, b, stop) }
      }
    }
}

fn start_all(edit stop: Stop, due: [Slot], now: Moment) -> Text {
  claim if may_start_all(old stop, due) { succeeds }
  claim if succeeds {
    every slot in due { stop.has_at_work(slot.job, slot.mechanic) }
  }

  claim every name, job in stop.jobs {
    (old stop).jobs.get(name) == job or any slot in due { slot.job == name }
  }

  claim has_only_started(old stop, now, stop)

  var started = List<Text>()
  for at, slot in due {
    invariant every i in 0..at { stop.has_at_work(due[i].job, due[i].mechanic) }
    invariant every name, job in stop.jobs {
      (old stop).jobs.get(name) == job or any i in 0..at { due[i].job == name }
    }

    invariant if may_start_all(old stop, due) {
      every i in at..due.size {
        stop.has_room_for(due[i].job) and stop.may_assign(due[i].job, due[i].mechanic)
      }
    }

    invariant has_only_started(old stop, now, stop)

    proof links_are_kept((old stop).jobs, stop.jobs)
    prove if may_start_all(old stop, due) { stop.is_ready_for(slot.job) }
    started.push(start(edit stop, slot.job, slot.mechanic, now))
  }

  started.join(", ")
}

// Each is a job that may be dropped, and they include all that would go with any of them.
spec fn may_drop_all(stop: Stop, names: [Text]) -> Bool {
  every name in names {
    stop.may_drop(name) and every other: Text {
      if stop.goes_with(other, name) { names.has(other) }
    }
  }
}

fn drop_all(edit stop: Stop, names: [Text]) {
  require every name in names { stop.jobs.get(name) is some(job) and job.is_pending() }
  claim has_only_dropped(old stop, stop)
  claim if may_drop_all(old stop, names) {
    succeeds and every name, job in stop.jobs {
      if names.has(name) { job.progress is :dropped } else { (old stop).jobs.get(name) == job }
    }
  }

  for at, name in names {
    invariant has_only_dropped(old stop, stop)
    invariant if may_drop_all(old stop, names) {
      every each, job in stop.jobs {
        (names.has(each) or (old stop).jobs.get(each) == job)
          and if names[..at].has(each) { job.progress is :dropped }
      }
    }

    proof links_are_kept((old stop).jobs, stop.jobs)
    _ = stop.drop_job(name)
  }
}

// The job goes to its mechanic in the plan, if they're free. Otherwise it goes to the free one with
// the fewest skills, which leaves the others for harder jobs.
fn start_chosen(edit stop: Stop, plan: Plan?, job: Str, now: Moment) -> Text {
  stop.check_ready(job)
  details = stop.job(job).details
  planned = plan?.slots.first_where(slot => slot.job == job)?.mechanic
  able = stop.crew.keys().filter(name => stop.is_free(name) and stop.crew[name].can_do(details))
  mechanic = able.min_by(name => (planned != name, stop.crew[name].skills.size))
    else fail Refusal.nobody_free(job)
  start(edit stop, job, mechanic, now)
}

fn start(edit stop: Stop, job: Str, mechanic: Str, now: Moment) -> Text {
  stop.start_job(job, mechanic, now)
  "{mechanic} starts {job}"
}

fn parts_report(stop: Stop, job: Str) -> Text {
  parts = stop.job(job).parts_off
  "{job} has {if parts.is_empty() { "nothing" } else { parts.join(", ") }} off the car"
}

fn check_out(edit stop: Stop, now: Moment) -> Text {
  stop.check_out(now)
  undone = stop.jobs_where(job => job.progress is not :done)
  summary = display.clock(stop, stop.clock(now))
  if undone.is_empty() { summary } else { "{summary}. Not done: {undone.join(", ")}" }
}
