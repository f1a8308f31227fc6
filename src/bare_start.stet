// A START that names no job. It starts what the plan has due, and drops the jobs that it's then too
// late for. What it has to come to is at the end of outcomes.stet.
import ./display
import ./links { awaited, is_linked, linked, links_are_kept }
import ./outcomes {
  has_only_dropped, has_only_started, has_work_due, is_due, is_passed_over, is_skipped,
  was_followed, was_obeyed,
}
import ./plan { can_work_together, Plan, Slot }
import ./refusal { Refusal }
import ./stop { is_in_order, needs_are_met, Stop }

// ## What it would do, which a plan's `next:` line also tells the chief

// The jobs that the plan has starting at once.
pub fn due_now(plan: Plan, stop: Stop) -> List<Slot> {
  claim every slot in result { plan.slots.has(slot) and is_due(stop, plan, slot) }
  claim every slot in plan.slots {
    if is_due(stop, plan, slot) { result.has(slot) }
  }

  // Each has room to start, and none is in another's way.
  claim if plan.is_safe(stop) and stop.phase is :in_service(_) {
    every slot in result {
      stop.has_room_for(slot.job) and stop.may_assign(slot.job, slot.mechanic)
    }
  }

  claim if plan.is_safe(stop) {
    every i, a in result {
      every j, b in result {
        if i != j { a.job != b.job and can_work_together(a, b, stop) }
      }
    }
  }

  plan.slots.filter(slot => slot.start == plan.made_at and stop.jobs[slot.job].is_pending())
}

// Starting what's due makes it too late for the jobs that it follows and the plan leaves out. These
// are those jobs and their dependents, in the order that they were listed.
pub fn passed_over(plan: Plan, stop: Stop) -> List<Text> {
  claim every name in result {
    stop.jobs.get(name) is some(job) and job.progress is :waiting | :kept
  }

  claim if plan.is_safe(stop) {
    every name: Text { result.has(name) == is_passed_over(stop, plan, name) }
  }

  due = due_now(plan, stop)
  var skipped = Set<Text>()
  for at, slot in due {
    invariant every name: Text {
      skipped.has(name)
        == (stop.jobs.get(name) is some(job)
          and job.progress is not :done | :dropped
          and any i in 0..at { is_linked(stop.jobs, :follows, due[i].job, name) })
    }

    skipped.extend(awaited(stop.jobs, slot.job))
  }

  proof passing_over_is_harmless(plan, stop)
  prove if plan.is_safe(stop) {
    every name: Text { skipped.has(name) == is_skipped(stop, plan, name) }
  }

  left_out = plan.drops(stop)
  var dropped = List<Text>()
  for at, name in left_out {
    invariant every each in dropped { left_out.has(each) }
    invariant if plan.is_safe(stop) {
      every each: Text {
        dropped.has(each) == (left_out[..at].has(each) and is_passed_over(stop, plan, each))
      }
    }

    is_lost = skipped.has(name) or needs_any(stop, name, skipped)
    prove if plan.is_safe(stop) { is_lost == is_passed_over(stop, plan, name) }
    if is_lost { dropped.push(name) }
  }

  dropped
}

fn needs_any(stop: Stop, name: Str, others: Set<Text>) -> Bool {
  claim result == any other in others { is_linked(stop.jobs, :needs, name, other) }

  linked(stop.jobs, :needs, name).has_any(others)
}

// ## Doing it

// Returns what the console is told. `plan` is the one that was last offered for this stop.
pub fn run(edit stop: Stop, plan: Plan?, now: Moment) -> Text {
  claim if plan is some(offered) and offered.is_safe(old stop) {
    succeeds == has_work_due(old stop, offered)
      and if succeeds { was_followed(old stop, offered, stop) }
  }

  claim was_obeyed(old stop, :start_due, now, stop)
  claim if (old stop).is_staffed() { stop.is_staffed() }
  claim if is_in_order((old stop).jobs) { is_in_order(stop.jobs) }

  stop.check_in_service()
  latest = plan else fail Refusal.nothing_due
  due = due_now(latest, stop)
  if due.is_empty() { fail Refusal.nothing_due }
  dropped = passed_over(latest, stop)
  spec is_safe = latest.is_safe(stop)
  prove if is_safe { may_drop_all(stop, dropped) } by {
    passing_over_is_harmless(latest, stop)
    passing_over_takes_dependents(latest, stop)
  }

  drop_all(edit stop, dropped)
  proof links_are_kept((old stop).jobs, stop.jobs)
  prove if is_safe {
    every slot in due {
      not dropped.has(slot.job)
        and stop.is_ready_for(slot.job)
        and stop.may_assign(slot.job, slot.mechanic)
    }
  } by {
    passing_over_is_harmless(latest, old stop)
  }

  prove if is_safe { may_start_all(stop, due) }
  started = start_all(edit stop, due, now)
  if dropped.is_empty() { started } else { "{started}. Dropped: {dropped.join(", ")}" }
}

// Each can start, and none is in another's way.
spec fn may_start_all(stop: Stop, slots: [Slot]) -> Bool {
  every slot in slots {
    stop.is_ready_for(slot.job) and stop.may_assign(slot.job, slot.mechanic)
  }
    and every i, a in slots {
      every j, b in slots {
        if i != j { a.job != b.job and can_work_together(a, b, stop) }
      }
    }
}

fn start_all(edit stop: Stop, due: [Slot], now: Moment) -> Text {
  claim if may_start_all(old stop, due) { succeeds }
  claim if succeeds {
    every slot in due { stop.has_at_work(slot.job, slot.mechanic) }
  }

  claim every name, job in stop.jobs {
    (old stop).jobs.get(name) == job or any slot in due { slot.job == name }
  }

  claim has_only_started(old stop, now, stop)

  var started = List<Text>()
  for at, slot in due {
    invariant every i in 0..at { stop.has_at_work(due[i].job, due[i].mechanic) }
    invariant every name, job in stop.jobs {
      (old stop).jobs.get(name) == job or any i in 0..at { due[i].job == name }
    }

    invariant if may_start_all(old stop, due) {
      every i in at..due.size {
        stop.has_room_for(due[i].job) and stop.may_assign(due[i].job, due[i].mechanic)
      }
    }

    invariant has_only_started(old stop, now, stop)

    proof links_are_kept((old stop).jobs, stop.jobs)
    prove if may_start_all(old stop, due) { stop.is_ready_for(slot.job) }
    stop.start_job(slot.job, slot.mechanic, now)
    started.push(display.start_text(slot.job, slot.mechanic))
  }

  started.join(", ")
}

// Each is a job that may be dropped, and they include all that would go with any of them.
spec fn may_drop_all(stop: Stop, names: [Text]) -> Bool {
  every name in names {
    stop.may_drop(name) and every other: Text {
      if stop.goes_with(other, name) { names.has(other) }
    }
  }
}

fn drop_all(edit stop: Stop, names: [Text]) {
  require every name in names { stop.jobs.get(name) is some(job) and job.is_pending() }
  claim has_only_dropped(old stop, stop)
  claim if may_drop_all(old stop, names) {
    succeeds and every name, job in stop.jobs {
      if names.has(name) { job.progress is :dropped } else { (old stop).jobs.get(name) == job }
    }
  }

  for at, name in names {
    invariant has_only_dropped(old stop, stop)
    invariant if may_drop_all(old stop, names) {
      every each, job in stop.jobs {
        (names.has(each) or (old stop).jobs.get(each) == job)
          and if names[..at].has(each) { job.progress is :dropped }
      }
    }

    proof links_are_kept((old stop).jobs, stop.jobs)
    _ = stop.drop_job(name)
  }
}

// ## Facts about the jobs that it passes over

// A bare START drops only jobs that the plan leaves out, so never one that's kept, a safety job or
// one that a safety job needs. Nothing else holds up the jobs that it starts.
pub proof fn passing_over_is_harmless(plan: Plan, stop: Stop) {
  claim if plan.is_safe(stop) {
    every name, job in stop.jobs {
      if is_passed_over(stop, plan, name) {
        job.progress is :waiting
          and job.details.importance is not :safety
          and not stop.is_needed_for_safety(name)
          and every slot in plan.slots { slot.job != name }
      }
    }
  }

  claim if plan.is_safe(stop) {
    every slot in plan.slots {
      every name, job in stop.jobs {
        if is_due(stop, plan, slot) and is_linked(stop.jobs, :follows, slot.job, name) {
          job.progress is :done | :dropped or is_skipped(stop, plan, name)
        }
      }
    }
  }

  needs_are_met(stop)
  prove if plan.is_safe(stop) {
    every name: Text {
      if is_skipped(stop, plan, name) {
        every slot in plan.slots { slot.job != name }
      }
    }
  }
}

pub proof fn passing_over_takes_dependents(plan: Plan, stop: Stop) {
  claim every name: Text {
    every other: Text {
      if is_passed_over(stop, plan, name) and stop.goes_with(other, name) {
        is_passed_over(stop, plan, other)
      }
    }
  }

  links.chains_join(stop.jobs, :needs)
}
