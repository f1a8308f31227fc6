// What each command has to come to, for the claims on carrying it out. These only read a stop.
import ./jobs { Amendment, Details, Job }
import ./links { is_linked }
import ./plan { Plan, Slot }
import ./protocol { Command }
import ./stop { is_in_order, Stop }
import ./timing { Terms }

// Whether the command has to be accepted or refused. It's none for a bare START, which depends on
// the plan.
pub spec fn verdict(stop: Stop, command: Command) -> Bool? {
  match command {
    :set_mechanic(name, mechanic) => stop.may_set_mechanic(name, mechanic)
    :dismiss(name) => stop.may_dismiss(name)
    :add_job(job, details) => stop.may_list(job, details)
    :amend_job(job, amendment) => stop.may_amend(job, amendment)
    :keep(job) => stop.may_queue(job, is_kept: true)
    :maybe(job) => stop.may_queue(job, is_kept: false)
    :drop(job) => stop.may_drop(job)
    :set_limit(_) | :set_penalty(_) | :set_jack(_) => stop.phase is not :checked_out(_)
    :check_in => stop.phase is :expected
    :start(job) => stop.is_ready_for(job)
      and any name, _ in stop.crew { stop.may_assign(job, name) }
    :eta(job, _) => stop.is_under_way(job)
    :hand(job, mechanic) => stop.may_hand(job, mechanic)
    :remove(job, parts) => stop.may_remove(job, parts)
    :fit(job, parts) => stop.may_fit(job, parts)
    :done(job) => stop.may_finish(job)
    :redo(job) => stop.may_redo(job)
    :begin_move(to) => stop.may_move(to)
    :end_move(stance) => stop.car is :moving(to, _) and to == stance
    :check_out => stop.may_leave()
    :next_stop => stop.phase is :checked_out(_)
    :start_due => none
  }
}

// A command that was accepted did what it says, and nothing happened that wasn't reported.
pub spec fn was_obeyed(before: Stop, command: Command, now: Moment, after: Stop) -> Bool {
  clock_obeys(before, command, now, after)
    and terms_obey(before.terms, command, after.terms)
    and car_obeys(before, command, after)
    and crew_obeys(before, command, after)
    and was_recorded(command, after.clock(now), after)
    and (command is :next_stop or jobs_obey(before, command, after.clock(now), after))
}

spec fn clock_obeys(before: Stop, command: Command, now: Moment, after: Stop) -> Bool {
  match command {
    :check_in => after.phase == :in_service(now)
    :check_out => after.phase == :checked_out(before.clock(now))
    :next_stop => after.phase is :expected and after.jobs.is_empty()
    else => after.phase == before.phase
  }
}

spec fn terms_obey(before: Terms, command: Command, after: Terms) -> Bool {
  after == match command {
    :set_limit(limit) => Terms { ..before, limit }
    :set_penalty(penalty_per_minute) => Terms { ..before, penalty_per_minute }
    :set_jack(jack) => Terms { ..before, jack }
    else => before
  }
}

spec fn car_obeys(before: Stop, command: Command, after: Stop) -> Bool {
  match command {
    :begin_move(stance) => after.car is :moving(to, _) and to == stance
    :end_move(stance) => after.car == :standing(stance)
    else => after.car == before.car
  }
}

spec fn crew_obeys(before: Stop, command: Command, after: Stop) -> Bool {
  every name: Text {
    after.crew.get(name) == match command {
      :set_mechanic(named, mechanic) if named == name => some(mechanic)
      :dismiss(named) if named == name => none
      else => before.crew.get(name)
    }
  }
}

spec fn was_recorded(command: Command, at: Int, after: Stop) -> Bool {
  match command {
    :add_job(name, details) => after.jobs.get(name) is some(job) and job.details == details
    :drop(name) => after.jobs.get(name) is some(job) and job.progress is :dropped
    :keep(name) => after.jobs.get(name) is some(job) and job.progress is :kept
    :maybe(name) | :redo(name) => after.jobs.get(name) is some(job) and job.progress is :waiting
    :start(name) => after.is_under_way(name)
    :eta(name, left) =>
      after.jobs.get(name) is some(job) and job.progress is :running(_, due) and due == at + left
    :hand(name, mechanic) => after.has_at_work(name, mechanic)
    :remove(name, parts) => after.jobs.get(name) is some(job)
      and every part in parts { job.parts_off.has(part) }
    :fit(name, parts) => after.jobs.get(name) is some(job)
      and every part in parts { not job.parts_off.has(part) }
    :done(name) => after.jobs.get(name) is some(job) and job.progress is :done
    else => true
  }
}

// No job leaves the list, and one joins it only by JOB. A job changes only by a command that names
// it, by the DROP of one that it needs, or by a bare START.
spec fn jobs_obey(before: Stop, command: Command, at: Int, after: Stop) -> Bool {
  every name, was in before.jobs {
    after.jobs.get(name) is some(job) and job_obeys(before, name, was, command, at, job)
  }
    and every name, job in after.jobs {
      before.jobs.has(name)
        or (command is :add_job(named, _) and named == name and job.progress is :waiting)
    }
}

spec fn job_obeys(before: Stop, name: Str, was: Job, command: Command, at: Int, job: Job) -> Bool {
  match command {
    :amend_job(named, amendment) if named == name => keeps_choice(was, job)
      and was_amended(was.details, amendment, job.details)
      and job.parts_off == was.parts_off
    :drop(named) | :keep(named) | :maybe(named) | :done(named) | :redo(named)
      if named == name => job == Job { ..was, progress: job.progress }
    :eta(named, _) if named == name =>
      job == Job { ..was, progress: job.progress } and has_same_mechanic(was, job)
    :hand(named, _) if named == name =>
      job == Job { ..was, progress: job.progress } and has_same_due_time(was, job)
    :remove(named, parts) if named == name =>
      job == Job { ..was, parts_off: job.parts_off } and counts_each_part(was, parts, job)
    :fit(named, parts) if named == name => job == Job { ..was, parts_off: job.parts_off }
      and every part in was.parts_off { parts.has(part) or job.parts_off.has(part) }
    :start(named) if named == name => was_started(was, at, job)
    :drop(named) if before.goes_with(name, named) => was_dropped(was, job)
    :start_due => job == was or was_started(was, at, job) or was_dropped(was, job)
    else => job == was
  }
}

// The job has all that was typed, and no list that wasn't typed has changed.
spec fn was_amended(was: Details, amendment: Amendment, now: Details) -> Bool {
  Amendment { details: typed, given } = amendment
  now.duration == typed.duration
    and now.importance == typed.importance
    and now.positions == typed.positions
    and now.stance == typed.stance
    and list_obeys(given.has(:skills), was.skills, typed.skills, now.skills)
    and list_obeys(given.has(:parts), was.parts, typed.parts, now.parts)
    and list_obeys(given.has(:needs), was.needs, typed.needs, now.needs)
    and list_obeys(given.has(:after), was.after, typed.after, now.after)
}

spec fn list_obeys(is_given: Bool, before: [Text], typed: [Text], after: [Text]) -> Bool {
  if is_given { after == typed } else { after == before }
}

// Only safety overrules the chief's choice to drop a job, keep it or leave it to the plan.
spec fn keeps_choice(was: Job, job: Job) -> Bool {
  job.progress == was.progress
    or (was.progress is :dropped and job.details.importance is :safety and job.progress is :waiting)
}

// Each part that comes off adds to those that were, and fitting one of those can't count for it.
spec fn counts_each_part(was: Job, parts: [Text], job: Job) -> Bool {
  job.parts_off == was.parts_off + parts and every part in parts { not was.parts_off.has(part) }
}

spec fn has_same_mechanic(was: Job, job: Job) -> Bool {
  was.progress is :running(before, _) and job.progress is :running(after, _) and before == after
}

spec fn has_same_due_time(was: Job, job: Job) -> Bool {
  was.progress is :running(_, before) and job.progress is :running(_, after) and before == after
}

spec fn was_dropped(was: Job, job: Job) -> Bool {
  was.progress is :waiting | :kept and job == Job { ..was, progress: :dropped }
}

spec fn was_started(was: Job, at: Int, job: Job) -> Bool {
  was.progress is :waiting | :kept
    and job.progress is :running(_, due)
    and due == at + was.details.duration
    and job.details == was.details
    and job.parts_off == job.details.parts
}

// ## A bare START

// It has to be accepted if the plan has a job to start at once.
pub spec fn has_work_due(stop: Stop, plan: Plan) -> Bool {
  stop.phase is :in_service(_) and any slot in plan.slots { is_due(stop, plan, slot) }
}

// It then starts each such job, with the plan's mechanic, and none that the plan drops or has
// later. It drops the jobs that it passes over, and no others.
pub spec fn was_followed(before: Stop, plan: Plan, after: Stop) -> Bool {
  every slot in plan.slots {
    if is_due(before, plan, slot) { after.has_at_work(slot.job, slot.mechanic) }
  }
    and every name, job in after.jobs {
      if is_passed_over(before, plan, name) {
        job.progress is :dropped
      } else {
        before.jobs.get(name) == job
          or any slot in plan.slots { slot.job == name and is_due(before, plan, slot) }
      }
    }
}

pub spec fn is_due(stop: Stop, plan: Plan, slot: Slot) -> Bool {
  slot.start == plan.made_at
    and stop.jobs.get(slot.job) is some(job)
    and job.progress is :waiting | :kept
}

// The job has yet to start, though one that follows it is due.
pub spec fn is_skipped(stop: Stop, plan: Plan, name: Str) -> Bool {
  stop.jobs.get(name) is some(job) and job.progress is :waiting | :kept and any slot in plan.slots {
    is_due(stop, plan, slot) and is_linked(stop.jobs, :follows, slot.job, name)
  }
}

// It's skipped, or it needs one that is.
pub spec fn is_passed_over(stop: Stop, plan: Plan, name: Str) -> Bool {
  is_skipped(stop, plan, name) or any other, _ in stop.jobs {
    is_skipped(stop, plan, other) and stop.goes_with(name, other)
  }
}

// It drops first and then starts, and these say all that each half may change.
pub spec fn has_only_dropped(before: Stop, after: Stop) -> Bool {
  keeps_the_rest(before, after) and every name, was in before.jobs {
    after.jobs.get(name) is some(job) and (job == was or was_dropped(was, job))
  }
}

pub spec fn has_only_started(before: Stop, now: Moment, after: Stop) -> Bool {
  keeps_the_rest(before, after) and every name, was in before.jobs {
    after.jobs.get(name) is some(job) and (job == was or was_started(was, before.clock(now), job))
  }
}

spec fn keeps_the_rest(before: Stop, after: Stop) -> Bool {
  after.phase == before.phase
    and after.terms == before.terms
    and after.car == before.car
    and identical(after.crew, before.crew)
    and every name, _ in after.jobs { before.jobs.has(name) }
    and if before.is_staffed() { after.is_staffed() }
    and if is_in_order(before.jobs) { is_in_order(after.jobs) }
}
