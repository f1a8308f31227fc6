// When each thing may be done, for the claims that say what's accepted. These call none of the code
// that they judge.
part of stop

pub spec fn has_skills(mechanic: Mechanic, details: Details) -> Bool {
  every skill in details.skills { mechanic.skills.has(skill) }
}

spec fn Stop.has_mechanic_for(self, details: Details) -> Bool {
  any _, member in @crew { has_skills(member, details) }
}

// There's room for them, and their new skills cover any job that depends on them.
pub spec fn Stop.may_set_mechanic(self, name: Str, mechanic: Mechanic) -> Bool {
  (@crew.has(name) or @crew.size < 20)
    and every _, job in @jobs { has_skills(mechanic, job.details) or @can_spare(name, job) }
}

pub spec fn Stop.may_dismiss(self, name: Str) -> Bool {
  @crew.has(name) and every _, job in @jobs { @can_spare(name, job) }
}

// The job can be done without this mechanic.
spec fn Stop.can_spare(self, name: Str, job: Job) -> Bool {
  match job.progress {
    :running(worker, _) => worker != name
    :waiting | :kept => any other, member in @crew {
      other != name and has_skills(member, job.details)
    }
    :dropped | :done => true
  }
}

pub spec fn Stop.may_list(self, name: Str, details: Details) -> Bool {
  @phase is not :checked_out(_)
    and not @jobs.has(name)
    and @jobs.size < 100
    and @has_mechanic_for(details)
    and @may_order(name, Job { details })
}

// It goes by the job as it would then be. `was_amended`, in outcomes.stet, says what that is.
pub spec fn Stop.may_amend(self, name: Str, amendment: Amendment) -> Bool {
  @jobs.get(name) is some(job) and @may_replace(name, amendment.applied_to(job.details))
}

spec fn Stop.may_replace(self, name: Str, details: Details) -> Bool {
  @may_revise(name, details) and match (@jobs[name].progress, details.importance) {
    (:dropped, :safety) => @may_order(name, Job { details })
    (progress, _) => @may_order(name, Job { details, progress })
  }
}

pub spec fn Stop.may_queue(self, name: Str, is_kept: Bool) -> Bool {
  @jobs.get(name) is some(job)
    and @may_revise(name, job.details)
    and @may_order(name, Job { ..job, progress: if is_kept { :kept } else { :waiting } })
}

spec fn Stop.may_revise(self, name: Str, details: Details) -> Bool {
  @phase is not :checked_out(_)
    and @jobs.get(name) is some(job)
    and job.progress is :waiting | :kept | :dropped
    and (job.details.importance is not :safety or details.importance is :safety)
    and @has_mechanic_for(details)
}

// The job names only listed jobs. With it in the list, it doesn't follow itself, it needs nothing
// that's dropped unless it's dropped too, and no job has started out of turn.
spec fn Stop.may_order(self, name: Str, job: Job) -> Bool {
  every other in job.details.needs { @jobs.has(other) }
    and every other in job.details.after { @jobs.has(other) }
    and every jobs: Map<Text, Job> {
      if @would_have(jobs, name, job) { has_place(jobs, name, job) and is_in_order(jobs) }
    }
}

spec fn Stop.would_have(self, jobs: Map<Text, Job>, name: Str, job: Job) -> Bool {
  every other: Text {
    jobs.get(other) == if other == name { job } else { @jobs.get(other) }
  }
}

spec fn has_place(jobs: Map<Text, Job>, name: Str, job: Job) -> Bool {
  not is_linked(jobs, :follows, name, name)
    and (job.progress is :dropped or every other, needed in jobs {
      if is_linked(jobs, :needs, name, other) { needed.progress is not :dropped }
    })
}

// While a job is under way or done, each job that it follows is done or dropped.
pub spec fn is_in_order(jobs: Map<Text, Job>) -> Bool {
  every name, job in jobs {
    if job.progress is :running(_, _) | :done { has_its_turn(jobs, name) }
  }
}

pub spec fn Stop.is_ready_for(self, name: Str) -> Bool {
  @has_room_for(name) and has_its_turn(@jobs, name)
}

// The job is waiting, the car stands as it needs to, and its positions are free.
pub spec fn Stop.has_room_for(self, name: Str) -> Bool {
  @phase is :in_service(_)
    and @jobs.get(name) is some(job)
    and job.progress is :waiting | :kept
    and (job.details.stance is not some(needed) or @car == :standing(needed))
    and every _, other in @jobs {
      if other.progress is :running(_, _) {
        every position in other.details.positions { not job.details.positions.has(position) }
      }
    }
}

// The mechanic is in the crew, has the job's skills and isn't on another job.
pub spec fn Stop.may_assign(self, name: Str, mechanic: Str) -> Bool {
  @jobs.get(name) is some(job)
    and @crew.get(mechanic) is some(member)
    and has_skills(member, job.details)
    and every _, other in @jobs {
      if other.progress is :running(worker, _) { worker != mechanic }
    }
}

pub spec fn Stop.is_under_way(self, name: Str) -> Bool {
  @jobs.get(name) is some(job) and job.progress is :running(_, _)
}

pub spec fn Stop.has_at_work(self, name: Str, mechanic: Str) -> Bool {
  @jobs.get(name) is some(job) and job.progress is :running(worker, _) and worker == mechanic
}

pub spec fn Stop.may_hand(self, name: Str, mechanic: Str) -> Bool {
  @is_under_way(name) and @may_assign(name, mechanic)
}

pub spec fn Stop.may_remove(self, name: Str, parts: [Text]) -> Bool {
  @jobs.get(name) is some(job)
    and job.progress is :running(_, _)
    and job.parts_off.size + parts.size <= 1_000
    and every part in parts { not job.parts_off.has(part) }
}

pub spec fn Stop.may_fit(self, name: Str, parts: [Text]) -> Bool {
  @is_under_way(name) and every part in parts { @jobs[name].parts_off.has(part) }
}

pub spec fn Stop.may_finish(self, name: Str) -> Bool {
  @is_under_way(name) and @jobs[name].parts_off.is_empty()
}

// The job is done, someone could do it again, and no job that follows it has started.
pub spec fn Stop.may_redo(self, name: Str) -> Bool {
  @phase is not :checked_out(_)
    and @jobs.get(name) is some(job)
    and job.progress is :done
    and @has_mechanic_for(job.details)
    and every other, follower in @jobs {
      if is_linked(@jobs, :follows, other, name) {
        follower.progress is :waiting | :kept | :dropped
      }
    }
}

pub spec fn Stop.may_drop(self, name: Str) -> Bool {
  @phase is not :checked_out(_)
    and @jobs.get(name) is some(job)
    and job.details.importance is not :safety
    and job.progress is not :done
    and job.parts_off.is_empty()
    and not @is_needed_for_safety(name)
}

pub spec fn Stop.is_needed_for_safety(self, name: Str) -> Bool {
  any other, job in @jobs {
    job.details.importance is :safety and is_linked(@jobs, :needs, other, name)
  }
}

// The job is waiting or kept, and needs the one that's to be dropped.
pub spec fn Stop.goes_with(self, name: Str, dropped: Str) -> Bool {
  @jobs.get(name) is some(job)
    and job.progress is :waiting | :kept
    and is_linked(@jobs, :needs, name, dropped)
}

// These are the stop's jobs with that one dropped, and those that go with it, and no others.
pub spec fn Stop.is_dropped_in(self, dropped: Str, jobs: Map<Text, Job>) -> Bool {
  every name, _ in jobs { @jobs.has(name) } and every name, was in @jobs {
    jobs.get(name)
      == if name == dropped or @goes_with(name, dropped) {
        Job { details: was.details, progress: :dropped }
      } else {
        was
      }
  }
}

// The car isn't there or on its way already, and no job under way needs it to stand still.
pub spec fn Stop.may_move(self, to: Stance) -> Bool {
  heading = match @car {
    :standing(stance) | :moving(stance, _) => stance
  }

  @phase is :in_service(_) and heading != to and every _, job in @jobs {
    if job.progress is :running(_, _) { job.details.stance is none }
  }
}

pub spec fn Stop.may_leave(self) -> Bool {
  @phase is :in_service(_) and @car is :standing(:lowered) and every _, job in @jobs {
    job.progress is not :running(_, _)
      and (job.details.importance is not :safety or job.progress is :done)
  }
}

// Each job under way has a mechanic with its skills, and the crew has one for each waiting job.
pub spec fn Stop.is_staffed(self) -> Bool {
  every _, job in @jobs {
    match job.progress {
      :running(mechanic, _) =>
        @crew.get(mechanic) is some(member) and has_skills(member, job.details)
      :waiting | :kept => @has_mechanic_for(job.details)
      :dropped | :done => true
    }
  }
}
