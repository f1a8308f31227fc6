// When each thing may be done, for the claims that say what's accepted. These call none of the code
// that they judge.
part of stop

pub spec fn has_skills(mechanic: Mechanic, details: Details) -> Bool {
  every skill in details.skills { mechanic.skills.has(skill) }
}

spec fn Stop.has_mechanic_for(self, details: Details) -> Bool {
  any _, member in @crew { has_skills(member, details) }
}

// There's room for them, and their new skills cover any job that depends on them.
pub spec fn Stop.may_set_mechanic(self, name: Str, mechanic: Mechanic) -> Bool {
  (@crew.has(name) or @crew.size < 20)
    and every _, job in @jobs { has_skills(mechanic, job.details) or @can_spare(name, job) }
}

pub spec fn Stop.may_dismiss(self, name: Str) -> Bool {
  @crew.has(name) and every _, job in @jobs { @can_spare(name, job) }
}

// The job can be done without this mechanic.
spec fn Stop.can_spare(self, name: Str, job: Job) -> Bool {
  match job.progress {
    :running(worker, _) => worker != name
    :waiting | :kept => any other, member in @crew {
      other != name and has_skills(member, job.details)
    }
    :dropped | :done => true
  }
}

pub spec fn Stop.may_list(self, name: Str, details: Details) -> Bool {
  @phase is not :checked_out(_)
    and not @jobs.has(name)
    and @jobs.size < 100
    and @has_mechanic_for(details)
}

pub spec fn Stop.may_amend(self, name: Str, details: Details) -> Bool {
  @phase is not :checked_out(_)
    and @jobs.get(name) is some(job)
    and job.progress is :waiting | :kept | :dropped
    and (job.details.importance is not :safety or details.importance is :safety)
    and @has_mechanic_for(details)
}

// The job is waiting, the car stands as it needs to, and its positions are free.
pub spec fn Stop.is_ready_for(self, name: Str) -> Bool {
  @phase is :in_service(_)
    and @jobs.get(name) is some(job)
    and job.progress is :waiting | :kept
    and (job.details.stance is not some(needed) or @car == :standing(needed))
    and every _, other in @jobs {
      if other.progress is :running(_, _) {
        every position in other.details.positions { not job.details.positions.has(position) }
      }
    }
}

// The mechanic is in the crew, has the job's skills and isn't on another job.
pub spec fn Stop.may_assign(self, name: Str, mechanic: Str) -> Bool {
  @jobs.get(name) is some(job)
    and @crew.get(mechanic) is some(member)
    and has_skills(member, job.details)
    and every _, other in @jobs {
      if other.progress is :running(worker, _) { worker != mechanic }
    }
}

pub spec fn Stop.is_under_way(self, name: Str) -> Bool {
  @jobs.get(name) is some(job) and job.progress is :running(_, _)
}

pub spec fn Stop.has_at_work(self, name: Str, mechanic: Str) -> Bool {
  @jobs.get(name) is some(job) and job.progress is :running(worker, _) and worker == mechanic
}

pub spec fn Stop.may_hand(self, name: Str, mechanic: Str) -> Bool {
  @is_under_way(name) and @may_assign(name, mechanic)
}

pub spec fn Stop.may_remove(self, name: Str, parts: [Text]) -> Bool {
  @jobs.get(name) is some(job)
    and job.progress is :running(_, _)
    and job.parts_off.size + parts.size <= 1_000
    and every part in parts { not job.parts_off.has(part) }
}

pub spec fn Stop.may_fit(self, name: Str, parts: [Text]) -> Bool {
  @is_under_way(name) and every part in parts { @jobs[name].parts_off.has(part) }
}

pub spec fn Stop.may_finish(self, name: Str) -> Bool {
  @is_under_way(name) and @jobs[name].parts_off.is_empty()
}

pub spec fn Stop.may_drop(self, name: Str) -> Bool {
  @phase is not :checked_out(_)
    and @jobs.get(name) is some(job)
    and job.details.importance is not :safety
    and job.progress is not :done
    and job.parts_off.is_empty()
}

// The car isn't there or on its way already, and no job under way needs it to stand still.
pub spec fn Stop.may_move(self, to: Stance) -> Bool {
  heading = match @car {
    :standing(stance) | :moving(stance, _) => stance
  }

  @phase is :in_service(_) and heading != to and every _, job in @jobs {
    if job.progress is :running(_, _) { job.details.stance is none }
  }
}

pub spec fn Stop.may_leave(self) -> Bool {
  @phase is :in_service(_) and @car is :standing(:lowered) and every _, job in @jobs {
    job.progress is not :running(_, _)
      and (job.details.importance is not :safety or job.progress is :done)
  }
}

// Each job under way has a mechanic with its skills, and the crew has one for each waiting job.
pub spec fn Stop.is_staffed(self) -> Bool {
  every _, job in @jobs {
    match job.progress {
      :running(mechanic, _) =>
        @crew.get(mechanic) is some(member) and has_skills(member, job.details)
      :waiting | :kept => @has_mechanic_for(job.details)
      :dropped | :done => true
    }
  }
}
