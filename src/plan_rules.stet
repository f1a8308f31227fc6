// What makes a plan safe, for claims. None of this runs, and it calls none of the check that has to
// establish it.
part of plan

// The rules as the crew would put them.
pub spec fn Plan.is_safe(self, stop: Stop) -> Bool {
  @does_required_jobs(stop)
    and @allows_full_time(stop)
    and @respects_skills(stop)
    and @never_double_books(stop)
    and @follows_car(stop)
    and @suits_car(stop)
    and @keeps_order(stop)
    and @meets_needs(stop)
}

// It has each safety job that isn't done, and each job that's kept or under way.
spec fn Plan.does_required_jobs(self, stop: Stop) -> Bool {
  every name, job in stop.jobs {
    if (job.details.importance is :safety and job.progress is not :done)
        or job.progress is :kept | :running(_, _) {
      any slot in @slots { slot.job == name and slot.end <= @ready_at }
    }
  }
}

// Each job gets all the time that it needs, between now and when the car leaves.
spec fn Plan.allows_full_time(self, stop: Stop) -> Bool {
  every slot in @slots {
    @made_at <= slot.start < slot.end <= @ready_at
      and stop.jobs.get(slot.job) is some(job)
      and match job.progress {
        :waiting | :kept => slot.end - slot.start == job.details.duration
        :running(_, due) => slot.start == @made_at and slot.end >= due
        :dropped | :done => false
      }
  }
}

// A job that's under way stays with its mechanic, and any other goes to one who has its skills.
spec fn Plan.respects_skills(self, stop: Stop) -> Bool {
  every slot in @slots {
    stop.jobs.get(slot.job) is some(job)
      and if job.progress is :running(mechanic, _) {
        slot.mechanic == mechanic
      } else {
        stop.crew.get(slot.mechanic) is some(member) and has_skills(member, job.details)
      }
  }
}

// No job is there twice, and in no second do two jobs get in each other's way.
spec fn Plan.never_double_books(self, stop: Stop) -> Bool {
  every i, a in @slots {
    every j, b in @slots {
      if i != j {
        a.job != b.job and every second: Int {
          if a.start <= second < a.end and b.start <= second < b.end {
            can_work_together(a, b, stop)
          }
        }
      }
    }
  }
}

// The car begins as it is now, and is on its wheels when it leaves. Any two of its spells are at
// least a move apart, so it never stands both ways at once.
spec fn Plan.follows_car(self, stop: Stop) -> Bool {
  @spells.first() is some(first)
    and match stop.car {
      :standing(stance) => first.stance == stance and first.start == @made_at
      :moving(to, due) => first.stance == to and first.start > @made_at and first.start >= due
    }
    and @spells.last() is some(last)
    and last.stance is :lowered
    and last.end == @ready_at
    and every spell in @spells { spell.start <= spell.end }
    and every j in 0..@spells.size {
      every i in 0..j { @spells[i].end + stop.terms.jack <= @spells[j].start }
    }
}

// For all of a job's time, the car stands as the job needs it to.
spec fn Plan.suits_car(self, stop: Stop) -> Bool {
  every slot in @slots {
    if stop.jobs.get(slot.job) is some(job) and job.details.stance is some(needed) {
      any spell in @spells {
        spell.stance == needed and spell.start <= slot.start and slot.end <= spell.end
      }
    }
  }
}

// No job starts until each that it follows has ended, unless that one is left out.
spec fn Plan.keeps_order(self, stop: Stop) -> Bool {
  every slot in @slots {
    every earlier in @slots {
      if is_linked(stop.jobs, :follows, slot.job, earlier.job) { earlier.end <= slot.start }
    }
  }
}

// Whatever its jobs need is done already, or is in the plan too.
spec fn Plan.meets_needs(self, stop: Stop) -> Bool {
  every slot in @slots {
    every name, job in stop.jobs {
      if is_linked(stop.jobs, :needs, slot.job, name) {
        job.progress is :done or any other in @slots { other.job == name }
      }
    }
  }
}

pub spec fn can_work_together(a: Slot, b: Slot, stop: Stop) -> Bool {
  a.mechanic != b.mechanic
    and stop.jobs.get(a.job) is some(one)
    and stop.jobs.get(b.job) is some(other)
    and not (one.details.stance == :raised and other.details.stance == :lowered)
    and every position in one.details.positions { not other.details.positions.has(position) }
}

// So nobody is ever asked to do a job that they lack the skills for, even one that's under way.
pub proof fn every_mechanic_is_able(plan: Plan, stop: Stop) {
  require plan.is_safe(stop), stop.is_staffed()
  claim every slot in plan.slots {
    stop.jobs.get(slot.job) is some(job)
      and stop.crew.get(slot.mechanic) is some(member)
      and has_skills(member, job.details)
  }
}
