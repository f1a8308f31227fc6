// What a plan is, and the check that each one has to pass before it's offered. The check shares no
// code with the search that proposes plans. All times are on the stop's clock.
import ./jobs { Job, Stance }
import ./links { is_linked, linked }
import ./stop { has_skills, Stop }
import ./timing { Elapsed }

// A job's place in a plan. If the job is under way, its slot starts when the plan was made.
pub data Slot { job: Text, mechanic: Text, start: Elapsed, end: Elapsed }

// A time in which the car stands still. Between two spells, it's being raised or lowered.
pub data Spell { stance: Stance, start: Elapsed, end: Elapsed }

pub data Plan {
  made_at: Elapsed,
  slots: List<Slot>,
  spells: List<Spell>,
  ready_at: Elapsed,  // When the car can check out.
}

// The jobs that the plan advises the chief to drop.
pub fn Plan.drops(self, stop: Stop) -> List<Text> {
  // It names each waiting job that the plan leaves out, and never one that has to be done.
  claim every name, job in stop.jobs {
    if job.progress is :waiting {
      result.has(name) == every slot in @slots { slot.job != name }
    }
  }

  claim if @is_safe(stop) {
    every name in result {
      stop.jobs.get(name) is some(job)
        and job.progress is :waiting
        and job.details.importance is not :safety
    }
  }

  stop.jobs.keys().filter(name => stop.jobs[name].is_pending() and not @has_job(name))
}

// The time that the car loses by this plan: its penalty, and the worth of its drops.
pub fn Plan.cost(self, stop: Stop) -> Int {
  stop.terms.penalty(@ready_at)
    + @drops(stop).sum(name => stop.jobs[name].worth() else panic("a plan drops no safety job"))
}

// Whether a job that's under way in this plan holds up the car or another job. `without` is the
// timetable that dropping it would give.
pub fn Plan.holds_up(self, name: Str, without: Plan, stop: Stop) -> Bool {
  own = @slots.first_where(slot => slot.job == name) else panic("a plan has each job under way")
  has_stance = stop.jobs[name].details.stance is not none
  car_is_needed_at = if has_stance { without.spells[0].end } else { without.ready_at }
  car_is_needed_at < own.end
    or without.slots.any(
      slot => clash(own, slot, stop)
        or (slot.start < own.end and linked(stop.jobs, :follows, slot.job).has(name))
    )
    // A job that needs it isn't in that timetable, but may be waiting for it in this one.
    or @slots.any(slot => slot.start == own.end and linked(stop.jobs, :needs, slot.job).has(name))
}

fn Plan.has_job(self, name: Str) -> Bool { @slots.any(slot => slot.job == name) }

// The rules as the crew would put them, with no helper of the check's.
pub spec fn Plan.is_safe(self, stop: Stop) -> Bool {
  @does_required_jobs(stop)
    and @allows_full_time(stop)
    and @respects_skills(stop)
    and @never_double_books(stop)
    and @follows_car(stop)
    and @suits_car(stop)
    and @keeps_order(stop)
    and @meets_needs(stop)
}

// It has each safety job that isn't done, and each job that's kept or under way.
spec fn Plan.does_required_jobs(self, stop: Stop) -> Bool {
  every name, job in stop.jobs {
    if (job.details.importance is :safety and job.progress is not :done)
        or job.progress is :kept | :running(_, _) {
      any slot in @slots { slot.job == name and slot.end <= @ready_at }
    }
  }
}

// Each job gets all the time that it needs, between now and when the car leaves.
spec fn Plan.allows_full_time(self, stop: Stop) -> Bool {
  every slot in @slots {
    @made_at <= slot.start < slot.end <= @ready_at
      and stop.jobs.get(slot.job) is some(job)
      and match job.progress {
        :waiting | :kept => slot.end - slot.start == job.details.duration
        :running(_, due) => slot.start == @made_at and slot.end >= due
        :dropped | :done => false
      }
  }
}

// A job that's under way stays with its mechanic, and any other goes to one who has its skills.
spec fn Plan.respects_skills(self, stop: Stop) -> Bool {
  every slot in @slots {
    stop.jobs.get(slot.job) is some(job)
      and if job.progress is :running(mechanic, _) {
        slot.mechanic == mechanic
      } else {
        stop.crew.get(slot.mechanic) is some(member) and has_skills(member, job.details)
      }
  }
}

// No job is there twice, and in no second do two jobs get in each other's way.
spec fn Plan.never_double_books(self, stop: Stop) -> Bool {
  every i, a in @slots {
    every j, b in @slots {
      if i != j {
        a.job != b.job and every second: Int {
          if a.start <= second < a.end and b.start <= second < b.end {
            can_work_together(a, b, stop)
          }
        }
      }
    }
  }
}

// The car begins as it is now, and is on its wheels when it leaves. Any two of its spells are at
// least a move apart, so it never stands both ways at once.
spec fn Plan.follows_car(self, stop: Stop) -> Bool {
  @spells.first() is some(first)
    and match stop.car {
      :standing(stance) => first.stance == stance and first.start == @made_at
      :moving(to, due) => first.stance == to and first.start > @made_at and first.start >= due
    }
    and @spells.last() is some(last)
    and last.stance is :lowered
    and last.end == @ready_at
    and every spell in @spells { spell.start <= spell.end }
    and every j in 0..@spells.size {
      every i in 0..j { @spells[i].end + stop.terms.jack <= @spells[j].start }
    }
}

// For all of a job's time, the car stands as the job needs it to.
spec fn Plan.suits_car(self, stop: Stop) -> Bool {
  every slot in @slots {
    if stop.jobs.get(slot.job) is some(job) and job.details.stance is some(needed) {
      any spell in @spells {
        spell.stance == needed and spell.start <= slot.start and slot.end <= spell.end
      }
    }
  }
}

// No job starts until each that it follows has ended, unless that one is left out.
spec fn Plan.keeps_order(self, stop: Stop) -> Bool {
  every slot in @slots {
    every earlier in @slots {
      if is_linked(stop.jobs, :follows, slot.job, earlier.job) { earlier.end <= slot.start }
    }
  }
}

// Whatever its jobs need is done already, or is in the plan too.
spec fn Plan.meets_needs(self, stop: Stop) -> Bool {
  every slot in @slots {
    every name, job in stop.jobs {
      if is_linked(stop.jobs, :needs, slot.job, name) {
        job.progress is :done or any other in @slots { other.job == name }
      }
    }
  }
}

pub spec fn can_work_together(a: Slot, b: Slot, stop: Stop) -> Bool {
  a.mechanic != b.mechanic
    and stop.jobs.get(a.job) is some(one)
    and stop.jobs.get(b.job) is some(other)
    and not (one.details.stance == :raised and other.details.stance == :lowered)
    and every position in one.details.positions { not other.details.positions.has(position) }
}

// So nobody is ever asked to do a job that they lack the skills for, even one that's under way.
pub proof fn every_mechanic_is_able(plan: Plan, stop: Stop) {
  require plan.is_safe(stop), stop.is_staffed()
  claim every slot in plan.slots {
    stop.jobs.get(slot.job) is some(job)
      and stop.crew.get(slot.mechanic) is some(member)
      and has_skills(member, job.details)
  }
}

pub fn Plan.is_sound(self, stop: Stop) -> Bool {
  claim if result { @is_safe(stop) }

  @has_required_jobs(stop)
    and @has_no_clashes(stop)
    and @moves_car_properly(stop)
    and @slots.all(slot => @comes_in_turn(slot, stop) and @has_needs_of(slot, stop))
    and @slots.all(slot => stop.jobs.get(slot.job) is some(job) and @suits_job(slot, job, stop))
}

fn Plan.has_required_jobs(self, stop: Stop) -> Bool {
  stop.jobs.all((name, job) => match job.progress {
    :waiting => not job.is_safety() or @has_job(name)
    :kept | :running(_, _) => @has_job(name)
    :dropped | :done => true
  })
}

fn Plan.has_no_clashes(self, stop: Stop) -> Bool {
  claim if result {
    every i, a in @slots {
      every j, b in @slots {
        if i != j {
          a.job != b.job
            and if a.start < b.end and b.start < a.end { can_work_together(a, b, stop) }
        }
      }
    }
  }

  every i, a in @slots {
    every j, b in @slots { i == j or not clash(a, b, stop) }
  }
}

fn clash(a: Slot, b: Slot, stop: Stop) -> Bool {
  claim if not result { a.job != b.job }
  claim if not result and a.start < b.end and b.start < a.end { can_work_together(a, b, stop) }

  if a.job == b.job { return true }
  if a.end <= b.start or b.end <= a.start { return false }
  one = stop.jobs.get(a.job) else return true
  other = stop.jobs.get(b.job) else return true
  a.mechanic == b.mechanic
    or one.details.shares_position(other.details)
    or (one.details.stance is some(needed) and not other.details.allows(needed))
}

fn Plan.comes_in_turn(self, slot: Slot, stop: Stop) -> Bool {
  followed = linked(stop.jobs, :follows, slot.job)
  @slots.all(other => not followed.has(other.job) or other.end <= slot.start)
}

fn Plan.has_needs_of(self, slot: Slot, stop: Stop) -> Bool {
  linked(stop.jobs, :needs, slot.job)
    .all(name => @has_job(name) or stop.jobs.get(name)?.progress == :done)
}

// The car begins as it is now, has time for each move, and ends on its wheels.
fn Plan.moves_car_properly(self, stop: Stop) -> Bool {
  claim if result { @follows_car(stop) }

  first = @spells.first() else return false
  last = @spells.last() else return false
  begins_right = match stop.car {
    :standing(stance) => first.stance == stance and first.start == @made_at
    :moving(to, due) => first.stance == to and first.start > @made_at and first.start >= due
  }

  begins_right
    and last.stance is :lowered
    and last.end == @ready_at
    and @spells.all(spell => spell.start <= spell.end)
    and every i in 1..@spells.size { @spells[i].start == @spells[i - 1].end + stop.terms.jack }
}

fn Plan.suits_job(self, slot: Slot, job: Job, stop: Stop) -> Bool {
  is_staffed = match job.progress {
    :waiting | :kept => slot.end == slot.start + job.details.duration
      and stop.crew.get(slot.mechanic) is some(mechanic)
      and mechanic.can_do(job.details)
    :running(mechanic, due) =>
      slot.mechanic == mechanic and slot.start == @made_at and slot.end >= due
    :dropped | :done => false
  }

  has_stance = job.details.stance is none
    or @spells.any(
      spell => job.details.stance == spell.stance
        and spell.start <= slot.start
        and slot.end <= spell.end
    )
  is_staffed and has_stance and @made_at <= slot.start < slot.end <= @ready_at
}
