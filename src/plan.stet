// What a plan is, and the check that each one has to pass before it's offered. The check shares no
// code with the search that proposes plans. All times are on the stop's clock.
import ./jobs { Job, Stance }
import ./stop { Stop }
import ./timing { Elapsed }

// A job's place in a plan. If the job is under way, its slot starts when the plan was made.
pub data Slot { job: Text, mechanic: Text, start: Elapsed, end: Elapsed }

// A time in which the car stands still. Between two spells, it's being raised or lowered.
pub data Spell { stance: Stance, start: Elapsed, end: Elapsed }

pub data Plan {
  made_at: Elapsed,
  slots: List<Slot>,
  spells: List<Spell>,
  ready_at: Elapsed,  // When the car can check out.
}

// The jobs that the plan advises the chief to drop.
pub fn Plan.drops(self, stop: Stop) -> List<Text> {
  stop.jobs.keys().filter(name => stop.jobs[name].is_pending() and not @has_job(name))
}

// The jobs that the plan has starting at once.
pub fn Plan.due_now(self, stop: Stop) -> List<Slot> {
  @slots.filter(slot => slot.start == @made_at and stop.jobs[slot.job].is_pending())
}

fn Plan.has_job(self, name: Str) -> Bool { @slots.any(slot => slot.job == name) }

// The rules as the crew would put them: second by second, and with no helper of the check's.
pub spec fn Plan.is_safe(self, stop: Stop) -> Bool {
  does_safety_jobs = every name, job in stop.jobs {
    if job.details.importance is :safety and job.progress is not :done {
      any slot in @slots { slot.job == name and slot.end <= @ready_at }
    }
  }

  does_safety_jobs and every i, a in @slots {
    every j, b in @slots {
      every second: Int {
        if i != j and a.start <= second < a.end and b.start <= second < b.end {
          can_work_together(a, b, stop)
        }
      }
    }
  }
}

spec fn can_work_together(a: Slot, b: Slot, stop: Stop) -> Bool {
  a.mechanic != b.mechanic
    and stop.jobs.get(a.job) is some(one)
    and stop.jobs.get(b.job) is some(other)
    and not (one.details.stance == :raised and other.details.stance == :lowered)
    and every position in one.details.positions { not other.details.positions.has(position) }
}

pub fn Plan.is_sound(self, stop: Stop) -> Bool {
  claim if result { @is_safe(stop) }

  @has_required_jobs(stop)
    and @has_no_clashes(stop)
    and @moves_car_properly(stop)
    and @slots.all(slot => stop.jobs.get(slot.job) is some(job) and @suits_job(slot, job, stop))
}

fn Plan.has_required_jobs(self, stop: Stop) -> Bool {
  stop.jobs.all((name, job) => match job.progress {
    :waiting => not job.is_safety() or @has_job(name)
    :kept | :running(_, _) => @has_job(name)
    :dropped | :done => true
  })
}

fn Plan.has_no_clashes(self, stop: Stop) -> Bool {
  claim if result {
    every i, a in @slots {
      every j, b in @slots {
        if i != j and a.start < b.end and b.start < a.end { can_work_together(a, b, stop) }
      }
    }
  }

  every i, a in @slots {
    every j, b in @slots { i == j or not clash(a, b, stop) }
  }
}

fn clash(a: Slot, b: Slot, stop: Stop) -> Bool {
  claim if not result and a.start < b.end and b.start < a.end { can_work_together(a, b, stop) }

  if a.job == b.job { return true }
  if a.end <= b.start or b.end <= a.start { return false }
  one = stop.jobs.get(a.job) else return true
  other = stop.jobs.get(b.job) else return true
  a.mechanic == b.mechanic
    or one.details.shares_position(other.details)
    or (one.details.stance is some(needed) and not other.details.allows(needed))
}

// The car begins as it is now, has time for each move, and ends on its wheels.
fn Plan.moves_car_properly(self, stop: Stop) -> Bool {
  first = @spells.first() else return false
  last = @spells.last() else return false
  begins_right = match stop.car {
    :standing(stance) => first.stance == stance and first.start == @made_at
    :moving(to, due) => first.stance == to and first.start > @made_at and first.start >= due
  }

  begins_right
    and last.stance is :lowered
    and last.end == @ready_at
    and @spells.all(spell => spell.start <= spell.end)
    and every i in 1..@spells.size { @spells[i].start == @spells[i - 1].end + stop.terms.jack }
}

fn Plan.suits_job(self, slot: Slot, job: Job, stop: Stop) -> Bool {
  is_staffed = match job.progress {
    :waiting | :kept => slot.end == slot.start + job.details.duration
      and stop.crew.get(slot.mechanic) is some(mechanic)
      and mechanic.can_do(job.details)
    :running(mechanic, due) =>
      slot.mechanic == mechanic and slot.start == @made_at and slot.end >= due
    :dropped | :done => false
  }

  has_stance = job.details.stance is none
    or @spells.any(
      spell => job.details.stance == spell.stance
        and spell.start <= slot.start
        and slot.end <= spell.end
    )
  is_staffed and has_stance and @made_at <= slot.start < slot.end <= @ready_at
}
