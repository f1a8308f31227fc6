// The check that each plan has to pass before it's offered. It trusts nothing that the search has
// worked out. They both call `linked`, but that's proved to find just the jobs that are linked.
part of plan

// `is_safe` states the rules for claims, and never runs. This does run, and a plan that passes it
// is proved to be safe. It's a little stricter, since no move may take longer than the jack does.
pub fn Plan.is_sound(self, stop: Stop) -> Bool {
  claim if result { @is_safe(stop) }

  @has_required_jobs(stop)
    and @has_no_clashes(stop)
    and @moves_car_properly(stop)
    and @slots.all(slot => @comes_in_turn(slot, stop) and @has_needs_of(slot, stop))
    and @slots.all(slot => stop.jobs.get(slot.job) is some(job) and @suits_job(slot, job, stop))
}

fn Plan.has_required_jobs(self, stop: Stop) -> Bool {
  stop.jobs.all((name, job) => match job.progress {
    :waiting => not job.is_safety() or @has_job(name)
    :kept | :running(_, _) => @has_job(name)
    :dropped | :done => true
  })
}

fn Plan.has_no_clashes(self, stop: Stop) -> Bool {
  claim if result {
    every i, a in @slots {
      every j, b in @slots {
        if i != j {
          a.job != b.job
            and if a.start < b.end and b.start < a.end { can_work_together(a, b, stop) }
        }
      }
    }
  }

  every i, a in @slots {
    every j, b in @slots { i == j or not clash(a, b, stop) }
  }
}

// Whether two slots can't both be in one plan.
pub fn clash(a: Slot, b: Slot, stop: Stop) -> Bool {
  claim if not result { a.job != b.job }
  claim if not result and a.start < b.end and b.start < a.end { can_work_together(a, b, stop) }

  if a.job == b.job { return true }
  if a.end <= b.start or b.end <= a.start { return false }
  one = stop.jobs.get(a.job) else return true
  other = stop.jobs.get(b.job) else return true
  a.mechanic == b.mechanic
    or one.details.shares_position(other.details)
    or (one.details.stance is some(needed) and not other.details.allows(needed))
}

fn Plan.comes_in_turn(self, slot: Slot, stop: Stop) -> Bool {
  followed = linked(stop.jobs, :follows, slot.job)
  @slots.all(other => not followed.has(other.job) or other.end <= slot.start)
}

fn Plan.has_needs_of(self, slot: Slot, stop: Stop) -> Bool {
  linked(stop.jobs, :needs, slot.job)
    .all(name => @has_job(name) or stop.jobs.get(name)?.progress == :done)
}

// The car begins as it is now, has time for each move, and ends on its wheels.
fn Plan.moves_car_properly(self, stop: Stop) -> Bool {
  claim if result { @follows_car(stop) }

  first = @spells.first() else return false
  last = @spells.last() else return false
  begins_right = match stop.car {
    :standing(stance) => first.stance == stance and first.start == @made_at
    :moving(to, due) => first.stance == to and first.start > @made_at and first.start >= due
  }

  begins_right
    and last.stance is :lowered
    and last.end == @ready_at
    and @spells.all(spell => spell.start <= spell.end)
    and every i in 1..@spells.size { @spells[i].start == @spells[i - 1].end + stop.terms.jack }
}

fn Plan.suits_job(self, slot: Slot, job: Job, stop: Stop) -> Bool {
  is_staffed = match job.progress {
    :waiting | :kept => slot.end == slot.start + job.details.duration
      and stop.crew.get(slot.mechanic) is some(mechanic)
      and mechanic.can_do(job.details)
    :running(mechanic, due) =>
      slot.mechanic == mechanic and slot.start == @made_at and slot.end >= due
    :dropped | :done => false
  }

  has_stance = job.details.stance is none
    or @spells.any(
      spell => job.details.stance == spell.stance
        and spell.start <= slot.start
        and slot.end <= spell.end
    )
  is_staffed and has_stance and @made_at <= slot.start < slot.end <= @ready_at
}
