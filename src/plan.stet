// What a plan is, what it drops and what it costs. All times are on the stop's clock.
part plan_check, plan_rules

import ./jobs { Job, Stance }
import ./links { is_linked, linked }
import ./stop { has_skills, Stop }
import ./timing { Elapsed }

// A job's place in a plan. If the job is under way, its slot starts when the plan was made.
pub data Slot { job: Text, mechanic: Text, start: Elapsed, end: Elapsed }

// A time in which the car stands still. Between two spells, it's being raised or lowered.
pub data Spell { stance: Stance, start: Elapsed, end: Elapsed }

pub data Plan {
  made_at: Elapsed,
  slots: List<Slot>,
  spells: List<Spell>,
  ready_at: Elapsed,  // When the car can check out.
}

// The jobs that the plan advises the chief to drop.
pub fn Plan.drops(self, stop: Stop) -> List<Text> {
  // It names each waiting job that the plan leaves out, and never one that has to be done.
  claim every name, job in stop.jobs {
    if job.progress is :waiting {
      result.has(name) == every slot in @slots { slot.job != name }
    }
  }

  claim if @is_safe(stop) {
    every name in result {
      stop.jobs.get(name) is some(job)
        and job.progress is :waiting
        and job.details.importance is not :safety
    }
  }

  stop.jobs.keys().filter(name => stop.jobs[name].is_pending() and not @has_job(name))
}

// The time that the car loses by this plan: its penalty, and the worth of its drops.
pub fn Plan.cost(self, stop: Stop) -> Int {
  stop.terms.penalty(@ready_at) + stop.worth_of(@drops(stop))
}

fn Plan.has_job(self, name: Str) -> Bool { @slots.any(slot => slot.job == name) }
