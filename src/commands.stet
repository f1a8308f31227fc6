// Carries out the commands that change the stop. Nothing here waits.
import ./protocol { Command }
import ./stop { Stop }

// Returns what the console is told.
pub fn run(edit stop: Stop, command: Command) -> Text {
  match command {
    :set_mechanic(name, mechanic) => {
      stop.set_mechanic(name, mechanic)
      "{name} is in the crew"
    }
    :dismiss(name) => {
      stop.dismiss(name)
      "{name} has left the crew"
    }
    :add_job(name, details) => {
      stop.add_job(name, details)
      "{name} is listed"
    }
    :amend_job(name, details) => {
      stop.amend_job(name, details)
      "{name} is amended"
    }
    :drop(job) => {
      stop.drop_job(job)
      "{job} is dropped"
    }
    :keep(job) => {
      stop.queue_job(job, is_kept: true)
      "{job} will be in every plan"
    }
    :maybe(job) => {
      stop.queue_job(job, is_kept: false)
      "{job} is up to the plan"
    }
  }
}
