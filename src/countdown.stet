// Revises the plan as time passes, so that the chief hears of an overrun without asking.
import tasks
import server/rules
import ./state { database }

// Looking this often, and not setting a timer, also catches a jump of the machine's clock.
const check_interval = 250ms
const retry_delay = 5s

pub fn run() {
  while tasks.sleep(check_interval) is :woke {
    // A panic here would otherwise end the server.
    tasks.isolated(() => revise_if_stale()) catch e {
      Log.line("can't revise the plan: {e}")
      _ = tasks.sleep(retry_delay)
    }
  }
}

fn revise_if_stale() {
  if not database.state().is_stale(Clock.now()) { return }
  database.change(rules.no_caller(), (state, _) => state.revise(Clock.now()))
}
