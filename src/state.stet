// What's saved on disk: the stop, and the plan that was last offered for it.
import server/saved_state
import server/store
import ./commands
import ./planner { Offer }
import ./protocol { Command }
import ./stop { Stop }

pub type State {
  pub readonly stop: Stop = Stop.new(),
  pub readonly offer: Offer? = none,  // There's none before the first command, or after checkout.
  pub readonly revision: Int = 0,     // This tells consoles that there is news.
}

pub State is store.Tables

pub State is saved_state.Stored {
  // A Stop keeps its own rules, and the planner checks each plan, so there's nothing to add here.
  fn rules(_before: State, _after: State, edit _tx: saved_state.Tx) {}
}

// A change takes its time from `Clock.now()`, as STATUS and the countdown do. `tx.now` stands still
// when the machine's clock is set back a little, so it would disagree with them.
pub const database = saved_state.Database<State>.new()

pub fn State.new() -> State { State {} }

// Returns what the console is told.
pub fn State.apply(edit self, command: Command, now: Moment) -> Text {
  reply = commands.run(edit @stop, @offer?.plan, command, now)
  @revise(now)
  reply
}

pub fn State.revise(edit self, now: Moment) {
  @revision += 1
  if @stop.phase is :checked_out(_) {
    @offer = none
    return
  }

  @offer = planner.make_offer(@stop, @stop.clock(now), @offer?.plan.slots else [])
}

// A plan goes stale when a job outlasts its slot, and at each whole minute of the countdown.
pub fn State.is_stale(self, now: Moment) -> Bool {
  if @stop.phase is not :in_service(_) { return false }
  plan = @offer?.plan else return true
  at = @stop.clock(now)
  limit = @stop.terms.limit
  (at - limit).floor_div(60) != (plan.made_at - limit).floor_div(60)
    or plan.slots.any(slot => @stop.jobs[slot.job].is_running() and slot.end <= at)
}
