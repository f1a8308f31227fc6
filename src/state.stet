// What's saved on disk.
import server/saved_state
import server/store
import ./stop { Stop }

pub type State { pub stop: Stop = Stop.new() }

pub State is store.Tables

pub State is saved_state.Stored {
  // A Stop keeps its own rules, so there's nothing to add here.
  fn rules(_before: State, _after: State, edit _tx: saved_state.Tx) {}
}

pub const database = saved_state.Database<State>.new()
