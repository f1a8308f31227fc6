// Carries out the commands that change the stop. Nothing here waits.
import ./protocol { Command }
import ./stop { Stop }

// Returns what the console is told.
pub fn run(edit stop: Stop, command: Command) -> Text {
  match command {
    :set_mechanic(name, mechanic) => {
      stop.set_mechanic(name, mechanic)
      "{name} is in the crew"
    }
  }
}
