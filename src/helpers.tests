// Lets a test type commands with no server.
import ./commands
import ./protocol
import ./stop { Stop }

pub const arrival = Moment.from_seconds(1_800_000_000)

// Returns "OK" and the reply, or the refusal. It also checks that a refusal changes nothing.
pub fn send(edit stop: Stop, line: Str, at: Duration = 0s) -> Text {
  before = copy stop
  reply = run_line(edit stop, line, arrival + at) catch refusal {
    expect stop == before
    return refusal.reply()
  }

  "OK {reply}"
}

fn run_line(edit stop: Stop, line: Str, now: Moment) -> Text {
  :change(command) = protocol.parse(line) else panic("that line changes nothing")
  commands.run(edit stop, command, now)
}

pub fn stop_after(lines: [Str]) -> Stop {
  var stop = Stop.new()
  for line in lines { expect send(edit stop, line).starts_with("OK") }
  stop
}
