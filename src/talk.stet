// Handles one console. A change is confirmed only once it's on disk.
import error
import net
import server/listener
import server/rules
import ./display
import ./protocol { Request }
import ./refusal { Refusal }
import ./state { database }

const max_line_size = 1_024

pub const options: listener.Options = listener.Options {
  request_read_timeout: 60s,
  shutdown_timeout: 4s,
  files_per_connection: 0,
}

pub fn handle_connection(edit connection: listener.Connection) {
  var is_console = false
  loop {
    connection.mark_idle()
    line = connection.read_line(max_line_size)
    if line.trim().is_empty() { continue }

    request = protocol.parse(line) catch refusal {
      connection.send("{refusal.reply()}\n")

      // A chief's typo mustn't cost the connection, but a caller that opens with something other
      // than a command may be speaking another protocol, so its later lines mustn't be run.
      if refusal is :unknown and not is_console { return }
      continue
    }

    is_console = true
    connection.idle_timeout = forever  // The chief may be silent for a whole stage.
    connection.send(respond(request))
  }
}

fn respond(request: Request) -> Text {
  carry_out(request) catch e {
    match e {
      Refusal(refusal) => "{refusal.reply()}\n"
      error.Error(failure) => report_unsaved(failure)
    }
  }
}

fn carry_out(request: Request) -> Text {
  match request {
    :help => listing(display.help())
    :status => listing(display.status(database.state().stop, Clock.now()))
    :plan => listing(database.change(rules.no_caller(), (state, tx) => {
      state.revise(tx.now)
      display.offer(state.stop, state.offer else fail Refusal.checked_out)
    }))
    :change(command) => {
      reply = database.change(rules.no_caller(), (state, tx) => state.apply(command, tx.now))
      "OK {reply}\n"
    }
  }
}

fn listing(lines: [Text]) -> Text { lines.map(line => "  {line}\n").join("") + "OK\n" }

fn report_unsaved(failure: error.Error) -> Text {
  Log.line("can't save a change: {failure}")
  if failure.had_no_effect() {
    return "ERR unsaved: the server couldn't save that. Try again\n"
  }

  "ERR unsure: the server may not have saved that. Check STATUS\n"
}

pub fn send_goodbye(socket: net.Conn, reason: listener.EndReason) {
  match reason {
    :full => _ = Net.write(socket, "ERR full: there are too many consoles\n")
    :too_long => _ = Net.write(socket, "ERR long: a line can have {max_line_size} bytes\n")
    :draining | :idle | :stopped(_) | :closed | :aborted => {}
  }
}
