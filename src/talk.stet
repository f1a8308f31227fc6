// Handles one console. A change is confirmed only once it's on disk.
import error
import net
import server/listener
import server/rules
import server/saved_state
import ./display
import ./protocol { Request }
import ./refusal { Refusal }
import ./state { database, State }

const max_line_size = 1_024

pub const options: listener.Options = listener.Options {
  request_read_timeout: 60s,
  shutdown_timeout: 4s,
  files_per_connection: 0,
  memory_per_connection: 8 << 20,  // STATUS stays under 2 MB, and is copied as it's laid out.
}

type Session {
  has_sent_command: Bool = false,
  is_watching: Bool = true,
  seen: Int?,  // The last revision that this console knows of.
}

pub fn handle_connection(edit connection: listener.Connection) {
  var session = Session { seen: database.state().revision }
  loop {
    line = session.next_line(edit connection)
    if line.trim().is_empty() { continue }

    request = protocol.parse(line) catch refusal {
      connection.send("{refusal.reply()}\n")

      // A chief's typo mustn't cost the connection, but a caller that opens with something other
      // than a command word may be speaking another protocol, so its later lines mustn't be run.
      if refusal is :unknown and not session.has_sent_command { return }
      session.admit(edit connection)
      continue
    }

    session.admit(edit connection)
    connection.send(session.respond(request))
  }
}

fn Session.admit(edit self, edit connection: listener.Connection) {
  @has_sent_command = true
  connection.idle_timeout = forever  // The chief may be silent for a whole stage.
}

// Sends revised plans while it waits. A console that falls behind skips to the latest.
fn Session.next_line(edit self, edit connection: listener.Connection) -> List<u8> {
  while @has_sent_command and @is_watching {
    connection.send(@take_news(database.state()))
    seen = @seen
    news = database.watch(state => state.revision != seen) catch _ {
      fail listener.EndReason.aborted
    }

    connection.mark_idle()
    return connection.read_line_or(max_line_size, news.key, () => news.is_due()) else continue
  }

  connection.mark_idle()
  connection.read_line(max_line_size)
}

fn Session.take_news(edit self, state: State) -> Text {
  if @seen == state.revision { return "" }
  @seen = state.revision
  display.news(state.stop, state.offer).map(line => "* {line}\n").join("")
}

fn Session.respond(edit self, request: Request) -> Text {
  @carry_out(request) catch e {
    match e {
      Refusal(refusal) => "{refusal.reply()}\n"
      error.Error(failure) => report_unsaved(failure)
    }
  }
}

fn Session.carry_out(edit self, request: Request) -> Text {
  // Only the command that was asked for is carried out, and it's confirmed only once it's saved.
  claim before State.apply(_, command, _) { request == :change(command) }
  claim if succeeds and request is :change(_) {
    saved_state.Database.change returned _ and State.apply returned _
  }

  match request {
    :help => listing(display.help())
    :status => listing(display.status(database.state().stop, Clock.now()))
    :plan => {
      (lines, revision) = database.change(rules.no_caller(), (state, _) => {
        state.revise(Clock.now())
        (display.offer(state.stop, state.offer else fail Refusal.checked_out), state.revision)
      })

      @seen = revision
      listing(lines)
    }
    :watch => {
      @is_watching = true
      @seen = none
      "OK watching\n"
    }
    :quiet => {
      @is_watching = false
      "OK quiet\n"
    }
    :change(command) => {
      reply = database.change(rules.no_caller(), (state, _) => state.apply(command, Clock.now()))
      "OK {reply}\n"
    }
  }
}

fn listing(lines: [Text]) -> Text { lines.map(line => "  {line}\n").join("") + "OK\n" }

fn report_unsaved(failure: error.Error) -> Text {
  Log.line("can't save a change: {failure}")
  if failure.had_no_effect() {
    return "ERR unsaved: the server couldn't save that. Try again\n"
  }

  "ERR unsure: the server may not have saved that. Check STATUS\n"
}

pub fn send_goodbye(socket: net.Conn, reason: listener.EndReason) {
  match reason {
    :full => _ = Net.write(socket, "ERR full: there are too many consoles\n")
    :too_long => _ = Net.write(socket, "ERR long: a line can have {max_line_size} bytes\n")
    :draining | :idle | :stopped(_) | :closed | :aborted => {}
  }
}
