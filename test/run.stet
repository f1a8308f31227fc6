// Runs the built server over real sockets. It starts in an empty folder, with the program's path in
// PROGRAM and a free port in PORT.
import exec
import net
import settings
import unix

// Types a line, and returns all that arrives up to the end of its reply.
fn ask(console: net.Conn, line: Str) -> Text {
  console.add("{line}\n".bytes)
  var received = List<u8>()
  loop {
    received.extend(console.next() else panic("no reply to {line}"))
    text = received.utf8_lossy()
    if not text.ends_with("\n") { continue }
    if text.lines().any(each => each.starts_with("ERR")) { panic("{line} got {text}") }
    if text.lines().any(each => each.starts_with("OK")) { return text }
  }
}

fn main() {
  program = Env.get("PROGRAM") else panic("PROGRAM isn't set")
  port = settings.port("PORT") else panic("PORT isn't set")
  command = exec.any_program(program, ["--listen", "127.0.0.1:{port}"])
  :started(server) = exec.start(command, exec.Start { output: :pipe, error: :inherit })
    else panic("the server didn't start")
  if Exec.stream(server, :output)?.next() is none { panic("the server didn't start") }

  chief = net.connect("127.0.0.1", port)
  _ = ask(chief, "MECHANIC aino brakes")
  if not ask(chief, "STATUS").contains("aino") { panic("the mechanic is missing") }

  // On Windows, :term is a kill.
  stopped = exec.stop(server, :term, 10s)
  if stopped is not :exited(0) and Process.system() is not :windows {
    panic("the server didn't stop cleanly")
  }
}
