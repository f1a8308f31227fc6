// Runs the built server over real sockets. It starts in an empty folder, with the program's path in
// PROGRAM and a free port in PORT.
import exec
import net
import settings
import unix

const all_positions =
  "front front-left front-right left right rear-left rear-right rear under cabin"

// Types a line, and returns all that arrives up to the end of its reply.
fn ask(console: net.Conn, line: Str) -> Text {
  console.add("{line}\n".bytes)
  var received = List<u8>()
  loop {
    received.extend(console.next() else panic("no reply to {line}"))
    text = received.utf8_lossy()
    if not text.ends_with("\n") { continue }
    if text.lines().any(each => each.starts_with("ERR")) { panic("{line} got {text}") }
    if text.lines().any(each => each.starts_with("OK")) { return text }
  }
}

fn wait_for(console: net.Conn, wanted: Str) {
  var received = List<u8>()
  while not received.contains(wanted) {
    received.extend(console.next() else panic("{wanted} never came"))
  }
}

// Lists as many mechanics as there's room for, and jobs whose lines are nearly full.
fn list_large_stop(chief: net.Conn, job_count: Size, has_lists: Bool = false) {
  names = List.filled_by(14, i => "{"x".repeat(30)}{i}").join(",")
  positions = ["front", "rear", "left", "right", "under", "cabin", "front-left", "rear-right"]
  for i in 0..20 { _ = ask(chief, "MECHANIC m{i} {names}") }
  for i in 0..job_count {
    importance: Text = if i % 10 == 0 { "safety" } else { "{1 + i * 7 % 40}s" }
    stance = ["raised", "lowered", "either"][i % 3]
    lists = if has_lists { lists_for(i) } else { "" }
    _ = ask(
      chief,
      "JOB j{i} {60 + i * 37 % 400}s {importance} {positions[i % 8]} {stance} skills={names} parts={names} {lists}",
    )
  }
}

// This gives 90 jobs 200 names, in layers that each follow the one before.
fn lists_for(job: Int) -> Text {
  match job {
    10..=39 => "needs=j{job % 10} after=j{(job + 3) % 10}"
    40..=79 => "needs=j{job % 30 + 10} after=j{(job + 7) % 30 + 10},j{job % 10}"
    80..=89 => "needs=j{job - 40},j{job - 29}"
    else => ""
  }
}

fn run_largest_stop(port: net.Port) {
  chief = net.connect("127.0.0.1", port)
  _ = ask(chief, "QUIET")
  list_large_stop(chief, job_count: 100)

  var watchers = List<net.Conn>()
  for _ in 0..100 { watchers.push(net.connect("127.0.0.1", port)) }
  for watcher in watchers { _ = ask(watcher, "WATCH") }

  for line in ["CHECKIN", "START j2", "STATUS", "ETA j2 1s"] { _ = ask(chief, line) }
  for watcher in watchers { wait_for(watcher, "OVERRUN") }

  check_plan_time(chief, "with no drops")
}

fn check_plan_time(chief: net.Conn, wanted: Str, limit: Duration = 5s) {
  began = Clock.monotonic()
  if not ask(chief, "PLAN").contains(wanted) { panic("the plan doesn't say \"{wanted}\"") }
  elapsed = Clock.monotonic() - began
  Console.print("the plan that says \"{wanted}\" took {elapsed}")
  if elapsed > limit { panic("that's too slow for a service stop") }
}

// Planning is slowest when the car will be late, and each position has a job under way to weigh.
fn run_busiest_stop(port: net.Port, has_lists: Bool) {
  chief = net.connect("127.0.0.1", port)
  _ = ask(chief, "QUIET")
  list_large_stop(chief, job_count: 90, has_lists)
  for name in all_positions.words() { _ = ask(chief, "JOB {name} 10m 1s {name} either") }
  for line in ["LIMIT 1440m", "CHECKIN"] { _ = ask(chief, line) }
  for name in all_positions.words() { _ = ask(chief, "START {name}") }
  for line in ["ETA cabin {if has_lists { 120 } else { 60 }}m", "LIMIT 30m"] {
    _ = ask(chief, line)
  }

  check_plan_time(chief, "if you DROP cabin", limit: if has_lists { 2s } else { 5s })
  check_redo(chief, "cabin")
}

// The reply waits for a revised plan, which either has the job or names it as a drop.
fn check_redo(chief: net.Conn, job: Str) {
  _ = ask(chief, "DONE {job}")
  began = Clock.monotonic()
  _ = ask(chief, "REDO {job}")
  elapsed = Clock.monotonic() - began
  plan = ask(chief, "PLAN")
  [line] = plan.lines().filter(each => each.words().get(1)?.trim_suffix(",") == job)
    else panic("the plan doesn't have one line for the job that was sent back")
  Console.print("REDO took {elapsed}, and gave:{line}")
  if elapsed > 5s { panic("that's too slow for a service stop") }
}

// The longest replies come when a job is under way at every position, each with as many parts off
// as it may have, and their names are all of four-byte letters.
fn run_stripped_car(port: net.Port) {
  chief = net.connect("127.0.0.1", port)
  for line in ["QUIET", "CHECKIN"] { _ = ask(chief, line) }
  parts = List.filled_by(1_000, i => "{"\u{20000}".repeat(29)}{i.zero_pad(3)}")
  for name in all_positions.words() {
    _ = ask(chief, "MECHANIC {name}")
    _ = ask(chief, "JOB {name} 20m safety {name} either")
    _ = ask(chief, "START {name}")
    for batch in parts.chunks(8) { _ = ask(chief, "REMOVE {name} {batch.join(",")}") }
  }

  for line in ["STATUS", "PLAN"] {
    reply = ask(chief, line)
    for name in all_positions.words() {
      if not reply.contains("off the car for {name}: {parts.join(", ")}\n") {
        panic("{line} doesn't list all the parts for {name}")
      }
    }
  }
}

// The search has most to try when many jobs each need many others, and none of them pays.
fn run_tangled_stop(port: net.Port) {
  chief = net.connect("127.0.0.1", port)
  for line in ["QUIET", "LIMIT 1440m", "CHECKIN"] { _ = ask(chief, line) }
  positions = all_positions.words().list()
  for i in 0..20 { _ = ask(chief, "MECHANIC m{i}") }
  for name in positions {
    for line in ["JOB {name} 10m 1s {name} either", "START {name}"] { _ = ask(chief, line) }
  }

  needed = List.filled_by(70, i => "j{i}").join(",")
  for i in 0..90 {
    needs: Text = if i < 70 { "" } else if i == 70 { "needs={needed}" } else { "needs=j70" }
    stance = ["raised", "lowered", "either"][i % 3]
    _ = ask(chief, "JOB j{i} {60 + i * 37 % 400}s 2s {positions[i % 8]} {stance} {needs}")
  }

  _ = ask(chief, "LIMIT 5m")
  check_plan_time(chief, "DROP j89")
}

fn with_server<E>(folder: Str, scenario: fn(net.Port) fails E) {
  program = Env.get("PROGRAM") else panic("PROGRAM isn't set")
  port = settings.port("PORT") else panic("PORT isn't set")
  command = exec.any_program(program, ["--listen", "127.0.0.1:{port}", "--data", folder])
  :started(server) = exec.start(command, exec.Start { output: :pipe, error: :inherit })
    else panic("the server didn't start")
  if Exec.stream(server, :output)?.next() is none { panic("the server didn't start") }

  scenario(port)

  // On Windows, :term is a kill.
  stopped = exec.stop(server, :term, 10s)
  if stopped is not :exited(0) and Process.system() is not :windows {
    panic("the server didn't stop cleanly")
  }
}

fn main() {
  with_server("largest", port => run_largest_stop(port))
  with_server("busiest", port => run_busiest_stop(port, has_lists: false))
  with_server("linked", port => run_busiest_stop(port, has_lists: true))
  with_server("tangled", port => run_tangled_stop(port))
  with_server("stripped", port => run_stripped_car(port))
}
