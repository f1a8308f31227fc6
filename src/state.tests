// These tests play whole stops, with a plan made after each command.
import random
import ./bare_start
import ./bystander { Bystander }
import ./display
import ./helpers { arrival, cost, crew_after, linked_stop, send_all, stop_after, time_lost }
import ./plan { Plan }
import ./timing { span_text }

// Returns "OK" and the reply, or the refusal.
fn State.send(edit self, line: Str, at: Int = 0) -> Text {
  :change(command) = protocol.parse(line) catch e { return e.reply() } else panic("it's a query")
  "OK {@apply(command, arrival + at * 1s) catch e { return e.reply() }}"
}

fn State.send_ok(edit self, line: Str, at: Int = 0) { expect @send(line, at).starts_with("OK") }

fn State.send_all(edit self, lines: [Str]) {
  for line in lines { @send_ok(line) }
}

fn State.plan(self) -> Plan { @offer?.plan else panic("there's no plan") }

fn State.cost(self, plan: Plan) -> Int { cost(plan, @stop) }

fn State.whole_plan(self) -> Plan { @offer?.without_drops else @plan() }

// The plan as a console is sent it.
fn State.shown(self) -> List<Text> { display.news(@stop, @offer) }

fn State.lines_starting(self, prefix: Str) -> List<Text> {
  @shown().filter(line => line.starts_with(prefix))
}

test "START starts what the plan has next, with the plan's mechanics" {
  var state = State {
    stop: stop_after([
      "MECHANIC aino brakes,gears",
      "MECHANIC eero brakes,body,wiring",
      "JOB pads 5m safety front either skills=brakes",
      "JOB gearbox 5m safety under either skills=gears",
      "JOB wash 1m 5s cabin either",
    ]),
  }

  expect state.send("START") == "ERR phase: the car hasn't checked in"
  state.send_ok("CHECKIN")
  expect state.send("START pads") == "OK eero starts pads"
  expect state.send("START") == "OK aino starts gearbox"
  expect state.send("START") == "ERR plan: the plan has no job to start now"
}

test "a job that the plan leaves out is started by the free mechanic with the fewest skills" {
  var state = State {
    stop: stop_after([
      "LIMIT 1m",
      "MECHANIC aino brakes,gears",
      "MECHANIC eero brakes",
      "MECHANIC ilo gears",
      "JOB wash 9m 1s front either",
      "JOB horn 9m 1s rear either",
    ]),
  }

  state.send_ok("CHECKIN")
  expect state.plan().drops(state.stop) == ["wash", "horn"]
  expect state.send("START wash") == "OK eero starts wash"
  expect state.send("START horn") == "OK ilo starts horn"
}

test "a bare START drops only what it's then too late for, and what needs that" {
  var state = State {
    stop: crew_after([
      "JOB bed-in 1m 3s cabin either",
      "JOB disc 20m 1s left either",
      "JOB pads 14m 5s front either after=disc",
      "JOB wash 20m 1s right either after=pads",
      "JOB torque 4m safety rear either after=pads",
      "JOB sump 4m safety under raised",
      "AMEND bed-in 1m 3s cabin either needs=pads",
    ]),
  }

  state.send_ok("CHECKIN")
  expect state.lines_starting("next:")
    == ["next: START (torque), which drops bed-in, disc, pads. Then RAISE"]
  expect state.send("START").ends_with(" starts torque. Dropped: bed-in, disc, pads")
  expect state.stop.jobs_where(job => job.progress is :dropped) == ["bed-in", "disc", "pads"]
  expect state.plan().drops(state.stop) == ["wash"]
}

test "a plan finishes a move that has begun, in the time that it had, unless the chief reverses it" {
  var state = State {
    stop: stop_after([
      "LIMIT 9m",
      "JACK 1m",
      "MECHANIC aino",
      "JOB damper 7m safety front-left raised",
    ]),
  }

  state.send_all(["CHECKIN", "RAISE", "RAISED", "START", "DONE damper", "LOWER", "REDO damper"])

  expect state.shown()[0] == "00:00 gone, 09:00 left, car being lowered"
  expect state.shown().last_items(2) == ["ready at 10:00, 1m late, penalty 10s", "next: LOWERED"]

  state.send_ok("JACK 5s")
  expect state.shown()[1] == "00:00-01:00  LOWER"
  expect state.shown().has("ready at 08:10, 50s to spare")

  state.send_ok("RAISE")
  expect state.shown().last_items(2) == ["ready at 07:10, 1m50s to spare", "next: RAISED"]
}

test "a plan may lower the car while an either job has a part off, but the car can't leave" {
  var state = State {
    stop: stop_after(["MECHANIC aino", "JOB tyre 1m safety front either parts=wheel"]),
  }

  state.send_all(["CHECKIN", "RAISE", "RAISED", "START"])
  expect state.shown().has("off the car for tyre: wheel") and state.shown().last() == "next: LOWER"
  state.send_all(["LOWER", "LOWERED"])
  expect state.send("CHECKOUT") == "ERR unfitted: tyre still has wheel off the car"
}

// Plays a crew that does as the plans say, and takes up to `max_overrun` longer over each job.
// Returns the penalty, plus the worth of the jobs that weren't done.
fn follow_plans(edit state: State, max_overrun: Int) -> Int {
  var rng = random.new(7), ends = Map<Text, Int>()
  for at in 0..20_000 {
    for job, end in ends {
      if end == at { state.send_ok("DONE {job}", at) }
    }

    if state.stop.car is :moving(to, due) and due == at { state.send_ok(to.name, at) }

    plan = state.plan()
    if plan.made_at != at { continue }
    if plan.ready_at == at {
      state.send_ok("CHECKOUT", at)
      return time_lost(state.stop, state.stop.jobs_where(job => job.progress is not :done), at)
    }

    starting = bare_start.due_now(plan, state.stop)
    for slot in starting { ends[slot.job] = slot.end + rng.between(0, max_overrun) }
    if not starting.is_empty() { state.send_ok("START", at) }
    spells = state.plan().spells
    if spells.size > 1 and spells[0].end == at {
      state.send_ok(if spells[1].stance is :raised { "RAISE" } else { "LOWER" }, at)
    }
  }

  panic("the plans never got the car out")
}

test "a crew that follows the plans always gets the car out, however its jobs overrun" {
  percent = each(0, 25)
  for seed in 0..20 {
    var state = State { stop: linked_stop(u64(seed), mechanics: 3, job_count: 8, percent) }
    state.send_ok("CHECKIN")
    _ = follow_plans(edit state, max_overrun: 200)
  }
}

test "with no overruns, a stop costs no more than its first plan said" {
  percent = each(0, 25)
  for seed in 0..20 {
    var state = State {
      stop: linked_stop(u64(seed), mechanics: 1 + seed % 3, job_count: 7, percent),
    }

    state.send_ok("CHECKIN")
    promised = state.cost(state.plan())
    expect follow_plans(edit state, max_overrun: 0) <= promised
  }
}

fn pick(edit rng: random.Rng, choices: Str) -> Text {
  rng.choice(choices.split('|').list()) else panic("there's always a choice")
}

fn random_line(edit rng: random.Rng, has_lists: Bool) -> Text {
  job = pick(edit rng, "a|b|c")
  time = pick(edit rng, "1s|45s|4m|1440m")
  match rng.below(12) {
    0 => {
      var line = "{pick(edit rng, "job|job|amend")} {job} {time}"
      for choices in [
        "safety|1s|1m", "front|rear", "raised|lowered|either", "|skills=gears", "|parts=wheel",
      ] {
        line.add(" {pick(edit rng, choices)}")
      }

      if has_lists {
        line.add(pick(edit rng, "|| needs=a| needs=b| needs=c"))
        line.add(pick(edit rng, "|| after=a| after=b| after=c| after=a,b"))
      }

      if line.starts_with("amend") {
        line.add(pick(edit rng, "|| skills=| parts=| needs=| after="))
      }

      line
    }
    1 => "{pick(edit rng, "mechanic|mechanic|dismiss")} {pick(edit rng, "aino|eero|aino gears")}"
    2 => "{pick(edit rng, "limit|penalty|jack|eta {job}")} {time}"
    3 => "{pick(edit rng, "fit|fit|fit|remove")} {job} wheel"
    4 | 5 => "{pick(edit rng, "start|done|done|drop|keep|maybe")} {job}"
    6 | 7 => pick(edit rng, "raise|raised|lower|lowered|lowered")
    8 => "hand {job} {pick(edit rng, "aino|eero")}"
    9 => "redo {job}"
    else => pick(edit rng, "checkin|start|start|checkout|next")
  }
}

test "whatever is typed, and however the clock jumps, a bystander sees no rule broken" (seed: u64) {
  has_lists = each(false, true)
  var rng = random.new(seed), state = State.new(), bystander = Bystander.new(), at = 0
  for _ in 0..330 {
    line = random_line(edit rng, has_lists)
    at += rng.between(-20, 60)
    bystander.see(line, state.send(line, at), at)

    if state.is_stale(arrival + at * 1s) { state.revise(arrival + at * 1s) }
    expect not state.is_stale(arrival + at * 1s)
    news = state.shown()
    if bystander.checked_in is none { continue }
    bystander.read_plan(news)
    bystander.check_penalty(display.status(state.stop, arrival + at * 1s)[0], at)
  }
}

test "however a stop's jobs are linked, dropped and brought back, a bystander sees them in order" (
  seed: u64,
) {
  var rng = random.new(seed), state = State.new(), bystander = Bystander.new()
  var lines: List<Text> = ["mechanic aino", "mechanic eero", "limit 5m", "checkin"]
  names = "a|b|c|d|e"
  for turn in 0..70 {
    job = pick(edit rng, names)
    details = "{job} {pick(edit rng, "1m|4m")} {pick(edit rng, "safety|1s|1s|5s|1m")} {pick(edit rng, "front|rear")} either"
    lists = pick(edit rng, "|needs={pick(edit rng, names)} ")
      + pick(edit rng, "|after={pick(edit rng, names)}")
    lines.push(match rng.below(if turn < 20 { 1 } else { 5 }) {
      0 => "{pick(edit rng, "job|amend")} {details} {lists}"
      1 if rng.chance(0.2) => "amend {details} {pick(edit rng, "needs=|after=|needs= after=")}"
      1 => pick(edit rng, "start|start {job}|eta {job} 20m")
      2 => "redo {job}"
      else => "{pick(edit rng, "done|done|drop|keep|maybe")} {job}"
    })
  }

  for line in lines {
    reply = state.send(line)
    bystander.see(line, reply, 0)
    if not reply.starts_with("OK") { continue }
    expect Set.of(state.stop.jobs_where(job => job.progress is :dropped)) == bystander.dropped
    expect Set.of(state.stop.jobs_where(job => job.progress is :done)) == bystander.done
    if bystander.checked_in is not none { bystander.read_plan(state.shown()) }
  }
}

// The countdown revises a plan only when it's stale, so this is what a silent chief is left to see.
test "however time passes, the plan on show costs what PLAN would say now" (seed: u64) {
  has_lists = each(false, true)
  var rng = random.new(seed), state = State.new(), at = 0
  for _ in 0..330 {
    _ = state.send(random_line(edit rng, has_lists), at)
    at += rng.between(-20, 60)
    if state.stop.phase is not :in_service(_) { continue }

    var fresh = copy state
    fresh.revise(arrival + at * 1s)
    if state.is_stale(arrival + at * 1s) { state.revise(arrival + at * 1s) }
    expect state.cost(state.plan()) == fresh.cost(fresh.plan())
    expect state.cost(state.whole_plan()) == fresh.cost(fresh.whole_plan())
    expect state.offer?.advice?.saving == fresh.offer?.advice?.saving
  }
}

test "in whatever order the drops are refused, no plan on the way costs more than was quoted" {
  set_time_limit(120s)
  seed = each(0..24)
  var rng = random.new(u64(seed))
  var state = State {
    stop: linked_stop(u64(seed), mechanics: 3, job_count: 20, percent: seed % 2 * 8),
  }

  // Half of the stops have work under way.
  lines: List<Str> = ["LIMIT 12m", "CHECKIN", "START", "RAISE"]
  for line in lines[..if seed < 12 { 1 } else { 4 }] { _ = state.send(line) }

  // Keeping one job may push out another, and then that one is kept too.
  while rng.choice(state.plan().drops(state.stop)) is some(job) {
    quoted = state.cost(state.whole_plan())
    state.send_ok("KEEP {job}")
    expect state.cost(state.plan()) <= quoted and state.cost(state.whole_plan()) <= quoted
  }
}

// Finds the advice that a plan owes the chief, by really refitting and dropping each job in turn.
fn State.advice_by_trial(self) -> List<Text> {
  at = @plan().made_at
  var advice = List<Text>(), largest = 0
  for name, job in @stop.jobs {
    if job.progress is not :running(_, _) { continue }
    var trial = copy self
    for part in job.parts_off { trial.send_ok("FIT {name} {part}", at) }
    trial.offer = @offer  // The search would otherwise have had an extra turn at each FIT.
    reply = trial.send("DROP {name}", at)
    if reply.starts_with("ERR safety") { continue }

    lost = @stop.jobs.keys().filter(each => trial.stop.jobs[each] != @stop.jobs[each])
    saving = @cost(@plan()) - trial.cost(trial.plan()) - time_lost(@stop, lost, leaving_at: 0)
    if saving <= largest { continue }
    var line = "if you DROP {name} now{reply.trim_prefix("OK {name} is dropped")}"
    line.add(": {trial.lines_starting("ready at")[0]}, saves {span_text(saving)}")
    if not job.parts_off.is_empty() {
      line.add(", less the time to refit {job.parts_off.join(", ")}")
    }

    advice = [line]
    largest = saving
  }

  advice
}

test "whichever jobs run long, the chief is told of the DROP that saves most, and just what it gives" (
  seed: u64,
) {
  set_time_limit(120s)
  var rng = random.new(seed), at = 0
  var state = State {
    stop: linked_stop(seed, rng.between(1, 4), job_count: rng.between(1, 8), percent: each(0, 25)),
  }

  state.send_ok("CHECKIN")
  for _ in 0..20 {
    job = rng.choice(state.stop.jobs_where(each => each.is_running())) else "j0"
    line = pick(
      edit rng,
      "start|start j{rng.below(8)}|raise|raised|eta {job} {rng.between(1, 20)}m|remove {job} p{at}|keep j1",
    )
    at += rng.between(0, 60)
    if not state.send(line, at).starts_with("OK") { continue }
    expect state.lines_starting("if you DROP") == state.advice_by_trial()
  }
}

test "on large stops, a saving counts from the plan on show, and DROP gives at least that much" {
  set_time_limit(120s)

  // Each of these stops has advice. In the last two, it's still worth giving once its timetable has
  // improved the plan, which is rare. If a better search no longer misses on them, find others.
  seed = each(0, 1, 2, 8, 73)
  var state = State { stop: linked_stop(u64(seed), mechanics: 7, job_count: 40, percent: 0) }
  send_all(edit state.stop, ["LIMIT 12m", "CHECKIN"])

  // With this many under way, there's no time to weigh them twice.
  for position in ["front", "left", "right", "rear", "under", "cabin"] {
    send_all(edit state.stop, ["JOB {position} 4m 2s {position} either", "START {position}"])
  }

  state.revise(arrival)
  advice = state.offer?.advice else panic("the chief was given no advice")
  promised = advice.plan.cost(state.stop.supposing_dropped(advice.job))
  expect advice.saving == state.cost(state.plan()) - promised - 2
  state.send_ok("DROP {advice.job}")
  expect state.cost(state.plan()) <= promised
}

// Whether the store would save a change from the stop after some lines to the stop after others.
fn is_saved(before: Str, after: Str) -> Bool {
  var tx = saved_state.fake_tx("", arrival)
  saved_state.run_rules(state_after(before), state_after(after), edit tx)
  tx.broken_rule is none
}

fn state_after(lines: Str) -> State {
  State { stop: stop_after("MECHANIC aino; {lines}".split(';').list()) }
}

// No command makes a change that breaks these rules, so nothing else would notice a weaker one.
test "the store refuses a change that loses a safety job" {
  listed = "CHECKIN; JOB a 1m safety front either"
  expect is_saved("{listed}; START a", "{listed}; START a; DONE a")
  expect is_saved("{listed}; START a; DONE a; CHECKOUT", "LIMIT 30m")
  expect not is_saved(
    listed,
    each("CHECKIN", "CHECKIN; JOB a 1m 5s front either", "{listed}; START a; DONE a"),
  )
}

test "the store refuses a change that forgets a part" {
  listed = "CHECKIN; JOB a 1m 5s front either parts=lamp"
  expect is_saved("{listed}; START a", "{listed}; START a; FIT a lamp")
  expect not is_saved(
    "{listed}; START a",
    each("CHECKIN", listed, "{listed}; START a; FIT a lamp; DONE a"),
  )
}

test "the store refuses a change that restarts the clock, or alters a final penalty" {
  expect is_saved("CHECKIN", "CHECKIN; LIMIT 5m")
  expect not is_saved("CHECKIN", "LIMIT 30m")
  expect not is_saved("LIMIT 30m", "CHECKIN; CHECKOUT")
  expect not is_saved("CHECKIN; CHECKOUT", each("CHECKIN", "LIMIT 5m; CHECKIN; CHECKOUT"))

  var later = State.new(), tx = saved_state.fake_tx("", arrival)
  later.send_ok("CHECKIN", at: 60)
  saved_state.run_rules(state_after("CHECKIN"), later, edit tx)
  expect tx.broken_rule is not none
}

test "the store refuses a change in which the car jumps" {
  expect is_saved("CHECKIN; RAISE", each("CHECKIN; RAISE; RAISED", "CHECKIN; RAISE; LOWER"))
  expect not is_saved("CHECKIN", "CHECKIN; RAISE; RAISED")
  expect not is_saved("CHECKIN; RAISE", "CHECKIN")
}
