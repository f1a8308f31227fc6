// Lets a test type commands with no server.
import random
import ./commands
import ./jobs { Amendment, Details, Mechanic, Position, Stance }
import ./plan { Plan }
import ./protocol
import ./stop { Stop }
import ./timing { Terms }

pub const arrival = Moment.from_seconds(1_800_000_000)

// Returns "OK" and the reply, or the refusal. It also checks that a refusal changes nothing.
pub fn send(edit stop: Stop, line: Str, at: Duration = 0s) -> Text {
  before = copy stop
  reply = run_line(edit stop, line, arrival + at) catch refusal {
    expect stop == before
    return refusal.reply()
  }

  "OK {reply}"
}

fn run_line(edit stop: Stop, line: Str, now: Moment) -> Text {
  :change(command) = protocol.parse(line) else panic("that line changes nothing")
  commands.run(edit stop, none, command, now)
}

// Types a line, and expects it to be accepted.
pub fn send_ok(edit stop: Stop, line: Str) { expect send(edit stop, line).starts_with("OK") }

pub fn send_all(edit stop: Stop, lines: [Str]) {
  for line in lines { send_ok(edit stop, line) }
}

pub fn stop_after(lines: [Str]) -> Stop {
  var stop = Stop.new()
  send_all(edit stop, lines)
  stop
}

// The same, for a stop of 15 minutes with two mechanics.
pub fn crew_after(lines: [Str]) -> Stop {
  setup: List<Str> = ["LIMIT 15m", "MECHANIC aino", "MECHANIC eero"]
  stop_after(setup + lines)
}

// Types each line, and expects exactly its reply.
pub fn expect_replies(edit stop: Stop, exchanges: [(Str, Str)], at: Duration = 0s) {
  for (line, reply) in exchanges { expect send(edit stop, line, at) == reply }
}

// The same, given only how each reply starts.
pub fn expect_reply_starts(edit stop: Stop, exchanges: [(Str, Str)]) {
  for (line, start) in exchanges { expect send(edit stop, line).starts_with(start) }
}

// The time that the car loses. It's added up here, and not by `Plan.cost`, so that a slip in that
// can't hide from the tests.
pub fn time_lost(stop: Stop, undone: [Text], leaving_at: Int) -> Int {
  stop.terms.penalty(leaving_at) + undone.sum(name => match stop.jobs[name].details.importance {
    :worth(seconds) => seconds
    :safety => panic("a safety job was dropped")
  })
}

pub fn cost(plan: Plan, stop: Stop) -> Int { time_lost(stop, plan.drops(stop), plan.ready_at) }

// A stop with more work than time, and few enough skills and positions that its jobs compete.
pub fn random_stop(seed: u64, mechanics: Size, job_count: Size) -> Stop {
  var rng = random.new(seed), stop = Stop.new()
  stop.set_terms(Terms { limit: 30 + rng.below(job_count * 120) })
  stop.set_mechanic("m0", Mechanic { skills: ["s0", "s1", "s2"] })
  for i in 1..mechanics {
    stop.set_mechanic("m{i}", Mechanic { skills: ["s{rng.below(3)}", "s{rng.below(3)}"] })
  }

  for i in 0..job_count {
    stop.add_job("j{i}", Details {
      duration: rng.between(20, 400),
      importance: if rng.chance(0.25) { :safety } else { :worth(rng.between(1, 60)) },
      positions: rng.sample(Position.all[..6], rng.between(1, 2)),
      stance: if rng.chance(0.3) { none } else { rng.choice(Stance.all) },
      skills: ["s{rng.below(3)}"],
    })
  }

  stop
}

// The same, where a job names about `percent` in 100 of those that come before it in some order.
pub fn linked_stop(seed: u64, mechanics: Size, job_count: Size, percent: Int) -> Stop {
  var rng = random.new(seed), stop = random_stop(seed, mechanics, job_count)
  var names = stop.jobs.keys()
  rng.shuffle(edit names)
  for at, name in names {
    var needs = List<Text>(), after = List<Text>()
    for earlier in names[..at] {
      if rng.below(100) >= percent { continue }
      if rng.chance(0.6) { needs.push(earlier) } else { after.push(earlier) }
    }

    details = Details { ..stop.jobs[name].details, needs, after }
    stop.amend_job(name, Amendment { details, given: [:needs, :after] })
  }

  stop
}
