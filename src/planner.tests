import ./helpers { cost, crew_after, linked_stop, random_stop, send_all, send_ok, stop_after }
import ./jobs { Details }
import ./plan { Slot }

fn first_plan(stop: Stop) -> Plan { make_offer(stop, 0).plan }

test "jobs that need the car the same way go together, so it's raised only once" {
  stop = stop_after([
    "MECHANIC aino",
    "JOB a 1m safety front raised",
    "JOB b 1m safety front lowered",
    "JOB c 1m safety front raised",
  ])
  expect first_plan(stop).ready_at == 220
}

test "the one mechanic with a rare skill is left free for it" {
  stop = stop_after([
    "MECHANIC aino brakes,gears",
    "MECHANIC eero brakes,body,wiring",
    "JOB pads 5m safety front either skills=brakes",
    "JOB gearbox 5m safety under either skills=gears",
  ])
  expect first_plan(stop).ready_at == 300
}

test "a job is dropped only if it's worth less than the penalty that it would bring" {
  (worth, drops) = each(("19s", 1), ("20s", 0), ("safety", 0))
  stop = stop_after([
    "LIMIT 5m",
    "MECHANIC aino",
    "JOB a 5m safety front either",
    "JOB b 2m {worth} rear either",
  ])
  expect first_plan(stop).drops(stop).size == drops
}

test "two jobs that share one penalty are kept, though neither would be alone" {
  stop = stop_after([
    "LIMIT 1m",
    "MECHANIC aino",
    "MECHANIC eero",
    "JOB a 2m 8s front either",
    "JOB b 2m 8s rear either",
  ])
  expect first_plan(stop).drops(stop).is_empty()
}

test "a job that the chief keeps stays in, whatever it costs" {
  stop = stop_after(["LIMIT 1m", "MECHANIC aino", "JOB wash 9m 1s front either", "KEEP wash"])
  expect cost(first_plan(stop), stop) == 80
}

// A plain model of the best plan. It tries every order, choice of mechanics and set of drops.
data Booking { job: Text, details: Details, mechanic: Text, end: Int }

fn least_cost(stop: Stop, booked: [Booking]) -> Int {
  var least = cost_of_leaving(stop, booked) else Int.max_value()
  for job, listed in stop.jobs {
    if booked.any(other => other.job == job) { continue }
    details = listed.details
    if not details.needs.all(needed => booked.any(other => other.job == needed)) { continue }
    if booked.any(other => comes_after(stop, other.job, job)) { continue }
    followed =
      booked.filter_map(other => if comes_after(stop, job, other.job) { other.end } else { none })
    for mechanic, member in stop.crew {
      if not details.skills.all(skill => member.skills.has(skill)) { continue }
      var start = if details.stance is :raised { stop.terms.jack } else { 0 }
      for end in followed { start = max(start, end) }
      for other in booked {
        if details.stance is some(mine)
            and other.details.stance is some(theirs)
            and mine != theirs {
          start = max(start, other.end + stop.terms.jack)
        } else if other.mechanic == mechanic
            or other.details.positions.any(each => details.positions.has(each)) {
          start = max(start, other.end)
        }
      }

      booking = Booking { job, details, mechanic, end: start + details.duration }
      least = min(least, least_cost(stop, booked + [booking]))
    }
  }

  least
}

fn comes_after(stop: Stop, job: Str, earlier: Str) -> Bool {
  details = stop.jobs[job].details
  details.needs.any(named => named == earlier or comes_after(stop, named, earlier))
    or details.after.any(named => named == earlier or comes_after(stop, named, earlier))
}

fn cost_of_leaving(stop: Stop, booked: [Booking]) -> Int? {
  var total = 0
  for job, listed in stop.jobs {
    if booked.any(other => other.job == job) { continue }
    :worth(seconds) = listed.details.importance else return none
    total += seconds
  }

  ends =
    booked.map(each => each.end + if each.details.stance is :raised { stop.terms.jack } else { 0 })
  var late = (ends.max() else 0) - stop.terms.limit
  while late > 0 {
    total += stop.terms.penalty_per_minute
    late -= 60
  }

  total
}

test "on 60 small stops, the plan costs as little as the best that there is" {
  set_time_limit(120s)
  for seed in 0..60 {
    stop = random_stop(u64(seed), mechanics: 2 + seed % 2, job_count: 6)
    expect cost(first_plan(stop), stop) == least_cost(stop, [])
  }
}

test "on 60 small stops whose jobs follow and need others, the plan costs as little as the best" {
  set_time_limit(120s)
  for seed in 0..60 {
    stop = linked_stop(u64(seed), mechanics: 2 + seed % 2, job_count: 6, percent: 30)
    expect cost(first_plan(stop), stop) == least_cost(stop, [])
  }
}

test "there's a plan for the largest stop" {
  stop = random_stop(1, mechanics: 20, job_count: 100)
  expect first_plan(stop).is_sound(stop)
}

test "a plan stands when another is only as good" {
  stop = stop_after([
    "MECHANIC aino",
    "MECHANIC eero",
    "JOB a 1m 5s front either",
    "JOB b 1m 5s rear either",
  ])
  (first, second) = each(("aino", "eero"), ("eero", "aino"))
  earlier = [
    Slot { job: "a", mechanic: first, start: 0, end: 60 },
    Slot { job: "b", mechanic: second, start: 0, end: 60 },
  ]
  offer = Offer { plan: Plan { ..first_plan(stop), slots: earlier }, without_drops: none }
  expect make_offer(stop, 0, offer).plan.slots == earlier
}

test "revising a plan never makes it cost more, and a drop never costs more than keeping everything" {
  for seed in 0..20 {
    stop = random_stop(u64(seed), mechanics: 4, job_count: 14)
    offer = make_offer(stop, 0)
    expect cost(make_offer(stop, 0, offer).plan, stop) <= cost(offer.plan, stop)
    whole = offer.without_drops else offer.plan
    expect whole.drops(stop).is_empty() and cost(offer.plan, stop) <= cost(whole, stop)
  }
}

test "when the first search misses that it's best to drop nothing, the plan still drops nothing" {
  stop = random_stop(130, mechanics: 4, job_count: 20)

  // Few stops are like this. If a better search no longer misses on this one, find another seed.
  problem = Problem(stop, 0)
  missed = problem.to_plan(search.best_order(problem, []).steps)
  expect not missed.drops(stop).is_empty()

  offer = make_offer(stop, 0)
  expect offer.plan.drops(stop).is_empty() and offer.without_drops is none
  expect cost(offer.plan, stop) < cost(missed, stop)
}

fn times_of(plan: Plan, job: Str) -> Text {
  slot = plan.slots.first_where(each => each.job == job) else return "left out"
  "{timing.clock_text(slot.start)}-{timing.clock_text(slot.end)}"
}

test "a job waits for those that it follows, and an overrun moves it" {
  var stop = crew_after([
    "JOB pads 6m 20s front raised",
    "JOB bleed 4m safety cabin either after=pads",
    "JOB torque 2m safety rear lowered after=pads",
  ])
  plan = first_plan(stop)
  expect ["pads", "bleed", "torque"].map(job => times_of(plan, job))
    == ["00:20-06:20", "06:20-10:20", "06:40-08:40"]
  expect plan.ready_at == 620

  send_all(edit stop, ["CHECKIN", "RAISE", "RAISED", "START pads", "ETA pads 8m"])

  expect times_of(first_plan(stop), "bleed") == "08:00-12:00"
  expect times_of(make_offer(stop, 490).plan, "bleed") == "09:00-13:00"
}

test "a job follows through one that's dropped, and a revised plan goes by the latest lists" {
  var stop = crew_after([
    "JOB damper 5m safety front either",
    "JOB pads 3m 20s rear either after=damper",
    "JOB torque 2m safety cabin either after=pads",
    "DROP pads",
  ])
  var offer = make_offer(stop, 0)
  for (line, times) in [
    ("CHECKIN", "05:00-07:00"),
    ("AMEND torque 2m safety cabin either after=", "00:00-02:00"),
    ("AMEND torque 2m safety cabin either after=damper", "05:00-07:00"),
    ("AMEND torque 2m safety cabin either after=", "00:00-02:00"),
    ("AMEND damper 5m safety front either after=torque", "00:00-02:00"),
  ] {
    send_ok(edit stop, line)
    offer = make_offer(stop, 0, offer)
    expect times_of(offer.plan, "torque") == times
  }
}

test "the ten-job service keeps every order, drops nothing and is ready at 25:40" {
  stop = stop_after([
    "LIMIT 30m",
    "MECHANIC aino suspension,brakes",
    "MECHANIC eero brakes,engine",
    "MECHANIC ilo gearbox,suspension",
    "MECHANIC otto gearbox",
    "JOB gearbox 14m safety under,front raised skills=gearbox parts=guard,shafts",
    "JOB gear-oil 3m safety under raised needs=gearbox",
    "JOB damper 7m safety front-left raised skills=suspension parts=wheel,damper",
    "JOB pads-f 6m safety front-right raised skills=brakes parts=wheel",
    "JOB pads-r 6m 20s rear-left,rear-right raised skills=brakes parts=wheel,wheel-2",
    "JOB bleed 4m safety cabin either skills=brakes after=pads-f,pads-r",
    "JOB torque 2m safety front-left,front-right,rear-left,rear-right lowered after=damper,pads-f,pads-r",
    "JOB align 6m 25s front-left,front-right lowered skills=suspension after=torque",
    "JOB screen 2m 5s front either",
    "JOB filter 3m 8s front either skills=engine",
  ])
  plan = first_plan(stop)
  expect plan.drops(stop).is_empty() and plan.ready_at == 25 * 60 + 40

  slots = Map.of(plan.slots, slot => (slot.job, slot))
  for name, job in stop.jobs {
    for earlier in job.details.needs + job.details.after {
      expect slots[earlier].end <= slots[name].start
    }
  }
}

test "a job that's worth little stays if one that needs it pays for both" {
  var stop = crew_after(["JOB guard 8m 1s under either"])
  none_dropped = List<Text>()
  for (line, drops, ready_at) in [
    ("JOB shaft 9m 1m under either needs=guard", none_dropped, 17 * 60),
    ("AMEND shaft 9m 15s under either needs=guard", ["shaft"], 8 * 60),
    ("KEEP shaft", none_dropped, 17 * 60),
    ("AMEND shaft 9m 15s under either needs= after=guard", ["guard"], 9 * 60),
  ] {
    send_ok(edit stop, line)
    plan = first_plan(stop)
    expect plan.drops(stop) == drops and plan.ready_at == ready_at
  }
}

test "whatever a safety job needs is in every plan, however late that makes the car" {
  var stop = crew_after([
    "JOB guard 8m 1s under either",
    "JOB shaft 9m 1s under either needs=guard",
    "JOB oil 1m safety front either needs=shaft",
  ])
  expect first_plan(stop).drops(stop).is_empty() and first_plan(stop).ready_at == 18 * 60
  send_all(edit stop, ["CHECKIN", "START guard", "ETA guard 30m"])

  offer = make_offer(stop, 0)
  expect offer.plan.ready_at == 40 * 60 and offer.advice is none
}

// Two dozen jobs, and a radio repair that has the cabin to itself and ends long before the leak.
fn radio_stop(seed: Int, mechanics: Size, lines: [Str]) -> Stop {
  var stop = linked_stop(u64(seed), mechanics, job_count: 22, percent: seed % 2 * 5)
  start: List<Str> = [
    "LIMIT 15m",
    "MECHANIC ville radios",
    "MECHANIC otto leaks",
    "JOB radio 5m 1s cabin either skills=radios",
    "JOB leak 14m safety under either skills=leaks",
    "CHECKIN",
    "START radio",
    "START leak",
  ]
  send_all(edit stop, start + lines)
  stop
}

test "a job is never advised to be dropped if its mechanic could do nothing else" {
  set_time_limit(120s)
  stop = radio_stop(each(0..16), mechanics: 3, [])
  expect make_offer(stop, 0).advice is none
}

test "a job is never advised to be dropped if others are always free to do what its mechanic could" {
  set_time_limit(120s)
  var stop = radio_stop(each(0..16), mechanics: 1, ["MECHANIC ville radios,s0,s1,s2"])

  // The waiting jobs have only six positions between them.
  for i in 1..6 { send_ok(edit stop, "MECHANIC m{i} s0,s1,s2,x,y") }

  expect make_offer(stop, 0).advice is none
}

test "a job is never advised to be dropped if a spare mechanic could stand in for its own" {
  set_time_limit(120s)

  // The other mechanics' skills still decide who does what.
  stop = radio_stop(each(44..60), mechanics: 4, [
    "MECHANIC ilo radios",
    "JOB horn 7m 2m rear either skills=radios",
    "JOB lamp 7m 2m rear either skills=radios",
  ])
  expect make_offer(stop, 0).advice is none
}

test "a job is advised to be dropped for a kept job that needs it only if that one waits for it" {
  (lists, is_advised) = each(("needs=radio", true), ("needs=radio after=leak", false))
  stop = crew_after([
    "JOB radio 5m 1s cabin either",
    "JOB leak 14m safety under either",
    "JOB aerial 20m 1s rear either {lists}",
    "KEEP aerial",
    "CHECKIN",
    "START radio",
    "START leak",
    "MECHANIC ilo",
    "JOB lamp 2m 5s front either",
  ])
  expect (make_offer(stop, 0).advice is not none) == is_advised
}

test "once a lucky search has improved the plan, the jobs are weighed again from that" {
  set_time_limit(120s)
  stop = radio_stop(each(40..50), mechanics: 3, ["JOB wash 3m 2s front either", "START wash"])
  offer = make_offer(stop, 0)
  trial = Offer { ..offer, advice: none }.try_dropping("wash", stop)
  expect offer.advice?.saving == trial.map(each => cost(offer.plan, stop) - each.cost)
}
