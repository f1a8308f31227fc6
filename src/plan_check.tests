// These tests break a sound plan in each way that the check has to notice.
import ./helpers { send_ok, stop_after }

// Aino has just started on the pads.
fn sample_stop() -> Stop {
  stop_after([
    "JACK 10s",
    "MECHANIC aino brakes",
    "MECHANIC eero",
    "JOB pads 100s 30s front-left raised skills=brakes",
    "JOB lamp 50s safety front either",
    "JOB bleed 50s 20s front-left either skills=brakes",
    "JOB align 40s 10s rear lowered",
    "JOB wash 10s 1s cabin either",
    "KEEP align",
    "CHECKIN",
    "RAISE",
    "RAISED",
    "START pads",
  ])
}

// The sample stop, with one more line typed.
fn sample_stop_after(line: Str) -> Stop {
  var stop = sample_stop()
  send_ok(edit stop, line)
  stop
}

fn slot(job: Str, mechanic: Str, start: Elapsed, end: Elapsed) -> Slot {
  Slot { job, mechanic, start, end }
}

fn sample_plan() -> Plan {
  Plan {
    made_at: 0,
    slots: [
      slot("pads", "aino", 0, 100),
      slot("lamp", "eero", 0, 50),
      slot("bleed", "aino", 100, 150),
      slot("align", "eero", 110, 150),
    ],
    spells: [
      Spell { stance: :raised, start: 0, end: 100 },
      Spell { stance: :lowered, start: 110, end: 300 },
    ],
    ready_at: 300,
  }
}

fn is_sound_after(change: fn(edit Plan)) -> Bool {
  var plan = sample_plan()
  change(edit plan)
  plan.is_sound(sample_stop())
}

test "a sound plan passes, and may leave out a job that's up to it" {
  expect sample_plan().is_sound(sample_stop())
  expect sample_plan().drops(sample_stop()) == ["wash"]
  expect is_sound_after(plan => { _ = plan.slots.remove(2) })
}

test "a plan can't leave out a job that's under way, a safety job or a kept job" {
  index = each(0, 1, 3)
  expect not is_sound_after(plan => { _ = plan.slots.remove(index) })
}

test "a slot has to suit its job, the car and the other slots" {
  for (index, wrong) in [
    (1, slot("lamp", "aino", 0, 50)),      // Aino is on the pads.
    (1, slot("lamp", "olli", 0, 50)),      // There's no such mechanic.
    (1, slot("lamp", "eero", 0, 49)),      // It's too short.
    (1, slot("lamp", "eero", 251, 301)),   // The car has left.
    (2, slot("lamp", "aino", 100, 150)),   // It's there twice.
    (2, slot("bleed", "eero", 150, 200)),  // Eero lacks the skill.
    (3, slot("align", "eero", 50, 90)),    // The car is raised.
    (3, slot("align", "eero", 105, 145)),  // The car is coming down.
    (0, slot("pads", "aino", 0, 99)),      // It ends before it's due.
    (1, slot("horn", "eero", 0, 50)),      // There's no such job.
  ] {
    expect not is_sound_after(plan => { plan.slots[index] = wrong })
  }
}

test "a plan can't bring back a job that the chief has dropped" {
  var stop = sample_stop()
  _ = stop.drop_job("bleed")
  expect not sample_plan().is_sound(stop)
}

test "two mechanics can't share a position" {
  stop = sample_stop_after("AMEND lamp 50s safety front,front-left either")
  expect not sample_plan().is_sound(stop)
}

test "the car has to have time to move, and end on its wheels" {
  expect not is_sound_after(plan => { plan.spells[1].start = 109 })
  expect not is_sound_after(plan => { plan.spells.clear() })
  expect not is_sound_after(plan => {
    plan.spells[1].end = 200
    plan.spells.push(Spell { stance: :raised, start: 210, end: 300 })
  })
}

test "a job can't start before the end of one that it follows, even through one that's left out" {
  var stop = sample_stop_after("AMEND lamp 50s safety front either after=wash")
  expect sample_plan().is_sound(stop)
  send_ok(edit stop, "AMEND wash 10s 1s cabin either after=pads")
  expect not sample_plan().is_sound(stop)

  var plan = sample_plan()
  (start, is_sound) = each((149, false), (150, true))
  plan.slots[1] = slot("lamp", "eero", start, start + 50)
  plan.slots[3] = slot("align", "eero", 250, 290)
  expect plan.is_sound(sample_stop_after("AMEND lamp 50s safety front either after=bleed"))
    == is_sound
}

test "a plan can't leave out a job that one of its jobs needs" {
  (list, is_sound) = each(("after", true), ("needs", false))
  stop = sample_stop_after("AMEND bleed 50s 20s front-left either skills=brakes {list}=wash")
  expect sample_plan().is_sound(stop) == is_sound
}
