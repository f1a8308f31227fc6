// These tests type commands about jobs that follow others, at a Stop with no server around it.
import ./display
import ./helpers { arrival, crew_after, expect_replies, expect_reply_starts, send, send_ok }
import ./stop { Stop }

fn chain_of_three() -> Stop {
  crew_after([
    "JOB a 1m 5s front either",
    "JOB b 1m 5s rear either after=a",
    "JOB c 1m 5s cabin either needs=b",
  ])
}

test "STATUS shows needs= and after= last, and AMEND replaces those that it gives" {
  var stop = chain_of_three()
  for (lists, shown) in [
    ("after=B,a needs=a parts=lamp", " parts=lamp needs=a after=b,a"),
    ("after=a", " parts=lamp needs=a after=a"),
    ("parts= needs=", " after=a"),
    ("after=", ""),
  ] {
    expect send(edit stop, "AMEND c 1m 5s cabin either {lists}") == "OK c is amended"
    expect display.status(stop, arrival).has("job  c  waiting  1m 5s cabin either{shown}")
  }
}

test "HELP explains needs= and after=" {
  list = each("after=a,b: ", "needs=a,b: ")
  expect display.help().any(line => line.starts_with(list))
}

test "needs= and after= can't be empty, come twice, name an unlisted job or make a loop" {
  var stop = chain_of_three()
  expect_reply_starts(edit stop, [
    ("JOB d 1m 5s under either after=a,x", "ERR missing: there's no job called x"),
    ("JOB d 1m 5s under either needs=d", "ERR missing: there's no job called d"),
    ("AMEND a 1m 5s front either after=c", "ERR loop: a would follow itself"),
    ("AMEND a 1m 5s front either needs=a", "ERR loop: a would follow itself"),
    ("JOB d 1m 5s under either after=", "ERR bad"),
    ("JOB d 1m 5s under either after=a after=b", "ERR bad"),
    ("JOB d 1m 5s under either needs=a needs=b", "ERR bad"),
    ("AMEND a 1m 5s front either needs=c after=x", "ERR missing"),
    ("AMEND a 1m 5s front either after=x skills=gears", "ERR unskilled"),
    ("JOB a 1m 5s front either after=x", "ERR exists"),
  ])
}

test "DROP takes the jobs that need that one, and not those that only come after it" {
  var stop = chain_of_three()
  expect_replies(edit stop, [
    ("DROP a", "OK a is dropped"),
    ("DROP b", "OK b is dropped, and with it c"),
    ("DROP b", "OK b is dropped"),
  ])
}

test "DROP reaches through other jobs, takes kept ones, and names them as they were listed" {
  var stop = crew_after([
    "JOB oil 1m 1s front either",
    "JOB guard 8m 1s under either",
    "JOB shaft 9m 1s under either after=guard needs=guard",
    "JOB wash 1m 1s rear either after=shaft",
    "JOB wax 1m 1s rear either needs=wash",
    "AMEND oil 1m 1s front either needs=shaft",
    "KEEP oil",
  ])
  expect send(edit stop, "DROP guard") == "OK guard is dropped, and with it oil, shaft"
  expect stop.jobs_where(job => job.progress is :dropped) == ["oil", "guard", "shaft"]
}

test "nothing that a safety job needs can be dropped, so there's no point in refitting its parts" {
  var stop = crew_after([
    "JOB guard 8m 1s under either parts=bolt",
    "JOB shaft 9m 1s under either needs=guard",
    "JOB oil 1m safety front either needs=shaft",
    "CHECKIN",
  ])
  expect_replies(edit stop, [
    ("DROP guard", "ERR safety: guard is needed by oil, which is a safety job"),
    ("DROP shaft", "ERR safety: shaft is needed by oil, which is a safety job"),
    ("START guard", "OK aino starts guard"),
    ("JOB clip 1m safety rear either needs=guard", "OK clip is listed"),
    ("DROP guard", "ERR safety: guard is needed by oil, clip, which are safety jobs"),
  ])
}

test "a job comes back by itself, and only after those that it needs" {
  var stop = crew_after([
    "JOB guard 2m 5s under either",
    "JOB shaft 3m 20s under either needs=guard",
    "JOB wash 1m 1s rear either",
    "CHECKIN",
    "START guard",
    "KEEP shaft",
  ])
  refusal = "ERR order: shaft needs guard, which is dropped"
  expect_replies(edit stop, [
    ("DROP guard", "OK guard is dropped, and with it shaft"),
    ("MAYBE shaft", refusal),
    ("KEEP shaft", refusal),
    ("AMEND shaft 3m safety under either needs=guard", "{refusal}. The car isn't held for shaft"),
    ("AMEND wash 1m 1s rear either needs=guard", "ERR order: wash needs guard, which is dropped"),
    (
      "JOB oil 1m safety front either needs=shaft",
      "ERR order: oil needs guard, shaft, which are dropped. The car isn't held for oil",
    ),
    ("AMEND guard 2m safety under either needs=shaft", "ERR loop: guard would follow itself"),
    ("AMEND shaft 4m 20s under either needs=guard", "OK shaft is amended"),
    ("MAYBE guard", "OK guard is up to the plan"),
  ])
  expect stop.job("shaft").progress == :dropped
  expect send(edit stop, "MAYBE shaft") == "OK shaft is up to the plan"
}

test "a job can't start until each that it follows is done or dropped, whatever else is in its way" {
  var stop = crew_after([
    "JOB damper 5m safety front either",
    "JOB wash 5m 5s rear either",
    "JOB pads 3m 20s rear either after=damper",
    "JOB torque 2m safety front raised after=wash,pads",
    "CHECKIN",
    "START damper",
    "START wash",
  ])
  expect_replies(edit stop, [
    ("START torque", "ERR order: torque has to wait for damper, wash, pads"),
    ("DROP pads", "OK pads is dropped"),
    ("START pads", "ERR progress: pads is dropped"),
    ("DONE wash", "OK wash is done"),
    ("START torque", "ERR order: torque has to wait for damper"),
    ("DONE damper", "OK damper is done"),
    ("START torque", "ERR car: torque needs the car raised"),
  ])
}

test "once a job has started, nothing can come back or be put ahead of it, even indirectly" {
  var stop = crew_after([
    "JOB disc 1m 5s front either",
    "JOB pads 1m 5s front either after=disc",
    "JOB torque 4m safety rear either after=pads",
    "JOB wash 1m 5s cabin either",
    "DROP disc",
    "DROP pads",
    "CHECKIN",
    "START torque",
  ])
  send_ok(edit stop, each("ETA torque 1m", "DONE torque"))
  for (line, late, warning) in [
    ("MAYBE pads", "pads", ""),
    ("KEEP disc", "disc", ""),
    ("AMEND pads 1m safety front either", "pads", ". The car isn't held for pads"),
    ("AMEND pads 1m 5s front either after=wash", "wash", ""),
  ] {
    expect send(edit stop, line)
      == "ERR order: torque has started, so {late} can't come before it. List the work as a new job{warning}"
  }

  expect_replies(edit stop, [
    (
      "AMEND pads 1m safety front either needs=disc",
      "ERR order: pads needs disc, which is dropped. The car isn't held for pads",
    ),
    ("AMEND pads 2m 5s front either after=", "OK pads is amended"),
    ("MAYBE disc", "OK disc is up to the plan"),
  ])
}

test "a job can be sent back only after those that follow it and have started" {
  list = each("needs", "after")
  var stop = crew_after([
    "JOB pads 5m safety front either",
    "JOB bleed 4m safety cabin either {list}=pads",
    "JOB bed-in 1m 3s rear either {list}=bleed",
    "CHECKIN",
    "START pads",
    "DONE pads",
    "START bleed",
    "DONE bleed",
    "START bed-in",
  ])
  expect_replies(edit stop, [
    (
      "REDO pads",
      "ERR order: bleed, bed-in have started, so pads can't come before them. List the work as a new job, or first REDO them once they're done. The car isn't held for pads",
    ),
    (
      "REDO bleed",
      "ERR order: bed-in has started, so bleed can't come before it. List the work as a new job, or first REDO bed-in once it's done. The car isn't held for bleed",
    ),
    ("DROP bed-in", "OK bed-in is dropped"),
    (
      "REDO pads",
      "ERR order: bleed has started, so pads can't come before it. List the work as a new job, or first REDO bleed once it's done. The car isn't held for pads",
    ),
    ("REDO bleed", "OK bleed is waiting again"),
    ("REDO pads", "OK pads is waiting again"),
    ("START bleed", "ERR order: bleed has to wait for pads"),
    ("START bed-in", "ERR progress: bed-in is dropped"),
  ])
}

test "REDO looks through a dropped job for followers, and reports a lack of skills first" {
  var stop = crew_after([
    "MECHANIC ilo brakes",
    "JOB disc 1m 5s front either skills=brakes",
    "JOB pads 1m 5s front either after=disc",
    "JOB torque 4m safety rear either after=pads",
    "DROP pads",
    "CHECKIN",
    "START disc",
    "DONE disc",
    "START torque",
  ])
  expect send(edit stop, "REDO disc").starts_with("ERR order: torque has started")
  send_ok(edit stop, "DISMISS ilo")
  expect send(edit stop, "REDO disc").starts_with("ERR unskilled")
}
