// These tests type commands at a Stop, with no server around it.
import ./helpers {
  arrival, expect_replies, expect_reply_starts, send, send_all, send_ok, stop_after,
}
import ./jobs { ListName }

fn listed_stop() -> Stop {
  stop_after([
    "MECHANIC aino brakes,suspension",
    "MECHANIC eero",
    "JOB pads 4m safety front-left,front-right raised skills=brakes",
    "JOB wash 90s 5s front either",
  ])
}

test "STATUS shows each job as it was typed" {
  lines = display.status(listed_stop(), arrival)
  expect lines.has("job  pads  waiting  4m safety front-left,front-right raised skills=brakes")
  expect lines.has("job  wash  waiting  1m30s 5s front either")
}

test "STATUS tells a job that's under way from one that's done or dropped" {
  var stop = busy_stop()
  for (line, shown) in [
    ("DROP wash", "job  wash  dropped "),
    ("ETA pads 2m", "job  pads  aino, due 02:00 "),
    ("DONE pads", "job  pads  done "),
  ] {
    send_ok(edit stop, line)
    expect display.status(stop, arrival).any(each => each.starts_with(shown))
  }
}

test "a badly listed job is refused, with the reason" {
  var stop = listed_stop()
  expect_reply_starts(edit stop, [
    ("JOB", "ERR usage: JOB name details"),
    ("JOB lamp 1m 5s front", "ERR usage: a job's details are"),
    ("JOB lamp 1 5s front either", "ERR bad: \"1\" isn't a time"),
    ("JOB lamp 1m high front either", "ERR bad: \"high\" isn't safety"),
    ("JOB lamp 1m 5s roof either", "ERR bad: \"roof\" isn't one of front, front-left"),
    ("JOB lamp 1m 5s front up", "ERR bad: \"up\" isn't raised"),
    ("JOB lamp 1m 5s front either skills=a skills=b", "ERR bad: \"skills=b\""),
    ("JOB lamp 1m 5s front either skills=brakes,wiring", "ERR unskilled"),
    ("JOB pads 1m safety rear either", "ERR exists"),
    ("AMEND lamp 1m 5s front either", "ERR missing"),
  ])
}

test "a time is read back in minutes and seconds, and can be up to a day" {
  var stop = Stop.new()
  expect_replies(edit stop, [
    ("LIMIT 0m90s", "OK limit 1m30s, penalty 10s a minute, jack 20s"),
    ("PENALTY 60s", "OK limit 1m30s, penalty 1m a minute, jack 20s"),
    ("JACK 1440m", "OK limit 1m30s, penalty 1m a minute, jack 1440m"),
    ("JACK 1440m1s", "ERR bad: \"1440m1s\" isn't a time from 1s to 1440m, such as 4m30s"),
  ])
}

test "a skill or a position that's typed twice counts once" {
  stop = stop_after([
    "MECHANIC aino brakes,Brakes",
    "JOB lamp 90s 120s front,rear,front either parts=bulb skills=brakes,brakes",
  ])
  expect display.status(stop, arrival)[2..] == [
    "mechanic  aino  brakes",
    "job  lamp  waiting  1m30s 2m front,rear either skills=brakes parts=bulb",
  ]
}

test "a line is refused for its first bad list, and an empty one is bad only in JOB" {
  var stop = stop_after(["MECHANIC aino", "JOB lamp 1m 5s front either parts=bulb"])
  no_name = "ERR bad: \"\" isn't a name of up to 32 letters, digits and hyphens"
  no_list =
    "ERR bad: \"colour=red\" isn't skills=..., parts=..., needs=... or after=..., each given once"
  expect_replies(edit stop, [
    ("JOB horn 1m 5s front either parts= colour=red", no_name),
    ("JOB horn 1m 5s front either colour=red parts=", no_list),
    ("AMEND lamp 1m 5s front either parts= colour=red", no_list),
    ("AMEND lamp 1m 5s front either parts=,", no_name),
    (
      "AMEND lamp 1m 5s front either parts=a,a",
      "ERR twice: a is named twice. Give each part its own name, such as wheel-2",
    ),
  ])
}

test "a safety job can be corrected, but not dropped or made less important" {
  var stop = listed_stop()
  expect send(edit stop, "DROP pads").starts_with("ERR safety")
  expect send(edit stop, "AMEND pads 4m 10s front raised").starts_with("ERR safety")
  expect send(edit stop, "AMEND pads 5m safety rear raised") == "OK pads is amended"
  expect stop.job("pads").details.duration == 300
}

type Given = left_out | emptied | a | b | both

test "over any run of AMENDs, each list is as it was last typed" (
  amendments: List<[Given; ListName.all.size]>,
) {
  var stop = stop_after([
    "MECHANIC aino a,b",
    "JOB a 1m 5s front either",
    "JOB b 1m 5s front either",
    "JOB c 1m 5s front either skills=a parts=b needs=a after=b",
  ])
  var shown: List<Text> = [" skills=a", " parts=b", " needs=a", " after=b"]
  for amendment in amendments {
    var line = "AMEND c 2m 9s rear raised"
    for at, list in ListName.all {
      names = match amendment[at] {
        :left_out => continue
        :emptied => ""
        :a | :b => amendment[at].name
        :both => "b,a"
      }

      line.add(" {list}={names}")
      shown[at] = if names.is_empty() { "" } else { " {list}={names}" }
    }

    expect send(edit stop, line) == "OK c is amended"
    expect display.status(stop, arrival).last()
      == "job  c  waiting  2m 9s rear raised{shown.join("")}"
  }
}

test "AMEND replaces or empties just the lists that it gives, and can give each only once" {
  var stop = stop_after([
    "MECHANIC aino brakes",
    "JOB pads 5m safety front either",
    "JOB wash 2m 5s rear either",
    "JOB bleed 4m safety cabin either skills=brakes parts=cap needs=pads after=wash",
  ])
  bleed = "3m safety cabin either"
  for (lists, shown) in [
    ("parts=nipple", "skills=brakes parts=nipple needs=pads after=wash"),
    ("skills= after=", "parts=nipple needs=pads"),
  ] {
    expect send(edit stop, "AMEND bleed {bleed} {lists}") == "OK bleed is amended"
    expect display.status(stop, arrival).last() == "job  bleed  waiting  {bleed} {shown}"
  }

  list = each(ListName.all)
  expect_reply_starts(edit stop, [
    ("AMEND bleed {bleed} {list}= {list}=cap", "ERR bad"),
    ("AMEND bleed {bleed} {list}=cap {list}=", "ERR bad"),
    ("AMEND bleed {bleed} {list}= {list}=", "ERR bad"),
    ("JOB lamp 1m 5s front either {list}=", "ERR bad"),
    ("CHECKIN", "OK"),
    ("START bleed", "ERR order: bleed has to wait for pads"),
    ("AMEND bleed {bleed} needs=", "OK"),
    ("START bleed", "OK"),
  ])
}

test "AMEND is refused for a list that it would keep, until that list is emptied" {
  var stop = stop_after([
    "MECHANIC aino",
    "MECHANIC eero brakes",
    "JOB guard 3m 20s under either",
    "JOB hose 1m 5s under either skills=brakes needs=guard",
    "DROP guard",
    "DISMISS eero",
  ])
  for (lists, reply) in [
    ("", "ERR unskilled"),
    ("skills=", "ERR order"),
    ("skills= needs=", "OK"),
  ] {
    expect send(edit stop, "AMEND hose 1m safety under either {lists}").starts_with(reply)
  }
}

test "HELP says that AMEND keeps lists" {
  expect display.help().any(line => line.starts_with("AMEND keeps each list"))
}

test "a dropped job comes back by KEEP, by MAYBE or by becoming a safety job" {
  var stop = listed_stop()
  for (line, progress) in [
    ("KEEP wash", "kept"),
    ("MAYBE wash", "waiting"),
    ("AMEND wash 1m safety front either", "waiting"),
  ] {
    expect send(edit stop, "DROP wash") == "OK wash is dropped"
    send_ok(edit stop, line)
    expect display.status(stop, arrival).any(each => each.starts_with("job  wash  {progress} "))
  }
}

test "correcting a job doesn't undo the chief's choice to drop or keep it" {
  (choice, progress) = each(("DROP", jobs.Progress.dropped), ("KEEP", jobs.Progress.kept))
  var stop = listed_stop()
  send_ok(edit stop, "{choice} wash")
  expect send(edit stop, "AMEND wash 9m 5s front either") == "OK wash is amended"
  expect stop.job("wash").progress == progress
}

test "İ counts as i in a name" {
  var stop = Stop.new()
  expect_replies(edit stop, [
    ("MECHANIC İlker", "OK ilker is in the crew"),
    ("MECHANIC İLKER brakes", "OK ilker is in the crew"),
  ])
  expect display.status(stop, arrival)[2..] == ["mechanic  ilker  brakes"]
  expect_replies(edit stop, [
    ("DISMISS ilker", "OK ilker has left the crew"),
    ("MECHANIC Väinö", "OK väinö is in the crew"),
  ])
}

test "the crew can't lose the last mechanic who could do a job" {
  var stop = listed_stop()
  expect send(edit stop, "DISMISS aino") == "ERR unskilled: nobody in the crew could do pads"
  expect send(edit stop, "MECHANIC aino suspension").starts_with("ERR unskilled")
  send_ok(edit stop, "MECHANIC eero brakes")
  expect send(edit stop, "DISMISS aino") == "OK aino has left the crew"
  expect send(edit stop, "DISMISS aino").starts_with("ERR missing")
}

test "a dropped job can't come back once its mechanic has left" {
  var stop =
    stop_after(["MECHANIC aino", "JOB wash 1m 5s front either", "DROP wash", "DISMISS aino"])
  expect send(edit stop, "KEEP wash").starts_with("ERR unskilled")
}

test "there's room for 20 mechanics and 100 jobs" {
  var stop = Stop.new()
  for i in 0..20 { send_ok(edit stop, "MECHANIC m{i}") }
  for i in 0..100 { send_ok(edit stop, "JOB j{i} 1m 1s front either") }

  expect send(edit stop, "MECHANIC extra") == "ERR full: there's room for 20 mechanics"
  send_ok(edit stop, "MECHANIC m0 brakes")
  expect send(edit stop, "JOB extra 1m 1s front either") == "ERR full: there's room for 100 jobs"
}

test "checking in starts the clock, once" {
  var stop = stop_after(["LIMIT 15m", "PENALTY 20s"])
  expect display.clock(stop, stop.clock(arrival)) == "not checked in"
  expect send(edit stop, "CHECKOUT") == "ERR phase: the car hasn't checked in"
  expect send(edit stop, "CHECKIN") == "OK checked in, with 15:00 to go"
  expect send(edit stop, "CHECKIN", at: 1m) == "ERR phase: the car has already checked in"
  expect display.clock(stop, stop.clock(arrival + 90s)) == "01:30 gone, 13:30 left"
  expect display.clock(stop, stop.clock(arrival + 961s))
    == "16:01 gone, 1m1s late, penalty 40s so far"
  expect display.clock(stop, stop.clock(arrival - 1h)) == "00:00 gone, 15:00 left"
}

test "checking out stops the clock, and gives the penalty" {
  (at, summary) = each(
    (14m, "14:00, 1m to spare"),
    (15m, "15:00, 0s to spare"),
    (901s, "15:01, 1s late, penalty 10s"),
  )
  var stop = stop_after(["LIMIT 15m", "MECHANIC eero", "JOB wash 1m 5s front either", "CHECKIN"])
  expect send(edit stop, "CHECKOUT", at) == "OK checked out at {summary}. Not done: wash"
  expect display.clock(stop, stop.clock(arrival + 1h)) == "checked out at {summary}"
}

test "a safety job holds the car, and can't be lost by starting another stop" {
  var stop = listed_stop()
  expect send(edit stop, "NEXT") == "ERR phase: the car hasn't checked out"
  send_ok(edit stop, "CHECKIN")
  expect send(edit stop, "CHECKOUT") == "ERR safety: still to be done: pads"
  expect send(edit stop, "NEXT").starts_with("ERR phase")
}

test "a stop that's over can't be changed, and the next one keeps its crew and terms" {
  var stop =
    stop_after(["JACK 5s", "MECHANIC eero", "JOB wash 1m 5s front either", "CHECKIN", "CHECKOUT"])
  for line in ["LIMIT 1m", "JOB tyre 1m safety front raised", "KEEP wash", "CHECKIN", "CHECKOUT"] {
    expect send(edit stop, line).starts_with("ERR phase: the car has checked out")
  }

  send_ok(edit stop, "NEXT")
  expect stop == stop_after(["JACK 5s", "MECHANIC eero"])
}

test "a kept job doesn't hold the car, but the crew has to have someone for it until NEXT" {
  var stop = stop_after(["MECHANIC aino", "JOB align 5m 2m front lowered", "KEEP align", "CHECKIN"])
  expect_replies(edit stop, [
    ("CHECKOUT", "OK checked out at 00:00, 30m to spare. Not done: align"),
    (
      "JOB arm 1m safety rear either skills=weld",
      "ERR phase: the car has checked out. NEXT begins another stop",
    ),
    ("MECHANIC eero", "OK eero is in the crew"),
    ("DISMISS aino", "OK aino has left the crew"),
    ("DISMISS eero", "ERR unskilled: nobody in the crew could do align"),
    ("NEXT", "OK ready for the next stop's jobs"),
    ("DISMISS eero", "OK eero has left the crew"),
  ])
}

// Aino is changing the pads, with the car raised.
fn busy_stop() -> Stop {
  var stop = listed_stop()
  send_all(edit stop, ["CHECKIN", "RAISE", "RAISED"])
  expect send(edit stop, "START pads") == "OK aino starts pads"
  stop
}

test "no work starts before check-in, or with the car standing the wrong way" {
  var stop = listed_stop()
  for line in ["START wash", "RAISE"] {
    expect send(edit stop, line) == "ERR phase: the car hasn't checked in"
  }

  send_ok(edit stop, "CHECKIN")
  expect send(edit stop, "START pads") == "ERR car: pads needs the car raised"
  expect send(edit stop, "START wash") == "OK eero starts wash"
  send_ok(edit stop, "RAISE")
}

test "a job holds its mechanic, its positions and the car until it's done" {
  (details, refusal) = each(
    ("rear raised skills=suspension", "ERR busy: everyone who could do other is on another job"),
    ("cabin,front-right either", "ERR occupied: the position is taken by pads"),
  )
  var stop = busy_stop()
  send_ok(edit stop, "JOB other 1m 5s {details}")
  expect send(edit stop, "START other") == refusal
  expect send(edit stop, "LOWER") == "ERR working: still under way: pads"
  expect send(edit stop, "DISMISS aino") == "ERR busy: aino is on a job"
  expect send(edit stop, "DONE pads") == "OK pads is done"
  send_ok(edit stop, "START other")
}

test "a mechanic keeps the skills for the job that they're on" {
  var stop = busy_stop()
  send_ok(edit stop, "MECHANIC eero brakes")
  expect send(edit stop, "MECHANIC aino suspension")
    == "ERR unskilled: aino is on pads, and needs its skills"
  send_ok(edit stop, "MECHANIC aino brakes,wiring")
  send_ok(edit stop, "DONE pads")
  send_ok(edit stop, "MECHANIC aino suspension")
}

test "a job is handed only to a free mechanic with its skills, and only while it's under way" {
  var stop = stop_after([
    "LIMIT 15m",
    "MECHANIC aino brakes",
    "JOB pads 5m safety front either skills=brakes parts=disc",
    "CHECKIN",
    "START pads",
    "MECHANIC eero brakes",
    "JOB tape 2m 5s rear either",
    "START tape",
    "MECHANIC ilo",
    "JOB wash 2m 5s cabin either",
    "JOB bleed 2m 5s under either skills=brakes",
  ])
  expect_replies(
    edit stop,
    [
      ("HAND oil ilo", "ERR missing: there's no job called oil"),
      ("HAND pads otto", "ERR missing: there's no mechanic called otto"),
      ("HAND wash otto", "ERR missing: there's no mechanic called otto"),
      ("HAND wash ilo", "ERR progress: wash is not under way"),
      ("HAND bleed ilo", "ERR progress: bleed is not under way"),
      ("HAND pads ilo", "ERR unskilled: ilo lacks a skill that pads takes"),
      ("HAND pads eero", "ERR busy: eero is on a job"),
      ("HAND pads aino", "ERR busy: aino is on a job"),
      ("HAND pads", "ERR usage: HAND job mechanic"),
      ("HAND tape ilo", "OK ilo takes over tape from eero"),
      ("HAND pads ilo", "ERR unskilled: ilo lacks a skill that pads takes"),
      ("HAND pads eero", "OK eero takes over pads from aino"),
    ],
    at: 1m,
  )

  expect stop.job("pads").progress == :running("eero", 300)
}

test "a job that names no skills can be handed to anyone, whatever its first mechanic's were" {
  var stop = stop_after([
    "MECHANIC aino brakes",
    "JOB pads 5m safety front either parts=disc",
    "CHECKIN",
    "START pads",
    "MECHANIC ilo",
  ])
  expect send(edit stop, "HAND pads ilo") == "OK ilo takes over pads from aino"
}

test "a job starts once, and only one that's under way can finish" {
  var stop = busy_stop()
  for line in ["START pads", "KEEP pads", "AMEND pads 1m safety rear either"] {
    expect send(edit stop, line) == "ERR progress: pads is under way"
  }

  for line in ["DONE wash", "ETA wash 1m"] {
    expect send(edit stop, line) == "ERR progress: wash is not under way"
  }

  send_ok(edit stop, "DONE pads")
  for line in ["START pads", "MAYBE pads", "DROP pads"] {
    expect send(edit stop, line) == "ERR progress: pads is done"
  }
}

test "only a job that's done can be sent back, and only until checkout" {
  var stop = stop_after(["LIMIT 15m", "MECHANIC aino", "JOB wash 2m 5s front either"])
  not_done = "ERR progress: wash is not done"
  over = "ERR phase: the car has checked out. NEXT begins another stop"
  expect_replies(edit stop, [
    ("REDO wash", not_done),
    ("REDO lamp", "ERR missing: there's no job called lamp"),
    ("REDO", "ERR usage: REDO job"),
    ("REDO wash now", "ERR usage: REDO job"),
    ("CHECKIN", "OK checked in, with 15:00 to go"),
    ("START wash", "OK aino starts wash"),
    ("REDO wash", not_done),
    ("DROP wash", "OK wash is dropped"),
    ("REDO wash", not_done),
    ("MAYBE wash", "OK wash is up to the plan"),
    ("START wash", "OK aino starts wash"),
    ("DONE wash", "OK wash is done"),
    ("CHECKOUT", "OK checked out at 00:00, 15m to spare"),
    ("REDO wash", over),
    ("REDO lamp", over),
  ])
}

test "a job can't be sent back until the crew has someone who could do it" {
  var stop = busy_stop()
  send_all(edit stop, ["DONE pads", each("DISMISS aino", "MECHANIC aino suspension")])

  expect_replies(edit stop, [
    ("REDO pads", "ERR unskilled: nobody in the crew could do pads. The car isn't held for pads"),
    ("MECHANIC eero brakes", "OK eero is in the crew"),
    ("REDO pads", "OK pads is waiting again"),
    ("START pads", "OK eero starts pads"),
  ])
}

test "when a safety job can't be sent back or listed, the chief is told that the car isn't held" {
  var stop = stop_after([
    "MECHANIC aino",
    "JOB pads 5m safety front either",
    "JOB bleed 4m safety cabin either needs=pads",
    "CHECKIN",
    "START pads",
    "DONE pads",
    "START bleed",
    "DONE bleed",
  ])
  unskilled = "ERR unskilled: nobody in the crew could do arm"
  expect_replies(edit stop, [
    (
      "REDO pads",
      "ERR order: bleed has started, so pads can't come before it. List the work as a new job, or first REDO bleed once it's done. The car isn't held for pads",
    ),
    ("JOB arm 3m safety rear either skills=weld", "{unskilled}. The car isn't held for arm"),
    ("JOB arm 3m 20s rear either skills=weld", unskilled),
    ("JOB arm 3m safety rear either needs=hub", "ERR missing: there's no job called hub"),
    ("CHECKOUT", "OK checked out at 00:00, 30m to spare"),
  ])
}

test "the chief is warned that the car isn't held for a would-be safety job, but not a listed one" {
  var stop = stop_after([
    "MECHANIC aino",
    "JOB guard 3m 20s under either",
    "JOB hose 1m 5s under either needs=guard",
    "JOB belt 1m safety front either",
    "DROP guard",
  ])
  dropped = "needs guard, which is dropped"
  expect_replies(edit stop, [
    ("AMEND hose 1m safety under either", "ERR order: hose {dropped}. The car isn't held for hose"),
    (
      "JOB pipe 1m safety under either needs=guard",
      "ERR order: pipe {dropped}. The car isn't held for pipe",
    ),
    (
      "AMEND belt 1m safety front either skills=weld",
      "ERR unskilled: nobody in the crew could do belt",
    ),
    ("AMEND belt 1m safety front either needs=guard", "ERR order: belt {dropped}"),
    ("AMEND hose 1m safety under either needs=", "OK hose is amended"),
  ])
  expect stop.job("hose").progress == :waiting
}

test "HELP has REDO after DONE" {
  lines = display.help()
  expect lines.find_where(line => line.starts_with("DONE job ")) is some(at)
    and lines[at + 1].starts_with("REDO job ")
}

test "ETA counts from the time that it's typed" {
  var stop = busy_stop()
  expect send(edit stop, "ETA pads 2m", at: 5m) == "OK pads needs 2m more"
  expect stop.job("pads").progress == :running("aino", 420)
}

test "the car leaves once its safety jobs are done, the work has stopped and it's on its wheels" {
  var stop = busy_stop()
  expect_replies(
    edit stop,
    [
      ("START wash", "OK eero starts wash"),
      ("DROP pads", "ERR safety: pads is a safety job, and has to be done"),
      ("CHECKOUT", "ERR safety: still to be done: pads"),
      ("DONE pads", "OK pads is done"),
      ("CHECKOUT", "ERR working: still under way: wash"),
      ("DROP wash", "OK wash is dropped"),
      ("START wash", "ERR progress: wash is dropped"),
      ("CHECKOUT", "ERR car: checkout needs the car lowered"),
      ("LOWER", "OK go ahead, and type LOWERED when it's done"),
      ("CHECKOUT", "ERR car: checkout needs the car lowered"),
      ("LOWERED", "OK the car is lowered"),
      ("CHECKOUT", "OK checked out at 05:00, 25m to spare. Not done: wash"),
    ],
    at: 5m,
  )
}

test "while a part is off, its job can't end, and the car can't come down or leave" {
  var stop = stop_after([
    "MECHANIC aino",
    "JOB damper 6m 40s front-left raised parts=wheel,damper",
    "CHECKIN",
    "RAISE",
    "RAISED",
    "START damper",
  ])
  expect display.status(stop, arrival).has("off the car for damper: wheel, damper")
  expect_replies(edit stop, [
    ("CHECKOUT", "ERR unfitted: damper still has wheel, damper off the car"),
    ("REMOVE damper caliper", "OK damper has wheel, damper, caliper off the car"),
    ("FIT damper damper,whel", "ERR missing: damper has no part called whel off the car"),
    ("FIT damper damper,caliper", "OK damper has wheel off the car"),
    ("DONE damper", "ERR unfitted: damper still has wheel off the car"),
    ("DROP damper", "ERR unfitted: damper still has wheel off the car"),
    ("LOWER", "ERR working: still under way: damper"),
    ("CHECKOUT", "ERR unfitted: damper still has wheel off the car"),
    ("FIT damper wheel", "OK damper has nothing off the car"),
    ("DONE damper", "OK damper is done"),
    (
      "REMOVE damper wheel",
      "ERR progress: damper is not under way, so wheel wasn't recorded. List a safety job to refit it",
    ),
    ("LOWER", "OK go ahead, and type LOWERED when it's done"),
    ("CHECKOUT", "ERR car: checkout needs the car lowered"),
    ("LOWERED", "OK the car is lowered"),
    ("CHECKOUT", "OK checked out at 00:00, 30m to spare"),
  ])
}

test "fitting one job's wheel doesn't count for another's" {
  var stop = stop_after([
    "MECHANIC aino",
    "MECHANIC eero",
    "JOB front 1m safety front-left raised parts=wheel",
    "JOB rear 1m safety rear-left raised parts=wheel",
    "CHECKIN",
    "RAISE",
    "RAISED",
    "START front",
    "START rear",
    "FIT front wheel",
  ])
  expect send(edit stop, "CHECKOUT") == "ERR unfitted: rear still has wheel off the car"
}

test "two wheels can't be listed under one name, since one FIT would count for both" {
  var stop = busy_stop()
  line = each(
    "JOB drums 5m safety rear-left,rear-right raised parts=wheel,wheel",
    "REMOVE pads wheel,Wheel",
  )
  expect send(edit stop, line)
    == "ERR twice: wheel is named twice. Give each part its own name, such as wheel-2"
}

// Aino has the disc and one wheel off.
fn stripped_stop() -> Stop {
  stop_after([
    "LIMIT 15m",
    "MECHANIC aino",
    "JOB pads 5m safety front either parts=disc",
    "CHECKIN",
    "START pads",
    "REMOVE pads wheel",
  ])
}

test "a part that's off can't come off again until it has been fitted" {
  var stop = stripped_stop()
  for (parts, repeated) in [("wheel", "wheel"), ("disc", "disc"), ("guard,WHEEL", "wheel")] {
    expect send(edit stop, "REMOVE pads {parts}")
      == "ERR twice: pads already has {repeated} off the car, so nothing was recorded. Give a second part its own name, such as wheel-2"
  }

  expect display.status(stop, arrival).has("off the car for pads: disc, wheel")
  expect send(edit stop, "FIT pads wheel") == "OK pads has disc off the car"
  expect send(edit stop, "REMOVE pads wheel") == "OK pads has disc, wheel off the car"
}

test "a part that comes off outside a job isn't recorded, and the chief is told what to do" {
  var stop = stripped_stop()
  expect_replies(edit stop, [
    ("FIT pads disc,wheel", "OK pads has nothing off the car"),
    ("DONE pads", "OK pads is done"),
    (
      "REMOVE pads guard",
      "ERR progress: pads is not under way, so guard wasn't recorded. List a safety job to refit it",
    ),
    ("JOB refit 1m safety under either", "OK refit is listed"),
    (
      "REMOVE refit guard,bolt",
      "ERR progress: refit is not under way, so guard, bolt weren't recorded. List a safety job to refit them",
    ),
    ("REMOVE oil guard", "ERR missing: there's no job called oil"),
    ("CHECKOUT", "ERR safety: still to be done: refit"),
  ])
}

type Part = wheel | pad | guard | bolt

test "however parts are reported off, the car is held until as many are fitted" (
  first: Part,
  rest: List<Part>,
) {
  parts = ([first] + rest).map(part => Text(part.name))
  details = "a 1m 5s front either"
  reports: List<Text> = each(
    ["JOB {details} parts={parts.join(",")}", "START a"],
    ["JOB {details}", "AMEND {details} parts={parts.join(",")}", "START a"],
    ["JOB {details}", "START a", "REMOVE a {parts.join(",")}"],
  )
  var stop = stop_after(["MECHANIC aino", "CHECKIN"])
  for line in reports {
    if send(edit stop, line).starts_with("OK") { continue }
    expect Set.of(parts).size < parts.size
    return
  }

  for part in parts {
    expect send(edit stop, "CHECKOUT").starts_with("ERR unfitted")
    send_ok(edit stop, "FIT a {part}")
  }

  send_all(edit stop, ["DONE a", "CHECKOUT"])
}

data Report { is_fit: Bool, part: Part, second: Part? }

test "over any run of reports, a job can end just when as many parts are fitted as came off" (
  reports: List<Report>,
) {
  var stop = stripped_stop(), off = 1
  expect send(edit stop, "FIT pads disc") == "OK pads has wheel off the car"
  for report in reports {
    var names: List<Str> = [report.part.name]
    if report.second is some(part) { names.push(part.name) }
    verb = if report.is_fit { "FIT" } else { "REMOVE" }
    if send(edit stop, "{verb} pads {names.join(",")}").starts_with("OK") {
      off += if report.is_fit { -Set.of(names).size } else { names.size }
    }

    var ended = copy stop
    for line in ["DONE pads", "CHECKOUT"] {
      expect send(edit ended, line).starts_with("OK") == (off == 0)
    }
  }
}

test "while the car is on the move, no job that needs it either way can start" {
  var stop = listed_stop()
  expect_replies(edit stop, [
    ("JOB align 1m 5s rear lowered", "OK align is listed"),
    ("CHECKIN", "OK checked in, with 30:00 to go"),
    ("LOWER", "ERR car: the car is lowered"),
    ("RAISED", "ERR car: the car is lowered"),
    ("RAISE", "OK go ahead, and type RAISED when it's done"),
    ("START pads", "ERR car: pads needs the car raised"),
    ("START align", "ERR car: align needs the car lowered"),
    ("START wash", "OK eero starts wash"),
    ("LOWERED", "ERR car: the car is being raised"),
    ("LOWER", "OK go ahead, and type LOWERED when it's done"),
    ("LOWERED", "OK the car is lowered"),
    ("START align", "OK aino starts align"),
    ("RAISE", "ERR working: still under way: align"),
  ])
}

test "one job can have 1,000 parts off" {
  var stop = busy_stop()
  for i in 0..10 {
    parts = List.filled_by(100, part => "p{100 * i + part}").join(",")
    send_ok(edit stop, "REMOVE pads {parts}")
  }

  expect send(edit stop, "REMOVE pads extra").starts_with("ERR full")
}
