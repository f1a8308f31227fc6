import ./helpers { crew_after, send, send_all, send_ok, stop_after }

fn plan_lines(stop: Stop, at: Elapsed = 0) -> List<Text> {
  offer(stop, planner.make_offer(stop, at))
}

test "a plan shows who does what, when the car moves, and when it can leave" {
  stop = stop_after([
    "LIMIT 10m",
    "MECHANIC väinö brakes",
    "MECHANIC eero",
    "JOB pads 4m safety front-left raised skills=brakes",
    "JOB lamp 2m 20s front either",
    "JOB align 3m safety front-left,front-right lowered",
  ])
  expect plan_lines(stop).join("\n") == """
    not checked in, car lowered
    00:00-02:00  lamp   eero   front                   worth 20s
    00:00-03:00  align  väinö  front-left,front-right  safety
    03:00-03:20  RAISE
    03:20-07:20  pads   väinö  front-left              safety
    07:20-07:40  LOWER
    ready at 07:40, 2m20s to spare
    """
}

test "a job that's past its time is given until its next whole minute over" {
  (at, line) = each(
    (119, "01:59-02:00  lamp  eero  front  safety  under way"),
    (120, "02:00-03:00  lamp  eero  front  safety  OVERRUN, was due 02:00"),
    (190, "03:10-04:00  lamp  eero  front  safety  OVERRUN, was due 02:00"),
  )
  stop = stop_after(["MECHANIC eero", "JOB lamp 2m safety front either", "CHECKIN", "START lamp"])
  expect plan_lines(stop, at)[1] == line
}

test "a plan that drops a job also shows the penalty for keeping it" {
  stop = stop_after([
    "LIMIT 5m",
    "MECHANIC eero",
    "JOB lamp 4m safety front either",
    "JOB wash 3m 5s rear either",
  ])
  expect plan_lines(stop)[2..] == [
    "DROP wash, worth 5s",
    "ready at 04:00, 1m to spare",
    "with no drops: ready at 07:00, 2m late, penalty 20s",
  ]
}

test "once the car is in, a plan says what to do next" {
  var stop = stop_after([
    "MECHANIC aino",
    "MECHANIC eero",
    "JOB lamp 9m safety front either",
    "JOB sump 9m safety under raised",
  ])
  for (line, next) in [
    ("CHECKIN", "next: START (lamp) and RAISE"),
    ("START lamp", "next: RAISE"),
    ("RAISE", "next: RAISED"),
    ("RAISED", "next: START (sump)"),
    ("START sump", "ready at 09:20, 20m40s to spare"),
    ("DONE sump", "next: LOWER"),
    ("LOWER", "next: LOWERED"),
    ("LOWERED", "ready at 09:00, 21m to spare"),
    ("DONE lamp", "next: CHECKOUT"),
  ] {
    send_ok(edit stop, line)
    expect plan_lines(stop).last() == next
  }
}

test "a move doesn't read as one of the things that START drops" {
  var stop = stop_after([
    "LIMIT 10m",
    "MECHANIC aino",
    "MECHANIC eero",
    "JOB pads 12m 5s front either",
    "JOB torque 9m safety rear either after=pads",
    "JOB damper 7m safety front-left raised",
  ])
  for (line, next) in [
    ("CHECKIN", "next: START (torque), which drops pads. Then RAISE"),
    ("RAISE", "next: START (torque), which drops pads. Then RAISED"),
    ("DROP pads", "next: START (torque) and RAISED"),
  ] {
    send_ok(edit stop, line)
    expect plan_lines(stop).last() == next
  }
}

test "whichever move follows what START drops, it has a sentence of its own" {
  (reports, stance, move) = each(
    (0, "raised", "RAISE"),
    (1, "raised", "RAISED"),
    (2, "lowered", "LOWER"),
    (3, "lowered", "LOWERED"),
  )
  lines: List<Str> = [
    "JOB pads 20m 5s front either",
    "JOB torque 14m safety rear either after=pads",
    "JOB damper 14m safety front-left {stance}",
    "CHECKIN",
  ]
  stop = crew_after(lines + ["RAISE", "RAISED", "LOWER"][..reports])
  expect plan_lines(stop).last() == "next: START (torque), which drops pads. Then {move}"
}

fn advice_in(stop: Stop) -> Text {
  plan_lines(stop).filter(line => line.starts_with("if you")).join("\n")
}

// The wash will end 4m30s late, which costs 1m30s with the alignment that it crowds out.
fn long_wash(details: Str, choice: Str = "MAYBE") -> Stop {
  stop_after([
    "LIMIT 15m",
    "MECHANIC aino",
    "JOB wash 2m {details}",
    "JOB align 5m 40s front lowered",
    "{choice} wash",
    "CHECKIN",
    "START wash",
    "ETA wash 19m30s",
  ])
}

test "a job under way, kept or not, is advised to be dropped only if that saves more than its worth" {
  (importance, advice) = each(
    ("1m29s", "if you DROP wash now: ready at 05:00, 10m to spare, saves 1s"),
    ("1m30s", ""),
    ("safety", ""),
  )
  expect advice_in(long_wash("{importance} front either", each("MAYBE", "KEEP"))) == advice
}

test "the advice names the parts that have to be fitted before the job can be dropped" {
  advice = "if you DROP wash now: ready at 05:00, 10m to spare, saves 1m25s"
  var stop = long_wash("5s front either parts=grille,lamp")
  for (off, part) in [("grille, lamp", "grille"), ("lamp", "lamp")] {
    expect advice_in(stop) == "{advice}, less the time to refit {off}"
    expect send(edit stop, "DROP wash").starts_with("ERR unfitted")
    send_ok(edit stop, "FIT wash {part}")
  }

  expect advice_in(stop) == advice
  expect send(edit stop, "DROP wash") == "OK wash is dropped"
}

test "the advice comes last, but for what to do next" {
  var stop = long_wash("5s front either")
  send_all(edit stop, ["MECHANIC eero", "JOB lamp 1m 5s rear either"])

  expect plan_lines(stop).last_items(2)
    == ["if you DROP wash now: ready at 05:00, 10m to spare, saves 1m25s", "next: START (lamp)"]
}

fn two_under_way() -> Stop {
  stop_after([
    "LIMIT 15m",
    "MECHANIC aino",
    "MECHANIC eero",
    "JOB tape 2m 5s rear either",
    "JOB wash 2m 5s front either",
    "CHECKIN",
    "START wash",
    "START tape",
  ])
}

test "the advice to drop a job that's under way weighs only one at a time" {
  var stop = two_under_way()
  for (line, advice) in [
    ("ETA wash 19m30s", "if you DROP wash now: ready at 02:00, 13m to spare, saves 45s"),
    ("ETA tape 19m30s", ""),
    ("ETA tape 16m30s", "if you DROP wash now: ready at 16:30, 1m30s late, penalty 20s, saves 25s"),
    ("DROP wash", "if you DROP tape now: ready at 00:00, 15m to spare, saves 15s"),
  ] {
    send_ok(edit stop, line)
    expect advice_in(stop) == advice
  }
}

test "when two drops would save the same, the job that was listed first is named" {
  var stop = two_under_way()
  send_ok(edit stop, "JOB pump 15m safety under either")
  expect advice_in(stop) == "if you DROP tape now: ready at 15:00, 0s to spare, saves 15s"
}

test "the advice names the jobs that would go too, counts their worth, and spares a safety job's needs" {
  var stop = crew_after([
    "JOB guard 2m 5s under either",
    "JOB shaft 3m 20s under either needs=guard",
    "CHECKIN",
    "START guard",
  ])
  advice = "if you DROP guard now, and with it shaft: ready at 00:00, 15m to spare"
  for (line, shown) in [
    ("ETA guard 19m30s", "{advice}, saves 45s"),
    ("KEEP shaft", "{advice}, saves 55s"),
    ("JOB oil 1m safety front either needs=shaft", ""),
  ] {
    send_ok(edit stop, line)
    expect advice_in(stop) == shown
  }
}
