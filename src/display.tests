import ./helpers { send, stop_after }

test "a plan shows who does what, when the car moves, and when it can leave" {
  stop = stop_after([
    "LIMIT 10m",
    "MECHANIC väinö brakes",
    "MECHANIC eero",
    "JOB pads 4m safety front-left raised skills=brakes",
    "JOB lamp 2m 20s front either",
    "JOB align 3m safety front-left,front-right lowered",
  ])
  expect offer(stop, planner.make_offer(stop, 0)).join("\n") == """
    not checked in, car lowered
    00:00-02:00  lamp   eero   front                   worth 20s
    00:00-03:00  align  väinö  front-left,front-right  safety
    03:00-03:20  RAISE
    03:20-07:20  pads   väinö  front-left              safety
    07:20-07:40  LOWER
    ready at 07:40, 2m20s to spare
    """
}

test "a job that's past its time is given until its next whole minute over" {
  (at, line) = each(
    (119, "01:59-02:00  lamp  eero  front  safety  under way"),
    (120, "02:00-03:00  lamp  eero  front  safety  OVERRUN, was due 02:00"),
    (190, "03:10-04:00  lamp  eero  front  safety  OVERRUN, was due 02:00"),
  )
  stop = stop_after(["MECHANIC eero", "JOB lamp 2m safety front either", "CHECKIN", "START lamp"])
  expect offer(stop, planner.make_offer(stop, at))[1] == line
}

test "a plan that drops a job also shows the penalty for keeping it" {
  stop = stop_after([
    "LIMIT 5m",
    "MECHANIC eero",
    "JOB lamp 4m safety front either",
    "JOB wash 3m 5s rear either",
  ])
  expect offer(stop, planner.make_offer(stop, 0))[2..] == [
    "DROP wash, worth 5s",
    "ready at 04:00, 1m to spare",
    "with no drops: ready at 07:00, 2m late, penalty 20s",
  ]
}

test "once the car is in, a plan says what to do next" {
  var stop = stop_after([
    "MECHANIC aino",
    "MECHANIC eero",
    "JOB lamp 9m safety front either",
    "JOB sump 9m safety under raised",
  ])
  for (line, next) in [
    ("CHECKIN", "next: START (lamp) and RAISE"),
    ("START lamp", "next: RAISE"),
    ("RAISE", "next: RAISED"),
    ("RAISED", "next: START (sump)"),
    ("START sump", "ready at 09:20, 20m40s to spare"),
    ("DONE sump", "next: LOWER"),
    ("LOWER", "next: LOWERED"),
    ("LOWERED", "ready at 09:00, 21m to spare"),
    ("DONE lamp", "next: CHECKOUT"),
  ] {
    expect send(edit stop, line).starts_with("OK")
    expect offer(stop, planner.make_offer(stop, 0)).last() == next
  }
}
