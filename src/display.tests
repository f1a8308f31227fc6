import ./helpers { stop_after }
import ./planner

test "a plan shows who does what, when the car moves, and when it can leave" {
  stop = stop_after([
    "LIMIT 10m",
    "MECHANIC väinö brakes",
    "MECHANIC eero",
    "JOB pads 4m safety front-left raised skills=brakes",
    "JOB lamp 2m 20s front either",
    "JOB align 3m safety front-left,front-right lowered",
  ])
  expect plan(stop, planner.make_plan(stop, 0)).join("\n") == """
    not checked in, car lowered
    00:00-02:00  lamp   eero   front                   worth 20s
    00:00-03:00  align  väinö  front-left,front-right  safety
    03:00-03:20  RAISE
    03:20-07:20  pads   väinö  front-left              safety
    07:20-07:40  LOWER
    ready at 07:40, 2m20s to spare
    """
}

test "a job that's past its time is given until its next whole minute over" {
  (at, line) = each(
    (119, "01:59-02:00  lamp  eero  front  safety  under way"),
    (120, "02:00-03:00  lamp  eero  front  safety  OVERRUN, was due 02:00"),
    (190, "03:10-04:00  lamp  eero  front  safety  OVERRUN, was due 02:00"),
  )
  stop = stop_after(["MECHANIC eero", "JOB lamp 2m safety front either", "CHECKIN", "START lamp"])
  expect plan(stop, planner.make_plan(stop, at))[1] == line
}
