// These tests run the real main on a simulated network, disk and clock.
import tasks
import server/scenarios {
  checkpoint, move_clock, power_loss, send_sigterm, set_disk_fault, start, wait, write_bytes,
}
import ./protocol { Verb }

with scenarios

fn with_server(scenario: fn()) {
  scenarios.run(main, settings: ["--listen", "127.0.0.1:8090"], scenario)
}

// Types a line at the named console, which stays open, and returns all that arrives.
fn exchange(console: Str, line: Str) -> Text {
  write_bytes(console, "{line}\n", 5s).bytes().utf8_lossy().trim_end()
}

// The same, without the revised plans.
fn send(console: Str, line: Str) -> Text {
  exchange(console, line).lines().filter(each => not each.starts_with("* ")).join("\n")
}

fn receive(console: Str) -> Text { write_bytes(console, "", 1s).bytes().utf8_lossy().trim_end() }

const readme: [u8] = embed "../README.md"

test "README.md's example gets the replies that it shows" {
  section = readme.utf8_lossy().cut_text("## Running a stop").1 else panic("it has no example")
  shown = section.cut_text("\n## ").0.lines().filter_map(line => line.strip_prefix("    "))
  typed = shown.filter_map(line => line.strip_prefix("> "))
  replies = shown.filter(line => not line.starts_with("> "))
  expect typed.last() == "CHECKOUT"
  with_server(() => {
    expect exchange("chief", typed.join("\n")) == replies.join("\n")
  })
}

test "consoles share the crew, and it survives a power failure" {
  with_server(() => {
    expect send("chief", "MECHANIC Väinö brakes,Engine") == "OK väinö is in the crew"
    power_loss()
    start([])
    expect send("tablet", "status\r").contains("  mechanic  väinö  brakes,engine\n")
  })
}

test "a caller that doesn't open with a command is cut off, but a chief's typo is forgiven" {
  with_server(() => {
    reply = write_bytes("stranger", "EHLO example\nMECHANIC eve\n", 1s)
    expect reply.bytes() == "ERR unknown: that isn't a command. Try HELP\n"
    expect reply.is_closed()

    expect send("chief", "HELP").contains("MECHANIC name")
    expect send("chief", "STAUTS").starts_with("ERR unknown")
    wait(1h)
    status = send("chief", "\nSTATUS")
    expect status.ends_with("OK") and not status.contains("eve")
  })
}

test "a line that isn't UTF-8 is no command, so it ends the connection if it comes first" {
  is_first = each(true, false)
  latin_1 = concat(["MECHANIC V", [0xE4], "in", [0xF6], "\n"])
  with_server(() => {
    if not is_first { expect send("chief", "STATUS").ends_with("OK") }
    reply = write_bytes("chief", latin_1, 1s)
    expect reply.bytes() == "ERR unknown: that isn't a command. Try HELP\n"
    expect reply.is_closed() == is_first
    expect not send("tablet", "STATUS").contains("mechanic")
  })
}

test "a chief who gets the first command's details wrong keeps the connection" {
  with_server(() => {
    expect send("chief", "LIMIT 15").starts_with("ERR bad")
    wait(2m)
    expect send("chief", "LIMIT 15m").starts_with("OK")
  })
}

test "whatever follows its first command word, a console hears the news and may idle or mistype" {
  rest = each("", "15", "a b c", "a 1m 5s front either parts=p,p")

  // QUIET and CHECKOUT are meant to end the news.
  verbs = Verb.all.filter(verb => verb is not :quiet | :checkout).map(verb => verb.name)
  with_server(() => {
    send_all("chief", ["CHECKIN"])
    for verb in verbs { _ = send(verb, "{verb} {rest}") }
    wait(2m)
    for verb in verbs {
      expect receive(verb).contains("* 02:00 gone")
      expect send(verb, "STAUTS").starts_with("ERR unknown")
      expect send(verb, "STATUS").ends_with("OK")
    }
  })
}

test "a line that's too long ends the connection" {
  with_server(() => {
    reply = write_bytes("chief", "MECHANIC {"a".repeat(2_000)}\n", 1s)
    expect reply.bytes() == "ERR long: a line can have 1024 bytes\n"
    expect reply.is_closed()
  })
}

test "a change that can't be saved isn't confirmed or shown" {
  with_server(() => {
    set_disk_fault(:full)
    expect send("chief", "MECHANIC aino").starts_with("ERR unsaved")
    expect not send("chief", "STATUS").contains("aino")
    set_disk_fault(:ok)
    expect send("chief", "MECHANIC aino") == "OK aino is in the crew"
  })
}

test "a shutdown doesn't wait for an idle console" {
  with_server(() => {
    expect send("chief", "STATUS").ends_with("OK")
    since = checkpoint()
    send_sigterm()
    expect since.exit_codes() == [0]
    expect checkpoint().at - since.at < 1_000
  })
}

test "the clock keeps running while the server is down" {
  with_server(() => {
    expect send("before", "CHECKIN") == "OK checked in, with 30:00 to go"
    power_loss()
    wait(2m)
    start([])
    expect send("after", "STATUS").contains("02:00 gone, 28:00 left")
  })
}

// Types each line, and expects it to be accepted.
fn send_all(console: Str, lines: [Str]) {
  for line in lines { expect send(console, line).starts_with("OK") }
}

test "when two consoles start jobs at once, the one mechanic gets only one of them" {
  with_server(() => {
    send_all("chief", [
      "MECHANIC aino",
      "JOB a 1m 5s front either",
      "JOB b 1m 5s rear either",
      "CHECKIN",
    ])
    replies = simulate(only: [], () => tasks.map(["a", "b"], job => send(job, "START {job}")))
    expect replies.count(reply => reply.starts_with("OK aino starts")) == 1
    expect replies.count(reply => reply.starts_with("ERR busy")) == 1
  })
}

test "when one console lowers the car as another starts a job under it, only one succeeds" {
  with_server(() => {
    send_all("chief", [
      "MECHANIC aino",
      "JOB sump 1m 5s under raised",
      "CHECKIN",
      "RAISE",
      "RAISED",
    ])
    replies = simulate(only: [], () => tasks.map(["LOWER", "START sump"], line => send(line, line)))
    expect replies.count(reply => reply.starts_with("OK")) == 1
    expect replies.count(reply => reply.starts_with("ERR")) == 1
  })
}

test "when two consoles give one mechanic a job at once, they get only one" {
  rival = each("HAND b ilo", "START c")
  with_server(() => {
    send_all("chief", [
      "MECHANIC aino",
      "MECHANIC eero",
      "JOB a 1m 5s front either",
      "JOB b 1m 5s rear either",
      "CHECKIN",
      "START",
      "MECHANIC ilo wiring",
      "JOB c 1m 5s cabin either skills=wiring",
    ])
    replies = simulate(only: [], () => tasks.map(["HAND a ilo", rival], line => send(line, line)))
    expect replies.count(reply => reply.starts_with("OK")) == 1
    expect replies.count(reply => reply.starts_with("ERR busy")) == 1
  })
}

test "a hand-over frees the first mechanic, revises the plan and survives a power failure" {
  with_server(() => {
    send_all("chief", [
      "LIMIT 15m",
      "MECHANIC aino brakes",
      "JOB pads 5m safety front either parts=disc",
      "CHECKIN",
      "START pads",
      "MECHANIC eero brakes",
    ])
    expect send("chief", "HELP").contains("HAND job mechanic")
    expect exchange("chief", "HAND pads eero") == """
      OK eero takes over pads from aino
      * 00:00 gone, 15:00 left, car lowered
      * 00:00-05:00  pads  eero  front  safety  under way
      * off the car for pads: disc
      * ready at 05:00, 10m to spare
      """
    expect send("chief", "DISMISS aino") == "OK aino has left the crew"

    power_loss()
    start([])
    status = send("later", "STATUS")
    expect status.contains("job  pads  eero, due 05:00 ")
    expect status.contains("off the car for pads: disc\n")
    expect send("later", "DONE pads") == "ERR unfitted: pads still has disc off the car"
  })
}

const two_mechanics: List<Str> = ["LIMIT 15m", "MECHANIC aino", "MECHANIC eero"]

test "the order of jobs survives a power failure" {
  with_server(() => {
    send_all(
      "chief",
      two_mechanics + [
        "JOB pads 6m 20s front raised",
        "JOB bleed 4m safety cabin either after=pads",
        "JOB torque 2m safety rear lowered after=pads",
        "CHECKIN",
        "RAISE",
        "RAISED",
        "START",
      ],
    )
    expect exchange("chief", "ETA pads 8m").contains("* 08:00-12:00  bleed ")

    power_loss()
    start([])
    expect send("later", "STATUS").contains(" 4m safety cabin either after=pads\n")
    for job in ["bleed", "torque"] {
      expect send("later", "START {job}") == "ERR order: {job} has to wait for pads"
    }

    send_all("later", ["DONE pads", "START bleed"])
    expect send("later", "START torque").starts_with("ERR car")
  })
}

fn list_pads_that_cost_too_much() {
  send_all(
    "chief",
    two_mechanics + [
      "JOB pads 14m 5s front either",
      "JOB torque 4m safety rear either after=pads",
      "JOB bed-in 1m 3s cabin either needs=pads",
      "CHECKIN",
    ],
  )
}

test "the chief is warned of what a bare START drops, and can then only list that work anew" {
  with_server(() => {
    list_pads_that_cost_too_much()
    expect send("chief", "PLAN").lines().last_items(6) == [
      "  DROP pads, worth 5s",
      "  DROP bed-in, worth 3s",
      "  ready at 04:00, 11m to spare",
      "  with no drops: ready at 18:00, 3m late, penalty 30s",
      "  next: START (torque), which drops pads, bed-in",
      "OK",
    ]
    expect send("chief", "START torque").starts_with("ERR order")
    expect send("chief", "START").ends_with("starts torque. Dropped: pads, bed-in")

    status = send("chief", "STATUS")
    expect status.contains("job  pads    dropped ") and status.contains("job  bed-in  dropped ")
    for line in ["MAYBE pads", "KEEP pads", "AMEND pads 14m safety front either"] {
      expect send("chief", line).starts_with("ERR order")
    }

    send_all("chief", ["JOB pads-2 14m safety front either"])
  })
}

test "when one console insists on a job as another types START, the job starts or it's too late" {
  rival = each("KEEP pads", "KEEP bed-in", "JOB test 1m safety left either needs=bed-in")
  with_server(() => {
    list_pads_that_cost_too_much()
    replies = simulate(only: [], () => tasks.map(["START", rival], line => send(line, line)))
    was_saved = replies[0].ends_with("starts pads") and replies[1].starts_with("OK")
    was_lost = replies[0].ends_with("Dropped: pads, bed-in") and replies[1].starts_with("ERR order")
    expect was_saved or was_lost
  })
}

const one_mechanic: List<Str> = ["LIMIT 15m", "MECHANIC aino"]

test "a safety job that's sent back is planned again, and holds the car until it's done again" {
  with_server(() => {
    send_all(
      "chief",
      one_mechanic + [
        "JOB pads 5m safety front either parts=wheel",
        "CHECKIN",
        "START",
        "FIT pads wheel",
        "DONE pads",
      ],
    )
    send_all("wall", ["WATCH"])
    plan = """
      * 00:00 gone, 15:00 left, car lowered
      * 00:00-05:00  pads  aino  front  safety
      * ready at 05:00, 10m to spare
      * next: START (pads)
      """
    expect exchange("chief", "REDO pads") == "OK pads is waiting again\n{plan}"
    expect receive("wall") == plan
    status = send("chief", "STATUS")
    expect status.contains("job  pads  waiting ") and not status.contains("off the car")
    expect send("chief", "CHECKOUT") == "ERR safety: still to be done: pads"

    send_all("chief", ["START"])
    expect send("chief", "DONE pads") == "ERR unfitted: pads still has wheel off the car"
    send_all("chief", ["FIT pads wheel", "DONE pads", "CHECKOUT"])
  })
}

fn finish_pads_before_bleed() {
  send_all(
    "chief",
    one_mechanic + [
      "JOB pads 5m safety front either",
      "JOB bleed 4m safety cabin either needs=pads",
      "CHECKIN",
      "START",
      "DONE pads",
    ],
  )
}

test "a job that's sent back keeps its place in the list, and its followers wait for it again" {
  with_server(() => {
    finish_pads_before_bleed()
    expect exchange("chief", "REDO pads").lines()[2..] == [
      "* 00:00-05:00  pads   aino  front  safety",
      "* 05:00-09:00  bleed  aino  cabin  safety",
      "* ready at 09:00, 6m to spare",
      "* next: START (pads)",
    ]
    expect send("chief", "STATUS").lines().filter(line => line.starts_with("  job ")) == [
      "  job  pads   waiting  5m safety front either",
      "  job  bleed  waiting  4m safety cabin either needs=pads",
    ]
  })
}

test "a job that's sent back is no longer kept, and can be amended" {
  with_server(() => {
    send_all(
      "chief",
      one_mechanic + [
        "JOB wash 9m30s 5s front either",
        "KEEP wash",
        "CHECKIN",
        "START",
        "DONE wash",
        "LIMIT 5m",
      ],
    )
    plan = exchange("chief", "REDO wash").lines()
    expect plan.has("* DROP wash, worth 5s")
    expect plan.has("* with no drops: ready at 09:30, 4m30s late, penalty 50s")
    expect exchange("chief", "AMEND wash 2m 5s front either").contains("* 00:00-02:00  wash ")
    expect send("chief", "CHECKOUT").ends_with("Not done: wash")
  })
}

test "a job that's sent back needs the car raised again, and takes off only its listed parts" {
  with_server(() => {
    send_all(
      "chief",
      one_mechanic + [
        "JOB damper 7m safety front-left raised parts=wheel",
        "CHECKIN",
        "RAISE",
        "RAISED",
        "START",
        "REMOVE damper link",
        "FIT damper wheel,link",
        "DONE damper",
        "LOWER",
        "LOWERED",
      ],
    )
    expect exchange("chief", "REDO damper").lines()[2..5] == [
      "* 00:00-00:20  RAISE",
      "* 00:20-07:20  damper  aino  front-left  safety",
      "* 07:20-07:40  LOWER",
    ]
    expect send("chief", "START damper") == "ERR car: damper needs the car raised"
    send_all("chief", ["RAISE", "RAISED", "START"])
    expect send("chief", "STATUS").contains("off the car for damper: wheel\n")
  })
}

test "REDO survives a power failure, and a job can be sent back again" {
  with_server(() => {
    send_all(
      "chief",
      one_mechanic
        + ["JOB pads 5m safety front either", "CHECKIN", "START", "DONE pads", "redo PADS"],
    )
    power_loss()
    start([])
    expect send("later", "STATUS").contains("job  pads  waiting ")
    expect send("later", "REDO pads") == "ERR progress: pads is not done"
    send_all("later", ["START", "DONE pads"])
    expect send("later", "REDO pads") == "OK pads is waiting again"
  })
}

test "a job that's shortened still takes its skills and its parts, even after a power failure" {
  with_server(() => {
    send_all("chief", [
      "MECHANIC aino",
      "MECHANIC eero brakes",
      "JOB pads 5m safety front either skills=brakes parts=wheel",
      "CHECKIN",
      "START",
      "FIT pads wheel",
      "DONE pads",
      "REDO pads",
    ])
    expect send("chief", "AMEND pads 2m safety front either") == "OK pads is amended"

    power_loss()
    start([])
    expect send("later", "STATUS").contains(" 2m safety front either skills=brakes parts=wheel\n")
    expect send("later", "START") == "OK eero starts pads"
    expect send("later", "HAND pads aino").starts_with("ERR unskilled")
    expect send("later", "DONE pads").starts_with("ERR unfitted")
  })
}

test "when one console sends a job back as another starts its follower, only one succeeds" {
  with_server(() => {
    finish_pads_before_bleed()
    replies =
      simulate(only: [], () => tasks.map(["REDO pads", "START bleed"], line => send(line, line)))
    expect replies.count(reply => reply.starts_with("OK")) == 1
    expect replies.count(reply => reply.starts_with("ERR order")) == 1
  })
}

test "when one console sends a safety job back as another checks out, only one succeeds" {
  with_server(() => {
    finish_pads_before_bleed()
    send_all("chief", ["START", "DONE bleed"])
    replies =
      simulate(only: [], () => tasks.map(["REDO bleed", "CHECKOUT"], line => send(line, line)))
    was_held = replies[0].starts_with("OK") and replies[1].starts_with("ERR safety")
    had_left = replies[0].starts_with("ERR phase") and replies[1].starts_with("OK")
    expect was_held or had_left
  })
}

// This runs many times, with a crash, a power loss or a bad disk at each step of the REMOVE.
test "whatever fails, a part that was confirmed as off holds the car" {
  with_server(() => {
    send_all("chief", ["MECHANIC aino", "JOB lamp 1m 5s front either", "CHECKIN", "START lamp"])
    reply = simulate(() => send("chief", "REMOVE lamp bumper"))

    refusal = send("later", "CHECKOUT")
    was_saved = refusal == "ERR unfitted: lamp still has bumper off the car"
    was_lost = refusal == "ERR working: still under way: lamp"
    expect (was_saved and not reply.starts_with("ERR unsaved"))
      or (was_lost and not reply.starts_with("OK"))
  })
}

test "PLAN is up to the second, and there's none once the car has left" {
  with_server(() => {
    send_all("chief", ["LIMIT 5m", "MECHANIC aino", "JOB lamp 4m 1m front either", "CHECKIN"])
    wait(90s)
    expect send("chief", "PLAN")
      .ends_with("  ready at 05:30, 30s late, penalty 10s\n  next: START (lamp)\nOK")
    send_all("chief", ["CHECKOUT"])
    expect send("chief", "PLAN").starts_with("ERR phase")
  })
}

fn start_a_tight_stop() {
  send_all("chief", [
    "LIMIT 5m",
    "MECHANIC aino",
    "JOB pump 2m30s safety rear either",
    "JOB wash 2m20s 5s front either",
    "CHECKIN",
    "START",
  ])
}

test "when a repair runs long, the chief is told what to drop without asking" {
  with_server(() => {
    start_a_tight_stop()
    wait(130s)
    expect receive("chief").ends_with("* ready at 04:50, 10s to spare")

    wait(20s)
    expect receive("chief") == """
      * 02:30 gone, 02:30 left, car lowered
      * 02:30-03:30  pump  aino  rear  safety  OVERRUN, was due 02:30
      * DROP wash, worth 5s
      * ready at 03:30, 1m30s to spare
      * with no drops: ready at 05:50, 50s late, penalty 10s
      """

    // It was only advice, so the job comes back when there turns out to be time.
    expect exchange("chief", "DONE pump").ends_with("* next: START (wash)")
  })
}

test "when the repair that runs long isn't worth finishing, the chief is told what DROP would save" {
  ending = """
    DROP align, worth 40s
    ready at 19:30, 4m30s late, penalty 50s
    with no drops: ready at 24:30, 9m30s late, penalty 1m40s
    if you DROP wash now: ready at 05:00, 10m to spare, saves 1m25s
    """
  with_server(() => {
    send_all("wall", ["WATCH"])
    send_all("chief", [
      "LIMIT 15m",
      "MECHANIC aino",
      "JOB wash 2m 5s front either",
      "JOB align 5m 40s front lowered",
      "CHECKIN",
      "START wash",
    ])
    expect send("chief", "PLAN").ends_with("  ready at 07:00, 8m to spare\nOK")

    send_all("chief", ["ETA wash 19m30s"])
    expect receive("wall").ends_with("under way\n* {ending.replace("\n", "\n* ")}")
    expect send("chief", "PLAN").ends_with("under way\n  {ending.replace("\n", "\n  ")}\nOK")
    expect send("chief", "START") == "ERR plan: the plan has no job to start now"
    expect exchange("chief", "DROP wash")
      .ends_with("* ready at 05:00, 10m to spare\n* next: START (align)")
  })
}

test "a repair that's in nobody's way carries on, in the plan that dropping it would have given" {
  with_server(() => {
    send_all("chief", [
      "LIMIT 15m",
      "MECHANIC ville",
      "MECHANIC m0 fix",
      "MECHANIC m1 fix",
      "MECHANIC m2 fix",
      "JOB radio 5m 1s cabin either",
      "JOB leak 5m safety under either skills=fix",
      "JOB j0 11m safety front-left lowered skills=fix",
      "JOB j1 1m 10s front-left either skills=fix",
      "JOB j2 2m 45s right raised skills=fix needs=j1",
      "JOB j3 5m 2m rear-right raised skills=fix",
      "JOB j4 5m 20s front-right lowered skills=fix needs=j1",
      "JOB j5 1m 15s under raised skills=fix needs=j1",
      "JOB j6 3m 5s left either skills=fix",
      "JOB j7 12m safety front either skills=fix",
      "CHECKIN",
      "START radio",
      "START leak",
    ])
    plan = exchange("chief", "ETA leak 14m").lines()
    expect plan.any(line => line.contains(" radio ") and line.ends_with("under way"))
    expect plan.filter(line => line.contains("DROP")) == ["* DROP j6, worth 5s"]
    expect plan.has("* ready at 18:00, 3m late, penalty 30s")
  })
}

test "a job holds up a kept job that's waiting for it, so the chief is told what DROP would save" {
  with_server(() => {
    send_all(
      "chief",
      one_mechanic + [
        "JOB radio 5m 1s cabin either",
        "JOB aerial 20m 1s rear either needs=radio",
        "KEEP aerial",
        "CHECKIN",
      ],
    )
    plan = exchange("chief", "START radio").lines()
    expect plan.has("* 05:00-25:00  aerial  aino  rear   worth 1s  kept")
    expect plan.last()
      == "* if you DROP radio now, and with it aerial: ready at 00:00, 15m to spare, saves 1m38s"
    expect exchange("chief", "DROP aerial").ends_with("* ready at 05:00, 10m to spare")
  })
}

test "keeping the dropped jobs costs what was quoted, in either order and across a power failure" {
  (first, second) = each(("j0", "j5"), ("j5", "j0"))
  loses_power = each(false, true)
  quote = "ready at 25:20, 10m20s late, penalty 1m50s"
  with_server(() => {
    send_all("chief", [
      "LIMIT 15m",
      "MECHANIC aino c",
      "MECHANIC eero",
      "JOB j0 5m 5s front-right,rear-right either skills=c",
      "JOB j1 9m safety front-right lowered skills=c",
      "JOB j2 3m 45s front raised",
      "JOB j3 3m 30s front-right,under either",
      "JOB j4 2m 5s rear either",
      "JOB j5 4m 15s cabin lowered skills=c needs=j1",
      "JOB j6 7m safety front raised needs=j3",
      "JOB j7 8m 60s front-left raised",
    ])
    plan = send("chief", "PLAN").lines()
    expect plan.filter(line => line.starts_with("  DROP "))
      == ["  DROP j0, worth 5s", "  DROP j5, worth 15s"]
    expect plan.has("  with no drops: {quote}")

    send_all("chief", ["KEEP {first}"])
    if loses_power {
      power_loss()
      start([])
    }

    send_all("later", ["KEEP {second}"])
    kept = send("later", "PLAN")
    expect kept.ends_with("\n  {quote}\nOK") and not kept.contains("DROP")
  })
}

test "when hesitating over a DROP brings a penalty, its advice is revised at once" {
  with_server(() => {
    send_all("chief", [
      "LIMIT 5m",
      "MECHANIC aino",
      "JOB wash 10m 5s front either",
      "JOB align 4m50s 40s front lowered",
      "CHECKIN",
      "START wash",
    ])
    expect send("chief", "PLAN").contains("wash now: ready at 04:50, 10s to spare, saves 1m25s\n")
    wait(8s)
    expect receive("chief") == ""

    wait(3s)
    expect receive("chief").ends_with("wash now: ready at 05:01, 1s late, penalty 10s, saves 1m15s")
  })
}

test "when a slow start or a stuck jack uses up the spare time, the chief is told what to drop" {
  (lines, spare) = each((1, 10s), (2, 29s), (3, 30s))
  with_server(() => {
    send_all("chief", ["LIMIT 5m", "MECHANIC aino", "JOB sump 4m10s 5s under raised parts=guard"])
    send_all("chief", ["CHECKIN", "RAISE", "RAISED"][..lines])
    wait(spare - 2s)
    expect receive("chief") == ""

    wait(3s)
    expect receive("chief").contains("* DROP sump, worth 5s\n")
    expect send("chief", "START") == "ERR plan: the plan has no job to start now"
  })
}

test "a car that's ready to leave is shown the penalty that CHECKOUT then gives" {
  (delay, penalty) = each((70s, "penalty 10s"), (130s, "penalty 20s"))
  with_server(() => {
    send_all("chief", ["LIMIT 1m", "CHECKIN"])
    wait(delay)
    expect receive("chief").ends_with("{penalty}\n* next: CHECKOUT")
    expect send("chief", "CHECKOUT").ends_with(penalty)
  })
}

test "the countdown comes each minute, and goes on after a restart" {
  with_server(() => {
    send_all("chief", ["LIMIT 90s", "CHECKIN"])
    power_loss()
    start([])
    expect exchange("wall", "WATCH").starts_with("OK watching\n* 00:00 gone, 01:30 left")
    wait(160s)
    expect receive("wall").lines().filter(line => line.contains(" gone")) == [
      "* 00:30 gone, 01:00 left, car lowered",
      "* 01:30 gone, 00:00 left, car lowered",
      "* 01:31 gone, 1s late, penalty 10s so far, car lowered",
      "* 02:30 gone, 1m late, penalty 10s so far, car lowered",
      "* 02:31 gone, 1m1s late, penalty 20s so far, car lowered",
    ]
  })
}

test "other consoles hear of each change from check-in to checkout, unless they're quiet" {
  with_server(() => {
    send_all("wall", ["WATCH"])
    send_all("script", ["QUIET"])
    send_all("chief", ["MECHANIC aino"])
    expect receive("wall") == ""

    send_all("chief", ["CHECKIN"])
    expect receive("wall").ends_with("* next: CHECKOUT")
    expect not exchange("chief", "PLAN").contains("*")
    send_all("chief", ["CHECKOUT"])
    expect receive("wall").contains("* checked out at 00:0")

    wait(3m)
    expect receive("wall") == "" and receive("script") == ""
  })
}

test "an overrun that came while the disk was full is reported once it has room" {
  with_server(() => {
    start_a_tight_stop()
    set_disk_fault(:full)
    wait(155s)
    set_disk_fault(:ok)
    wait(10s)
    expect receive("chief").contains("OVERRUN")
  })
}

test "when the machine's clock is reset, the plan, STATUS and CHECKOUT still agree" {
  (step, heading, summary) = each(
    (-30s, "00:43 gone, 00:17 left", "00:43, 17s to spare"),
    (-1h, "00:00 gone, 01:00 left", "00:00, 1m to spare"),
    (1m, "02:13 gone, 1m13s late, penalty 20s so far", "02:13, 1m13s late, penalty 20s"),
  )
  with_server(() => {
    send_all("chief", ["LIMIT 1m", "CHECKIN"])
    wait(70s)
    expect send("chief", "PLAN").contains("01:10 gone, 10s late, penalty 10s so far")
    move_clock(step)
    wait(3s)
    expect receive("chief").lines().count(line => line.contains(" gone")) == 1
    for line in ["STATUS", "PLAN"] { expect send("chief", line).contains(heading) }
    expect send("chief", "CHECKOUT") == "OK checked out at {summary}"
  })
}

// STATUS, without the time, which moves on during a restart.
fn status_at(console: Str) -> Text {
  send(console, "STATUS").cut_text(", car ").1
    else panic("STATUS begins with the clock and the car")
}

test "each change of a whole stop survives a power failure just after its OK" {
  lines = [
    "MECHANIC aino brakes",
    "MECHANIC eero",
    "DISMISS eero",
    "LIMIT 1s",
    "PENALTY 7s",
    "JACK 5s",
    "JOB pads 4m safety front raised skills=brakes parts=wheel",
    "JOB wash 1m 1s rear either",
    "AMEND wash 2m 1s rear either",
    "KEEP wash",
    "MAYBE wash",
    "DROP wash",
    "CHECKIN",
    "RAISE",
    "RAISED",
    "START",
    "ETA pads 9m",
    "REMOVE pads caliper",
    "FIT pads wheel,caliper",
    "DONE pads",
    "LOWER",
    "LOWERED",
    "CHECKOUT",
    "NEXT",
  ]
  with_server(() => {
    for i, line in lines {
      expect send("chief{i}", line).starts_with("OK")
      confirmed = status_at("chief{i}")
      power_loss()
      start([])
      expect status_at("later{i}") == confirmed
    }
  })
}

// This runs many times, with a crash, a power loss or a bad disk at each step of the CHECKOUT.
test "whatever fails, a checkout that was confirmed keeps its penalty" {
  with_server(() => {
    send_all("chief", ["LIMIT 1m", "CHECKIN"])
    wait(70s)
    reply = simulate(() => send("chief", "CHECKOUT"))

    wait(2m)
    status = send("later", "STATUS")
    if reply.starts_with("OK ") {
      expect status.starts_with("  {reply.trim_prefix("OK ")}, car")
    }

    if reply.starts_with("ERR unsaved") { expect status.contains(" so far, car") }
    expect status.contains(" late, penalty ")
  })
}
