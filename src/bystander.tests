// A model of what a bystander would know of a stop, from what's typed and printed and nothing else.
// It imports none of the program's code, so that it can't share its mistakes. Its tests are in
// state.tests.

type Stance = raised | lowered
type Car = standing(Stance) | moving

// A job as it was last typed. The tests give each one position.
data Listing {
  duration: Int,
  is_safety: Bool,
  position: Text,
  stance: Stance?,               // This is none for an `either` job.
  lists: Map<Text, List<Text>>,  // The names after each label, such as `needs`.
}

fn Listing.list(self, label: Str) -> List<Text> { @lists.get(label) else [] }

fn Listing.suits(self, car: Car) -> Bool { @stance is not some(needed) or car == :standing(needed) }

pub type Bystander {
  car: Car = :standing(:lowered),
  skills: Map<Text, List<Text>> = Map(),  // Each mechanic's.
  listed: Map<Text, Listing> = Map(),
  working: Map<Text, Text> = Map(),  // Each job's mechanic.
  off: Set<(Text, Text)> = Set(),    // Jobs and parts.
  unsafe: Set<Text> = Set(),         // The safety jobs that aren't done.
  pub readonly done: Set<Text> = Set(),
  pub readonly dropped: Set<Text> = Set(),
  warned_of: Text = "",  // What the last plan said that a bare START drops.
  limit: Int = 1_800,
  penalty_per_minute: Int = 10,
  jack: Int = 20,
  pub readonly checked_in: Int? = none,
}

pub fn Bystander.new() -> Bystander { Bystander {} }

// ## Commands and their replies

// The line has to be in lower case.
pub fn Bystander.see(edit self, line: Str, reply: Str, at: Int) {
  if not reply.starts_with("OK") {
    @check_warning(line, reply)
    return
  }

  @record(line, reply, at)
  for job, mechanic in @working { expect @listed[job].suits(@car) and @is_able(mechanic, job) }
  @check_order()
}

fn Bystander.record(edit self, line: Str, reply: Str, at: Int) {
  words = line.words().list()
  match words {
    ["mechanic", name, ..] => @skills[name] = names_in(words.get(2) else "")
    ["dismiss", name] => _ = @skills.swap_remove(name)
    ["limit", time] => @limit = seconds_in(time)
    ["penalty", time] => @penalty_per_minute = seconds_in(time)
    ["jack", time] => @jack = seconds_in(time)
    ["checkin"] => @checked_in = at
    ["job" | "amend", job, ..] => @record_listing(job, words[2..])
    ["keep" | "maybe", job] => _ = @dropped.swap_remove(job)
    ["start", ..] => {
      (started, dropped) = reply.trim_prefix("OK ").cut_text(". Dropped: ")
      expect (dropped else "") == if line == "start" { @warned_of } else { "" }
      @dropped.extend(names_in(dropped else ""))
      for each in started.split(',') {
        [mechanic, "starts", job] = each.words().list() else panic("an odd reply to START")
        @record_start(job, mechanic)
      }
    }
    ["hand", job, mechanic] => {
      expect reply == "OK {mechanic} takes over {job} from {@working[job]}"
      expect @working.all((_, worker) => worker != mechanic)
      @working[job] = mechanic
    }
    ["remove", job, part] => expect @off.add((job, part))
    ["fit", job, part] => _ = @off.swap_remove((job, part))
    ["done", job] => {
      @working.swap_remove(job)
      @unsafe.swap_remove(job)
      @done.add(job)
    }
    ["redo", job] => {
      expect @done.swap_remove(job)
      if @listed[job].is_safety { @unsafe.add(job) }
    }
    ["drop", job] => {
      expect not @unsafe.has(job)
      @working.swap_remove(job)
      @dropped.add(job)
      for other in names_in(reply.cut_text("and with it ").1 else "") {
        expect @needs(other, job) and @dropped.add(other)
      }
    }
    ["raise" | "lower"] => @car = :moving
    ["raised"] => @car = :standing(:raised)
    ["lowered"] => @car = :standing(:lowered)
    ["checkout"] => {
      expect @off.is_empty() and @unsafe.is_empty() and @working.is_empty()
      expect @car == :standing(:lowered)
      @check_penalty(reply, at)
      @checked_in = none
    }
    ["next"] => {
      @listed.clear()
      @done.clear()
      @dropped.clear()
    }
    else => {}
  }
}

// A job keeps each of its lists that isn't typed.
fn Bystander.record_listing(edit self, job: Str, details: [Str]) {
  [time, importance, position, stance, ..] = details else panic("a job was listed without details")
  var lists = @listed.get(job)?.lists else Map()
  for word in details[4..] {
    (label, names) = word.cut('=')
    lists[label] = names_in(names else "")
  }

  @listed[job] = Listing {
    duration: seconds_in(time),
    is_safety: importance == "safety",
    position,
    stance: Stance.from_name(stance),
    lists,
  }

  if @listed[job].is_safety {
    @unsafe.add(job)
    @dropped.swap_remove(job)
  }
}

fn Bystander.record_start(edit self, job: Str, mechanic: Str) {
  for other, other_mechanic in @working {
    expect other_mechanic != mechanic and @listed[other].position != @listed[job].position
  }

  @working[job] = mechanic
  for part in @listed[job].list("parts") { @off.add((job, part)) }
}

// The chief is warned just when the crew or the order has cost them a safety job.
fn Bystander.check_warning(self, line: Str, refusal: Str) {
  lost: Str? = match line.words().list() {
    ["job" | "amend", job, _, "safety", ..] if not @unsafe.has(job) => job
    ["redo", job] if @done.has(job) and @listed[job].is_safety => job
    else => none
  }

  is_owed = refusal.starts_with("ERR order") or refusal.starts_with("ERR unskilled")
  expect refusal.cut_text(". The car isn't held for ").1 == if is_owed { lost } else { none }
}

fn Bystander.check_order(self) {
  for job, _ in @listed {
    has_started = @working.has(job) or @done.has(job)
    expect not (@unsafe.has(job) and @dropped.has(job))
    for other, _ in @listed {
      if has_started and @follows(job, other) { expect @done.has(other) or @dropped.has(other) }
      if @needs(job, other) { expect @dropped.has(job) or not @dropped.has(other) }
    }
  }
}

// The line has to give the penalty for leaving at this time, on the bystander's own watch.
pub fn Bystander.check_penalty(self, line: Str, at: Int) {
  gone = max(at - (@checked_in else at), 0)
  expect penalty_in(line) == @penalty(gone)
}

// ## Printed plans

// A job's line in a plan.
data Row { start: Int, end: Int, job: Text, mechanic: Text }

// Holds a printed plan to the rules, taking the car's moves from its RAISE and LOWER lines.
pub fn Bystander.read_plan(edit self, lines: [Text]) {
  var rows = List<Row>(), car = @car, standing_since = 0
  expect penalty_in(lines[0]) == @penalty(clock_in(lines[0].words().first() else ""))
  @warned_of = ""
  for line in lines[1..] {
    match line.words().list() {
      ["ready", "at", time, ..] => {
        expect car == :standing(:lowered) and standing_since <= clock_in(time)
        expect rows.all(row => row.end <= clock_in(time))
        expect penalty_in(line) == @penalty(clock_in(time))
      }
      ["with", "no", "drops:", "ready", "at", time, ..] =>
        expect penalty_in(line) == @penalty(clock_in(time))
      ["if", "you", "DROP", job, ..] => {
        expect @working.has(job) and not @unsafe.has(job)
        expect @unsafe.all(other => not @needs(other, job))
        time = (line.cut_text(": ready at ").1 else "").cut(',').0
        expect penalty_in(line) == @penalty(clock_in(time))
      }
      ["DROP", job, ..] => expect not @unsafe.has(job.trim_suffix(","))
      ["off", ..] => {}
      ["next:", ..] => {
        @warned_of = (line.cut_text("which drops ").1 else "").cut_text(". Then ").0
        expect names_in(@warned_of).all(job => @listed.has(job))
      }
      [period, "RAISE" | "LOWER"] => {
        (start, end) = period_in(period)
        expect rows.all(row => row.end <= start or @listed[row.job].stance is none)
        expect car is :moving or (standing_since <= start and end - start == @jack)
        car = :standing(if line.ends_with("RAISE") { :raised } else { :lowered })
        standing_since = end
      }
      [period, job, mechanic, ..] => {
        (start, end) = period_in(period)
        expect @listed[job].suits(car) and (@listed[job].stance is none or standing_since <= start)
        row = Row { start, end, job, mechanic }
        @check_row(row, earlier: rows)
        rows.push(row)
      }
      else => panic("an odd line in a plan: {line}")
    }
  }

  @check_jobs_of_plan(rows)
}

fn Bystander.check_row(self, row: Row, earlier: [Row]) {
  listing = @listed[row.job]
  expect @is_able(row.mechanic, row.job)
  if @working.get(row.job) is some(worker) {
    expect row.mechanic == worker
  } else {
    expect row.end - row.start == listing.duration
  }

  for other in earlier.filter(each => each.start < row.end and row.start < each.end) {
    expect other.mechanic != row.mechanic and @listed[other.job].position != listing.position
  }
}

// The plan has every job that it must, and has them in order.
fn Bystander.check_jobs_of_plan(self, rows: [Row]) {
  for job in @unsafe.keys() + @working.keys() { expect rows.any(row => row.job == job) }
  for row in rows {
    for other in rows {
      if @follows(row.job, other.job) { expect other.end <= row.start }
    }

    for job, _ in @listed {
      if @needs(row.job, job) { expect @done.has(job) or rows.any(other => other.job == job) }
    }
  }
}

// ## What the bystander works out

fn Bystander.needs(self, job: Str, other: Str) -> Bool {
  @listed[job].list("needs").any(named => named == other or @needs(named, other))
}

fn Bystander.follows(self, job: Str, other: Str) -> Bool {
  earlier = @listed[job].list("needs") + @listed[job].list("after")
  earlier.any(named => named == other or @follows(named, other))
}

fn Bystander.is_able(self, mechanic: Str, job: Str) -> Bool {
  @skills.get(mechanic) is some(known) and @listed[job].list("skills").all(each => known.has(each))
}

fn Bystander.penalty(self, leaving_at: Int) -> Int {
  max(leaving_at - @limit + 59, 0) / 60 * @penalty_per_minute
}

// ## Reading words

fn names_in(list: Str) -> List<Text> { list.replace(",", " ").words().map(name => Text(name)) }

// Reads a time such as 4m30s, however long it is.
fn seconds_in(word: Str) -> Int {
  var total = 0, number = 0
  for c in word.bytes {
    if c is '0'..='9' {
      number = number * 10 + Int(c - '0')
    } else {
      total += if c == 'm' { number * 60 } else { number }
      number = 0
    }
  }

  total + number
}

// Reads a time such as 04:30.
fn clock_in(word: Str) -> Int { seconds_in(word.replace(":", "m")) }

// Reads two times such as 04:30-05:00.
fn period_in(word: Str) -> (Int, Int) {
  (start, end) = word.cut('-')
  (clock_in(start), clock_in(end else ""))
}

// The penalty that a line gives, which is 0 if it names none.
fn penalty_in(line: Str) -> Int {
  rest = line.cut_text("penalty ").1 else return 0
  seconds_in(rest.words().first() else "")
}
