// Lays out what a console shows. Each function returns lines, with no prefixes or line ends.
import unicode
import ./bare_start
import ./jobs { Details, Job, Position, Stance }
import ./plan { Plan, Slot }
import ./planner { Advice, Offer }
import ./protocol { Verb }
import ./stop { Stop }
import ./timing { clock_text, Elapsed, span_text, Terms }

pub fn help() -> List<Text> {
  columns(Verb.all.map(verb => row([verb.form, verb.purpose]))) + [
    "A job's details: {protocol.details_form}",
    "A job's worth is the time that the car would lose without it. Times look like 4m30s.",
    "after=a,b: the job waits for those jobs, but still goes ahead if they're dropped.",
    "needs=a,b: the job waits for those jobs, and is dropped if one of them is.",
    "AMEND keeps each list that you don't give. To empty one, put nothing after its =, as in parts=",
    "Positions: {Position.all.map(position => position.label).join(" ")}",
  ]
}

pub fn terms_text(terms: Terms) -> Text {
  "limit {span_text(terms.limit)}, penalty {span_text(terms.penalty_per_minute)} a minute, jack {span_text(terms.jack)}"
}

pub fn start_text(job: Str, mechanic: Str) -> Text { "{mechanic} starts {job}" }

pub fn clock(stop: Stop, at: Elapsed) -> Text {
  match stop.phase {
    :expected => "not checked in"
    :in_service(_) if at <= stop.terms.limit =>
      "{clock_text(at)} gone, {clock_text(stop.terms.limit - at)} left"
    :in_service(_) => "{clock_text(at)} gone, {lateness(stop.terms, at)} so far"
    :checked_out(_) => "checked out at {clock_text(at)}, {lateness(stop.terms, at)}"
  }
}

// What comes of leaving at this time.
fn lateness(terms: Terms, at: Elapsed) -> Text {
  if at <= terms.limit { return "{span_text(terms.limit - at)} to spare" }
  "{span_text(at - terms.limit)} late, penalty {span_text(terms.penalty(at))}"
}

fn heading(stop: Stop, at: Elapsed) -> Text { "{clock(stop, at)}, car {stop.car.description()}" }

// What a console is sent without asking. Until check-in, the chief is left to type in peace.
pub fn news(stop: Stop, latest: Offer?) -> List<Text> {
  match stop.phase {
    :expected => []
    :in_service(_) => offer(stop, latest else panic("checking in makes a plan"))
    :checked_out(at) => [clock(stop, at)]
  }
}

pub fn offer(stop: Stop, offer: Offer) -> List<Text> {
  plan = offer.plan
  var lines: List<Text> = [heading(stop, plan.made_at)]
  lines.append(timetable(stop, plan))
  lines.append(parts_off(stop))
  for name in plan.drops(stop) {
    lines.push("DROP {name}, {importance_text(stop.jobs[name].details)}")
  }

  lines.push(outcome(stop.terms, plan))
  if offer.without_drops is some(whole) {
    lines.push("with no drops: {outcome(stop.terms, whole)}")
  }

  if offer.advice is some(advice) { lines.push(advice_text(stop, advice)) }
  if stop.phase is :in_service(_) and next_actions(stop, plan) is some(actions) {
    lines.push("next: {actions}")
  }

  lines
}

fn advice_text(stop: Stop, advice: Advice) -> Text {
  var text = "if you DROP {advice.job} now{and_with_it(stop.dependents(advice.job))}"
  text.add(": {outcome(stop.terms, advice.plan)}, saves {span_text(advice.saving)}")
  parts = stop.jobs[advice.job].parts_off
  if not parts.is_empty() { text.add(", less the time to refit {parts.join(", ")}") }
  text
}

// Names the jobs that go with one that's dropped, if there are any.
pub fn and_with_it(dependents: [Text]) -> Text {
  if dependents.is_empty() { "" } else { ", and with it {dependents.join(", ")}" }
}

// What the plan has the chief do at once, if anything.
fn next_actions(stop: Stop, plan: Plan) -> Text? {
  if plan.ready_at == plan.made_at { return "CHECKOUT" }
  var actions = List<Text>()
  due = bare_start.due_now(plan, stop).map(slot => slot.job)
  dropped = bare_start.passed_over(plan, stop)
  warning: Text = if dropped.is_empty() { "" } else { ", which drops {dropped.join(", ")}" }
  if not due.is_empty() { actions.push("START ({due.join(", ")}){warning}") }
  if stop.car is :moving(to, _) { actions.push(to.name.upper_ascii()) }
  if plan.spells.get(1) is some(spell) and plan.spells[0].end == plan.made_at {
    actions.push(move_command(spell.stance))
  }

  if actions.is_empty() {
    none
  } else {
    actions.join(if dropped.is_empty() { " and " } else { ". Then " })
  }
}

fn move_command(to: Stance) -> Str {
  match to {
    :raised => "RAISE"
    :lowered => "LOWER"
  }
}

fn outcome(terms: Terms, plan: Plan) -> Text {
  "ready at {clock_text(plan.ready_at)}, {lateness(terms, plan.ready_at)}"
}

fn timetable(stop: Stop, plan: Plan) -> List<Text> {
  var rows = List<(Elapsed, List<Text>)>()
  if stop.car is :moving(to, _) {
    rows.push((plan.made_at, row([period(plan.made_at, plan.spells[0].start), move_command(to)])))
  }

  for i in 1..plan.spells.size {
    (start, end) = (plan.spells[i - 1].end, plan.spells[i].start)
    rows.push((start, row([period(start, end), move_command(plan.spells[i].stance)])))
  }

  for slot in plan.slots { rows.push((slot.start, slot_row(slot, stop.jobs[slot.job]))) }
  rows.sort_by(each => each.0)
  columns(rows.map(each => each.1))
}

fn slot_row(slot: Slot, job: Job) -> List<Text> {
  note: Text = match job.progress {
    :running(_, due) if due <= slot.start => "OVERRUN, was due {clock_text(due)}"
    :running(_, _) => "under way"
    :kept => "kept"
    :waiting | :dropped | :done => ""
  }

  row([
    period(slot.start, slot.end),
    slot.job,
    slot.mechanic,
    positions_text(job.details),
    importance_text(job.details),
    note,
  ])
}

fn importance_text(details: Details) -> Text {
  match details.importance {
    :safety => "safety"
    :worth(seconds) => "worth {span_text(seconds)}"
  }
}

fn period(start: Elapsed, end: Elapsed) -> Text { "{clock_text(start)}-{clock_text(end)}" }

pub fn status(stop: Stop, now: Moment) -> List<Text> {
  top: List<Text> = [heading(stop, stop.clock(now)), terms_text(stop.terms)]
  crew = stop.crew.map((name, mechanic) => row(["mechanic", name, mechanic.skills.join(",")]))
  listed =
    stop.jobs.map((name, job) => row(["job", name, progress_text(job), details_text(job.details)]))
  top + columns(crew) + columns(listed) + parts_off(stop)
}

fn parts_off(stop: Stop) -> List<Text> {
  stop
    .jobs_where(job => not job.parts_off.is_empty())
    .map(name => "off the car for {name}: {stop.jobs[name].parts_off.join(", ")}")
}

fn progress_text(job: Job) -> Text {
  match job.progress {
    :waiting => "waiting"
    :kept => "kept"
    :dropped => "dropped"
    :running(mechanic, due) => "{mechanic}, due {clock_text(due)}"
    :done => "done"
  }
}

// The details as the chief would type them.
fn details_text(details: Details) -> Text {
  importance: Text = match details.importance {
    :safety => "safety"
    :worth(seconds) => span_text(seconds)
  }

  var text = "{span_text(details.duration)} {importance} {positions_text(details)} {details.stance?.name else "either"}"
  if not details.skills.is_empty() { text.add(" skills={details.skills.join(",")}") }
  if not details.parts.is_empty() { text.add(" parts={details.parts.join(",")}") }
  if not details.needs.is_empty() { text.add(" needs={details.needs.join(",")}") }
  if not details.after.is_empty() { text.add(" after={details.after.join(",")}") }
  text
}

fn positions_text(details: Details) -> Text {
  details.positions.map(position => position.label).join(",")
}

fn row(cells: [Str]) -> List<Text> { cells.map(cell => Text(cell)) }

fn columns(rows: [List<Text>]) -> List<Text> {
  unicode.format_table(rows, []).lines().map(line => Text(line.trim_end()))
}
