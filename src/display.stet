// Lays out what a console shows. Each function returns lines, with no prefixes or line ends.
import unicode
import ./jobs { Details, Job, Position }
import ./protocol { Verb }
import ./stop { Stop }
import ./timing { clock_text, Elapsed, span_text, Terms }

pub fn help() -> List<Text> {
  columns(Verb.all.map(verb => row([verb.form, verb.purpose]))) + [
    "A job's details: {protocol.details_form}",
    "A job's worth is the time that the car would lose without it. Times look like 4m30s.",
    "Positions: {Position.all.map(position => position.label).join(" ")}",
  ]
}

pub fn terms_text(terms: Terms) -> Text {
  "limit {span_text(terms.limit)}, penalty {span_text(terms.penalty_per_minute)} a minute, jack {span_text(terms.jack)}"
}

pub fn clock(stop: Stop, now: Moment) -> Text {
  at = stop.clock(now)
  match stop.phase {
    :expected => "not checked in"
    :in_service(_) if at <= stop.terms.limit =>
      "{clock_text(at)} gone, {clock_text(stop.terms.limit - at)} left"
    :in_service(_) => "{clock_text(at)} gone, {lateness(stop.terms, at)} so far"
    :checked_out(_) => "checked out at {clock_text(at)}, {lateness(stop.terms, at)}"
  }
}

// What comes of leaving at this time.
fn lateness(terms: Terms, at: Elapsed) -> Text {
  if at <= terms.limit { return "{span_text(terms.limit - at)} to spare" }
  "{span_text(at - terms.limit)} late, penalty {span_text(terms.penalty(at))}"
}

pub fn status(stop: Stop, now: Moment) -> List<Text> {
  heading: List<Text> = ["{clock(stop, now)}, car {stop.car.name}", terms_text(stop.terms)]
  crew = stop.crew.map((name, mechanic) => row(["mechanic", name, mechanic.skills.join(",")]))
  listed =
    stop.jobs.map((name, job) => row(["job", name, progress_text(job), details_text(job.details)]))
  heading + columns(crew) + columns(listed) + parts_off(stop)
}

fn parts_off(stop: Stop) -> List<Text> {
  stop
    .jobs_where(job => not job.parts_off.is_empty())
    .map(name => "off the car for {name}: {stop.jobs[name].parts_off.join(", ")}")
}

fn progress_text(job: Job) -> Text {
  match job.progress {
    :waiting => "waiting"
    :kept => "kept"
    :dropped => "dropped"
    :running(mechanic, due) => "{mechanic}, due {clock_text(due)}"
    :done => "done"
  }
}

// The details as the chief would type them.
fn details_text(details: Details) -> Text {
  importance: Text = match details.importance {
    :safety => "safety"
    :worth(seconds) => span_text(seconds)
  }

  var text = "{span_text(details.duration)} {importance} {positions_text(details)} {details.stance?.name else "either"}"
  if not details.skills.is_empty() { text.add(" skills={details.skills.join(",")}") }
  if not details.parts.is_empty() { text.add(" parts={details.parts.join(",")}") }
  text
}

fn positions_text(details: Details) -> Text {
  details.positions.map(position => position.label).join(",")
}

fn row(cells: [Str]) -> List<Text> { cells.map(cell => Text(cell)) }

fn columns(rows: [List<Text>]) -> List<Text> {
  unicode.format_table(rows, []).lines().map(line => Text(line.trim_end()))
}
