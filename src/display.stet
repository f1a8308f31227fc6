// Lays out what a console shows. Each function returns lines, with no prefixes or line ends.
import unicode
import ./jobs { Details, Job, Position }
import ./protocol { Verb }
import ./stop { Stop }
import ./timing { span_text }

pub fn help() -> List<Text> {
  columns(Verb.all.map(verb => row([verb.form, verb.purpose]))) + [
    "A job's details: {protocol.details_form}",
    "A job's worth is the time that the car would lose without it. Times look like 4m30s.",
    "Positions: {Position.all.map(position => position.label).join(" ")}",
  ]
}

pub fn status(stop: Stop) -> List<Text> {
  columns(stop.crew.map((name, mechanic) => row(["mechanic", name, mechanic.skills.join(",")])))
    + columns(stop.jobs.map((name, job) => row([
      "job",
      name,
      progress_text(job),
      details_text(job.details),
    ])))
}

fn progress_text(job: Job) -> Text { job.progress.name }

// The details as the chief would type them.
fn details_text(details: Details) -> Text {
  importance: Text = match details.importance {
    :safety => "safety"
    :worth(seconds) => span_text(seconds)
  }

  var text = "{span_text(details.duration)} {importance} {positions_text(details)} {details.stance?.name else "either"}"
  if not details.skills.is_empty() { text.add(" skills={details.skills.join(",")}") }
  text
}

fn positions_text(details: Details) -> Text {
  details.positions.map(position => position.label).join(",")
}

fn row(cells: [Str]) -> List<Text> { cells.map(cell => Text(cell)) }

fn columns(rows: [List<Text>]) -> List<Text> {
  unicode.format_table(rows, []).lines().map(line => Text(line.trim_end()))
}
