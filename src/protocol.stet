// Reads a line that was typed at a console. Case doesn't matter.
import unicode
import ./jobs { Amendment, Details, Importance, ListName, Mechanic, Position, Stance }
import ./refusal { Refusal }
import ./timing { Span }

const max_name_length = 32

pub const details_form = "time safety|worth position,... raised|lowered|either [skills=a,b] [parts=a,b] [needs=a,b] [after=a,b]"

pub type Request = help | status | plan | watch | quiet | change(Command)

pub type Command =
  | set_mechanic(name: Text, Mechanic)
  | dismiss(name: Text)
  | add_job(name: Text, Details)
  | amend_job(name: Text, Amendment)
  | drop(job: Text)
  | keep(job: Text)
  | maybe(job: Text)
  | set_limit(Span)
  | set_penalty(Span)
  | set_jack(Span)
  | check_in
  | start_due
  | start(job: Text)
  | eta(job: Text, left: Span)
  | hand(job: Text, mechanic: Text)
  | remove(job: Text, parts: List<Text>)
  | fit(job: Text, parts: List<Text>)
  | done(job: Text)
  | redo(job: Text)
  | begin_move(Stance)
  | end_move(Stance)
  | check_out
  | next_stop

pub table Verb | form: Str                   | purpose: Str {
  mechanic     | "MECHANIC name [skill,...]" | "add a mechanic, or change their skills"
  dismiss      | "DISMISS name"              | "take a mechanic out of the crew"
  job          | "JOB name details"          | "list a job"
  amend        | "AMEND name details"        | "correct a job that hasn't started"
  drop         | "DROP job"                  | "leave a job out of every plan"
  keep         | "KEEP job"                  | "have a job in every plan, even if it brings a penalty"
  maybe        | "MAYBE job"                 | "undo DROP or KEEP, and let the plan decide"
  limit        | "LIMIT time"                | "set how long the stop may take"
  penalty      | "PENALTY time"              | "set the penalty for each minute begun after that"
  jack         | "JACK time"                 | "set how long raising or lowering the car takes"
  checkin      | "CHECKIN"                   | "start the clock"
  start        | "START [job]"               | "start what the plan has next, or a job of your choice"
  eta          | "ETA job time"              | "say how much longer a job will take"
  hand         | "HAND job mechanic"         | "give a job that's under way to another mechanic"
  remove       | "REMOVE job part,..."       | "report that more parts have come off"
  fit          | "FIT job part,..."          | "report that parts are back on"
  done         | "DONE job"                  | "report a job finished"
  redo         | "REDO job"                  | "send a finished job back, to be done again"
  raise        | "RAISE"                     | "ask to raise the car"
  raised       | "RAISED"                    | "report that it's up"
  lower        | "LOWER"                     | "ask to lower the car"
  lowered      | "LOWERED"                   | "report that it's on its wheels"
  checkout     | "CHECKOUT"                  | "stop the clock, and leave"
  next         | "NEXT"                      | "begin the next stop, with the same crew"
  plan         | "PLAN"                      | "revise the plan, and show it"
  status       | "STATUS"                    | "show how the stop stands"
  quiet        | "QUIET"                     | "stop sending revised plans to this console"
  watch        | "WATCH"                     | "send them again, starting with the latest"
  help         | "HELP"                      | "show this list"
}

pub fn parse(line: [u8]) -> Request {
  typed = line.utf8() else fail Refusal.unknown
  text = unicode.nfc(unicode.lower(typed))
  words = text.words().list()
  verb = Verb.from_name(words.first() else "") else fail Refusal.unknown
  match (verb, words[1..]) {
    (:help, []) => :help
    (:plan, []) => :plan
    (:watch, []) => :watch
    (:quiet, []) => :quiet
    (:status, []) => :status
    else => :change(parse_command(verb, words[1..]))
  }
}

fn parse_command(verb: Verb, arguments: [Str]) -> Command {
  match (verb, arguments) {
    (:mechanic, [name]) => :set_mechanic(parse_name(name), Mechanic { skills: [] })
    (:mechanic, [name, skills]) =>
      :set_mechanic(parse_name(name), Mechanic { skills: parse_names(skills) })
    (:dismiss, [name]) => :dismiss(parse_name(name))
    (:job, [name, ..]) => :add_job(parse_name(name), parse_details(arguments[1..], parse_list))
    (:amend, [name, ..]) => :amend_job(parse_name(name), parse_amendment(arguments[1..]))
    (:drop, [job]) => :drop(parse_name(job))
    (:keep, [job]) => :keep(parse_name(job))
    (:maybe, [job]) => :maybe(parse_name(job))
    (:limit, [time]) => :set_limit(parse_span(time))
    (:penalty, [time]) => :set_penalty(parse_span(time))
    (:jack, [time]) => :set_jack(parse_span(time))
    (:checkin, []) => :check_in
    (:start, []) => :start_due
    (:start, [job]) => :start(parse_name(job))
    (:eta, [job, time]) => :eta(parse_name(job), parse_span(time))
    (:hand, [job, mechanic]) => :hand(parse_name(job), parse_name(mechanic))
    (:remove, [job, parts]) => :remove(parse_name(job), parse_parts_off(parts))
    (:fit, [job, parts]) => :fit(parse_name(job), parse_names(parts))
    (:done, [job]) => :done(parse_name(job))
    (:redo, [job]) => :redo(parse_name(job))
    (:raise, []) => :begin_move(:raised)
    (:raised, []) => :end_move(:raised)
    (:lower, []) => :begin_move(:lowered)
    (:lowered, []) => :end_move(:lowered)
    (:checkout, []) => :check_out
    (:next, []) => :next_stop
    else => fail Refusal.usage(verb.form)
  }
}

// AMEND takes the same details as JOB, but may also empty a list, with nothing after its `=`.
fn parse_amendment(words: [Str]) -> Amendment {
  details = parse_details(words, parse_list_or_nothing)
  Amendment { details, given: words.filter_map(word => cut_list(word)?.0) }
}

// The words are read in order, so a line is refused for the first that's wrong.
fn parse_details(
  words: [Str],
  read_list: fn(ListName, Str) -> List<Text> fails Refusal,
) -> Details {
  [duration, importance, positions, stance, ..] =
    words else fail Refusal.usage("a job's details are {details_form}")
  var details = Details {
    duration: parse_span(duration),
    importance: parse_importance(importance),
    positions: parse_positions(positions),
    stance: parse_stance(stance),
  }

  var seen = Set<ListName>()
  for word in words[4..] {
    (list, names) = cut_list(word) else fail bad_list(word)
    if not seen.add(list) { fail bad_list(word) }
    match list {
      :skills => details.skills = read_list(list, names)
      :parts => details.parts = read_list(list, names)
      :needs => details.needs = read_list(list, names)
      :after => details.after = read_list(list, names)
    }
  }

  details
}

// Cuts a word such as `parts=a,b` at its `=`.
fn cut_list(word: Str) -> (ListName, Str)? {
  (label, names) = word.cut('=')
  (try ListName.from_name(label), try names)
}

fn bad_list(word: Str) -> Refusal {
  bad(word, "skills=..., parts=..., needs=... or after=..., each given once")
}

fn parse_list(list: ListName, names: Str) -> List<Text> {
  if list is :parts { parse_parts_off(names) } else { parse_names(names) }
}

fn parse_list_or_nothing(list: ListName, names: Str) -> List<Text> {
  if names.is_empty() { [] } else { parse_list(list, names) }
}

fn parse_span(word: Str) -> Span {
  timing.parse_span(word) else fail bad(word, "a time from 1s to 1440m, such as 4m30s")
}

fn parse_importance(word: Str) -> Importance {
  if word == "safety" { return :safety }
  :worth(timing.parse_span(word) else fail bad(word, "safety, or the job's worth, such as 20s"))
}

fn parse_positions(word: Str) -> List<Position> {
  var positions = List<Position>()
  for label in word.split(',') {
    position = Position.all.first_where(each => each.label == label)
      else fail bad(label, "one of {Position.all.map(each => each.label).join(", ")}")
    positions.push_unique(position)
  }

  positions
}

fn parse_stance(word: Str) -> Stance? {
  if word == "either" { return none }
  Stance.from_name(word) else fail bad(word, "raised, lowered or either")
}

// Names are shown on every console, so they can't hold a control character.
fn parse_name(word: Str) -> Text {
  name = word.replace("i\u{307}", "i")  // İ gains this combining dot in lower case.
  chars = name.char_list()
  is_name = 1 <= chars.size <= max_name_length
    and chars.all(c => unicode.is_letter(c) or c is '0'..='9' | '-')
  if not is_name {
    fail bad(word, "a name of up to {max_name_length} letters, digits and hyphens")
  }

  name
}

fn parse_names(word: Str) -> List<Text> {
  var names = List<Text>()
  for name in word.split(',') { names.push_unique(parse_name(name)) }
  names
}

// Parts that come off each need their own name, or fitting one would count for another.
fn parse_parts_off(word: Str) -> List<Text> {
  var parts = List<Text>()
  for typed in word.split(',') {
    name = parse_name(typed)
    if parts.has(name) { fail Refusal.twice(name) }
    parts.push(name)
  }

  parts
}

// The word is sent back, so whatever could upset a terminal is replaced.
fn bad(word: Str, expected: Str) -> Refusal {
  var shown = ""
  for c in word.chars {
    shown.push_char(if c.is_unsafe_to_print() { '?' } else { c })
  }

  :bad(shown, expected)
}
