test "a name is the same in any case or Unicode form" {
  expect parse("mechanic VA\u{308}INÖ") == parse("MECHANIC  väinö")
}

test "every letter that has a case can be in a name, and stays one letter" {
  for code in 0..0x20000 {
    letter = Char.of(u32(code)) else continue
    if not unicode.is_letter(letter) or unicode.lower_char(letter) == letter { continue }
    name = unicode.nfc("{unicode.lower_char(letter)}a").repeat(16)
    expect command("DISMISS {"{letter}a".repeat(16)}") == :dismiss(name)
  }
}

test "wherever a name goes, İ is the same as i, as one character or two" {
  line = each(
    "MECHANIC # #,i",
    "DISMISS #",
    "HAND # #",
    "FIT # #,i",
    "REMOVE # #",
    "JOB # 1m 5s front either skills=# parts=# needs=#,i after=i,#",
    "AMEND # 1m 5s front either skills=# parts=# needs=#,i after=i,#",
  )
  letter = each("İ", "I\u{307}")
  expect command(line.replace("#", letter)) == command(line.replace("#", "i"))
  expect parse("REMOVE a i,{letter}") fails Refusal.twice("i")
}

test "a name can't hold a control character, and a refusal doesn't send one back" {
  expect parse("MECHANIC a\u{1b}[2J") fails Refusal.bad("a?[2j", _)
  expect parse("MECHANIC aino brakes,") fails Refusal.bad("", _)
  expect parse("MECHANIC {"ä".repeat(33)}") fails Refusal.bad(_, _)
}

test "a query takes no more words" { expect parse("PLAN now") fails Refusal.usage("PLAN") }

test "any line is either read, or refused in one line" (verb: Verb, rest: List<u8>) {
  _ = parse(concat(["{verb.name} ", rest])) catch refusal {
    expect refusal.reply().lines().size == 1
  }
}

fn command(line: Str) -> Command {
  :change(command) = parse(line) else panic("that line changes nothing")
  command
}

// A part or a skill that was lost here would never reach the rules.
test "every name in a list reaches its command, however many fit on the line" {
  names = List.filled_by(each(1, 3, 200), i => "n{i}")
  list = names.join(",")
  expect command("REMOVE a {list}") == :remove("a", names)
  expect command("FIT a {list},n0") == :fit("a", names)
  expect command("MECHANIC a {list}") == :set_mechanic("a", Mechanic { skills: names })

  plain = Details { duration: 60, importance: :safety, positions: [:front] }
  expect command("JOB a 1m safety front either parts={list}")
    == :add_job("a", Details { ..plain, parts: names })
  expect command("AMEND a 1m safety front either skills={list}")
    == :amend_job("a", Amendment { details: Details { ..plain, skills: names }, given: [:skills] })
  expect command("JOB a 1m safety front either needs={list},n0")
    == :add_job("a", Details { ..plain, needs: names })
  expect command("AMEND a 1m safety front either after={list},n0")
    == :amend_job("a", Amendment { details: Details { ..plain, after: names }, given: [:after] })
}

test "a job's details are read as they were typed" (duration: Span, worth: Span?, stance: Stance?) {
  importance: Text = if worth is some(seconds) { "{seconds}s" } else { "safety" }
  positions = "front,front-left,front-right,left,right,rear-left,rear-right,rear,under,cabin"
  line = "JOB a {duration}s {importance} {positions} {stance?.name else "either"} parts=p skills=s"
  expect command(line) == :add_job("a", Details {
    duration,
    importance: if worth is some(seconds) { :worth(seconds) } else { :safety },
    positions: Position.all,
    stance,
    skills: ["s"],
    parts: ["p"],
  })
}
