test "a name is the same in any case or Unicode form" {
  expect parse("mechanic VA\u{308}INÖ") == parse("MECHANIC  väinö")
}

test "a name can't hold a control character, and a refusal doesn't send one back" {
  expect parse("MECHANIC a\u{1b}[2J") fails Refusal.bad("a?[2j", _)
  expect parse("MECHANIC aino brakes,") fails Refusal.bad("", _)
  expect parse("MECHANIC {"ä".repeat(33)}") fails Refusal.bad(_, _)
}

test "any line is either read, or refused in one line" (verb: Verb, rest: List<u8>) {
  _ = parse(concat(["{verb.name} ", rest])) catch refusal {
    expect refusal.reply().lines().size == 1
  }
}
