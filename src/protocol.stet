// Reads a line that was typed at a console. Case doesn't matter.
import unicode
import ./refusal { Refusal }
import ./stop { Mechanic }

const max_name_length = 32

pub type Request = help | status | change(Command)

pub type Command = set_mechanic(name: Text, Mechanic)

pub table Verb | form: Str                   | purpose: Str {
  mechanic     | "MECHANIC name [skill,...]" | "add a mechanic, or change their skills"
  status       | "STATUS"                    | "show how the stop stands"
  help         | "HELP"                      | "show this list"
}

pub fn parse(line: [u8]) -> Request {
  typed = line.utf8() else fail Refusal.unknown
  text = unicode.nfc(unicode.lower(typed))
  words = text.words().list()
  verb = Verb.from_name(words.first() else "") else fail Refusal.unknown
  match (verb, words[1..]) {
    (:help, []) => :help
    (:status, []) => :status
    else => :change(parse_command(verb, words[1..]))
  }
}

fn parse_command(verb: Verb, arguments: [Str]) -> Command {
  match (verb, arguments) {
    (:mechanic, [name]) => :set_mechanic(parse_name(name), Mechanic { skills: [] })
    (:mechanic, [name, skills]) =>
      :set_mechanic(parse_name(name), Mechanic { skills: parse_names(skills) })
    else => fail Refusal.usage(verb.form)
  }
}

// Names are shown on every console, so they can't hold a control character.
fn parse_name(word: Str) -> Text {
  chars = word.char_list()
  is_name = 1 <= chars.size <= max_name_length
    and chars.all(c => unicode.is_letter(c) or c is '0'..='9' | '-')
  if not is_name {
    fail bad(word, "a name of up to {max_name_length} letters, digits and hyphens")
  }

  word
}

fn parse_names(word: Str) -> List<Text> {
  var names = List<Text>()
  for name in word.split(',') { names.push_unique(parse_name(name)) }
  names
}

// The word is sent back, so whatever could upset a terminal is replaced.
fn bad(word: Str, expected: Str) -> Refusal {
  var shown = ""
  for c in word.chars {
    shown.push_char(if c.is_unsafe_to_print() { '?' } else { c })
  }

  :bad(shown, expected)
}
