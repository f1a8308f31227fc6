// Why a command was refused. A refused command changes nothing.

pub type Refusal =
  | unknown
  | usage(form: Text)
  | bad(word: Text, expected: Text)
  | full(limit: Int, things: Text)

// The line that a console gets: a code for programs, and then a sentence for the chief.
pub fn Refusal.reply(self) -> Text {
  match self {
    :unknown => "ERR unknown: that isn't a command. Try HELP"
    :usage(form) => "ERR usage: {form}"
    :bad(word, expected) => "ERR bad: \"{word}\" isn't {expected}"
    :full(limit, things) => "ERR full: there's room for {limit} {things}"
  }
}
