// Lengths of time, which are all in whole seconds.

pub const max_span = 24 * 60 * 60

// A length of time that the chief typed.
pub type Span = Int where 1 <= it <= max_span

// Reads "4m", "90s" or "4m30s".
pub fn parse_span(word: Str) -> Span? {
  (minutes, rest) = match word.cut('m') {
    (digits, some(after)) => (try parse_count(digits), after)
    (_, none) => (0, word)
  }

  seconds = if rest.is_empty() { 0 } else { try parse_count(try rest.strip_suffix("s")) }
  Span.of(minutes * 60 + seconds)
}

fn parse_count(digits: Str) -> u32? { u32.of(try digits.parse_digits(10)) }

// Writes a length of time as the chief would type it.
pub fn span_text(seconds: Int) -> Text {
  match (seconds / 60, seconds % 60) {
    (0, rest) => "{rest}s"
    (minutes, 0) => "{minutes}m"
    (minutes, rest) => "{minutes}m{rest}s"
  }
}

expect parse_span("4m") == 240 and parse_span("90s") == 90 and parse_span("4m30s") == 270
expect parse_span(each("", "4", "m", "0s", "4m30", "-1s", "1441m", "4294967295m", "1s1m")) is none

test "a span reads back as it was written" (span: Span) {
  expect parse_span(span_text(span)) == span
}
