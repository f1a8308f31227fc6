// Lengths of time and the penalty for leaving late, which are all in whole seconds.

pub const max_span = 24 * 60 * 60

// A length of time that the chief typed.
pub type Span = Int where 1 <= it <= max_span

// A time on the stop's clock, which starts at check-in. The bound is beyond any two Moments.
pub type Elapsed = Int where 0 <= it <= 1 << 42

// The figures that the rally and the car set for a stop.
pub data Terms {
  limit: Span = 30 * 60,
  penalty_per_minute: Span = 10,
  jack: Span = 20,  // How long it takes to raise the car, or to lower it.
}

pub fn Terms.penalty(self, leaving_at: Elapsed) -> Int {
  // **The penalty.** Leaving within the limit is free, and each minute begun after it is charged.
  claim (result == 0) == (leaving_at <= @limit)
  claim every minute in 1..1 << 42 {
    if @limit + 60 * (minute - 1) < leaving_at <= @limit + 60 * minute {
      result == minute * @penalty_per_minute
    }
  }

  if leaving_at <= @limit { return 0 }
  (leaving_at - @limit).ceil_div(60) * @penalty_per_minute
}

// When a job that's under way is expected to end. Once it has overrun, and until the chief says how
// long it will take, that's its next whole minute over.
pub fn expected_end(due: Elapsed, now: Elapsed) -> Elapsed {
  claim result > now and result >= due

  if now < due { due } else { now + 60 - (now - due) % 60 }
}

// Writes a time on the stop's clock, as in 04:30.
pub fn clock_text(seconds: Int) -> Text {
  "{(seconds / 60).zero_pad(2)}:{(seconds % 60).zero_pad(2)}"
}

// Reads "4m", "90s" or "4m30s".
pub fn parse_span(word: Str) -> Span? {
  (minutes, rest) = match word.cut('m') {
    (digits, some(after)) => (try parse_count(digits), after)
    (_, none) => (0, word)
  }

  seconds = if rest.is_empty() { 0 } else { try parse_count(try rest.strip_suffix("s")) }
  Span.of(minutes * 60 + seconds)
}

fn parse_count(digits: Str) -> u32? { u32.of(try digits.parse_digits(10)) }

// Writes a length of time as the chief would type it.
pub fn span_text(seconds: Int) -> Text {
  match (seconds / 60, seconds % 60) {
    (0, rest) => "{rest}s"
    (minutes, 0) => "{minutes}m"
    (minutes, rest) => "{minutes}m{rest}s"
  }
}

expect [0, 1_800, 1_801, 1_860, 1_861].map(at => Terms {}.penalty(at)) == [0, 0, 10, 10, 20]
expect parse_span("4m") == 240 and parse_span("90s") == 90 and parse_span("4m30s") == 270
expect parse_span(each("", "4", "m", "0s", "4m30", "-1s", "1441m", "4294967295m", "1s1m")) is none

test "a span reads back as it was written" (span: Span) {
  expect parse_span(span_text(span)) == span
}
