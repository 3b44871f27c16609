// Reads a length of time, such as "30", "1.5s", "1m30s" or "2 minutes and 5 seconds".
import time
import ./time_text {
  digits, has_digit_at, has_letter_at, is_text_of, letters, max_time_size, text_of, within_limit,
}

part proofs/written_length

const between_parts = ascii_set(" ,")

// Whether `text` begins with a number that's joined to the rest of a date or of a time of day.
pub spec fn begins_with_part_of_date(text: [u8]) -> Bool {
  joint = text.skip(0, digits)
  text.get(joint) is some('-' | ':' | '/')
    and (text.get(joint + 1) is some('0'..='9')
      or (text.get(joint + 1) == 'w' and text.get(joint + 2) is some('0'..='9'))
      or has_month_at(text, joint + 1))
}

spec fn has_month_at(text: [u8], at: Int) -> Bool {
  any name in time.month_names {
    any size in 3..=name.size { spells_month(text, at, name, size) }
  }
}

// Whether the first `size` letters of `name` are a word at `at`, or have a T and a time after them.
spec fn spells_month(text: [u8], at: Int, name: Str, size: Int) -> Bool {
  require 0 <= size <= name.size

  end = at + size
  end < max_time_size
    and appears_at(text, name.bytes[..size].lower_ascii(), at)
    and (text.get(end) is not some('a'..='z')
      or (text.get(end) == 't' and text.get(end + 1) is some('0'..='9')))
}

// If `text` begins with a whole number and at most one word, and nothing after them could go on
// with the time, returns those two and where they end.
pub spec fn simple_length(text: [u8]) -> ([u8], [u8], Int)? {
  number_end = text.skip(0, digits)
  word_start = text.skip(number_end, " ")
  has_micro_sign = text[word_start..] is [0xc2, 0xb5, ..] | [0xce, 0xbc, ..]
  end = text.skip(if has_micro_sign { word_start + 2 } else { word_start }, letters)
  may_go_on = match text.get(end) {
    some('0'..='9' | ' ' | ',' | '-' | ':' | '/') => true
    some('.') => text.get(end + 1) is some('0'..='9')
    else => false
  }

  if number_end == 0 or end >= max_time_size or may_go_on { return none }
  (text[..number_end], text[word_start..end], end)
}

// The unit of a simple length that ends at `end`. Letters that are apart from the number have none
// if they're only the start of a word.
pub spec fn unit_of(window: [u8], number: [u8], word: [u8], end: Int) -> F64? {
  goes_on = window.get(end) is some('_' | '=')
    or has_letter_at(window, if window.get(end) == '-' { end + 1 } else { end })
  if end > number.size + word.size and goes_on { none } else { unit_seconds(word) }
}

// A number with no known unit is in seconds.
pub spec fn length_of(count: F64, unit: F64?) -> Duration {
  from_seconds(if unit is some(seconds) { count * seconds } else { count })
}

// Reads the length that the `window` begins with. A number by itself is in seconds.
pub fn parse_length(window: [u8]) -> Duration? {
  claim if begins_with_part_of_date(within_limit(window)) { result is none }
  claim if simple_length(within_limit(window)) is some((number, word, end))
      and number.to_float() is some(count) {
    result == length_of(count, unit_of(window, number, word, end))
  }

  text = text_of(window)
  proof if begins_with_part_of_date(within_limit(window)) { date_is_kept(window, text) }

  proof if simple_length(within_limit(window)) is not none { length_is_kept(window, text) }

  var at: Size = 0
  first = try eat_number(text, edit at)
  prove if begins_with_part_of_date(text) { at == text.skip(0, digits) }
  prove if simple_length(text) is some((number, _, _)) {
    number == text[..at] and number.to_float() is some(count) and identical(count, first)
  }

  if is_joined_to_more(text, at) { return none }

  // `sum` also has the parts that only count if another follows, as the 2m of "1h, 2m30s" does.
  var total = from_seconds(first), sum = 0s, count = first
  spec first_end = at
  loop {
    invariant if simple_length(text) is not none {
      at == first_end and total == from_seconds(first) and sum == 0s and identical(count, first)
    }

    sum += from_seconds(count * (eat_unit(text, edit at) else return total))
    may_be_next_word = text[..at].has(' ') or text[..at].has(',')
    prove if simple_length(text) is some((number, word, end)) {
      at == end and may_be_next_word == (end > number.size + word.size)
    }

    if may_be_next_word and word_goes_on(window, at) { return total }
    if not (may_be_next_word and has_digit_at(text, at)) { total = sum }

    at = text.skip(at, between_parts)
    if text[at..].starts_with("and") { at = text.skip(at + "and".size, between_parts) }
    count = eat_number(text, edit at) else return total
  }
}

// Whether the letters before `at` are only the start of a word, as in "détails" or "us-east-1".
fn word_goes_on(text: [u8], at: Size) -> Bool {
  match text.get(at) {
    some('_' | '=') => true
    some('-') => has_letter_at(text, at + 1)
    else => has_letter_at(text, at)
  }
}

// Whether the number before `end` is only a part of something, such as 14:30, 1,500 or 06-Jan.
fn is_joined_to_more(text: [u8], end: Size) -> Bool {
  match text.get(end) {
    some(',') => has_digit_at(text, end + 1)
    some('-' | ':' | '/') => has_digit_at(text, end + 1) or has_month_or_week_at(text, end + 1)
    else => false
  }
}

// A week is written as in ISO 8601's 2027-W01, and a T may join a month to a time of day.
fn has_month_or_week_at(text: [u8], at: Size) -> Bool {
  claim if has_month_at(text, at) { result }

  end = text.skip(at, letters)
  word = text[at..end]
  prove every name in time.month_names {
    every size in 3..=name.size {
      if spells_month(text, at, name, size) {
        word == name.bytes[..size].lower_ascii()
          or (has_digit_at(text, end)
            and word.strip_suffix("t") == name.bytes[..size].lower_ascii())
      }
    }
  }

  is_month(word)
    or (has_digit_at(text, end) and (word == "w" or is_month(word.strip_suffix("t") else word)))
}

// The name may be cut short, as in "sep" or "sept".
fn is_month(word: [u8]) -> Bool {
  claim every name in time.month_names {
    every size in 3..=name.size {
      if word == name.bytes[..size].lower_ascii() { result }
    }
  }

  word.size >= 3
    and time.month_names.any(name => name.bytes.first_items(word.size).equals_no_case_ascii(word))
}

// A point with no digit after it ends the sentence, and isn't part of the number.
fn eat_number(text: [u8], edit at: Size) -> F64? {
  if not has_digit_at(text, at) { return none }
  start = at
  at = text.skip(at, digits)
  if text.get(at) == '.' and has_digit_at(text, at + 1) { at = text.skip(at + 1, digits) }
  text[start..at].to_float()
}

// Its letters may begin with the micro sign, or with the Greek letter that looks the same.
fn eat_unit(text: [u8], edit at: Size) -> F64? {
  start = text.skip(at, " ")
  has_micro_sign = text[start..].starts_with("\u{b5}") or text[start..].starts_with("\u{3bc}")
  at = text.skip(if has_micro_sign { start + 2 } else { start }, letters)
  unit_seconds(text[start..at])
}

// Returns the unit's length in seconds, since a Duration can't hold a nanosecond.
fn unit_seconds(name: [u8]) -> F64? {
  match try name.utf8() {
    "" => none
    "millisecond" | "milliseconds" | "millis" | "msecs" => 1e-3
    "microsecond" | "microseconds" => 1e-6
    "ns" => 1e-9
    word => time.parse_duration("1{word}")?.float_seconds()
  }
}

// A wait that's too long for a Duration is as good as forever.
fn from_seconds(seconds: F64) -> Duration { Duration.from_float_seconds(seconds) else forever }
