// Reads a length of time, such as "30", "1.5s", "1m30s" or "2 minutes and 5 seconds".
import time
import ./time_text {
  digits, has_digit_at, has_letter_at, is_text_of, letters, max_time_size, text_of, within_limit,
}

part proofs/written_length

const between_parts = ascii_set(" ,")

// A number and the letters after it, such as the "30s" of "1m30s". `unit` is in seconds, and is
// none if the letters name no unit.
data Part { count: F64, count_end: Size, unit: F64?, end: Size }

// What letters that spell a unit really are, to judge by what's around them.
type Letters =
  | unit
  | start_of_word         // as in "30 détails"
  | unit_if_part_follows  // The m is one in "1h, 2m30s", but not in "30 m5.large".

// Whether `text` begins with a number that's joined to the rest of a date or of a time of day.
pub spec fn begins_with_part_of_date(text: [u8]) -> Bool {
  joint = text.skip(0, digits)
  text.get(joint) is some('-' | ':' | '/')
    and (text.get(joint + 1) is some('0'..='9')
      or (text.get(joint + 1) == 'w' and text.get(joint + 2) is some('0'..='9'))
      or has_month_at(text, joint + 1))
}

spec fn has_month_at(text: [u8], at: Int) -> Bool {
  any name in time.month_names {
    any size in 3..=name.size { spells_month(text, at, name, size) }
  }
}

// Whether the first `size` letters of `name` are a word at `at`, or have a T and a time after them.
spec fn spells_month(text: [u8], at: Int, name: Str, size: Int) -> Bool {
  require 0 <= size <= name.size

  end = at + size
  end < max_time_size
    and appears_at(text, name.bytes[..size].lower_ascii(), at)
    and (text.get(end) is not some('a'..='z')
      or (text.get(end) == 't' and text.get(end + 1) is some('0'..='9')))
}

// If `text` begins with a whole number and at most one word, and nothing after them could go on
// with the time, returns those two and where they end.
pub spec fn simple_length(text: [u8]) -> ([u8], [u8], Int)? {
  number_end = text.skip(0, digits)
  word_start = text.skip(number_end, " ")
  has_micro_sign = text[word_start..] is [0xc2, 0xb5, ..] | [0xce, 0xbc, ..]
  end = text.skip(if has_micro_sign { word_start + 2 } else { word_start }, letters)
  may_go_on = match text.get(end) {
    some('0'..='9' | ' ' | ',' | '-' | ':' | '/') => true
    some('.') => text.get(end + 1) is some('0'..='9')
    else => false
  }

  if number_end == 0 or end >= max_time_size or may_go_on { return none }
  (text[..number_end], text[word_start..end], end)
}

// The unit of a simple length that ends at `end`. Letters that are apart from the number have none
// if they're only the start of a word.
pub spec fn unit_of(window: [u8], number: [u8], word: [u8], end: Int) -> F64? {
  goes_on = window.get(end) is some('_' | '=')
    or has_letter_at(window, if window.get(end) == '-' { end + 1 } else { end })
  if end > number.size + word.size and goes_on { none } else { unit_seconds(word) }
}

// A number with no known unit is in seconds.
pub spec fn length_of(count: F64, unit: F64?) -> Duration {
  from_seconds(if unit is some(seconds) { count * seconds } else { count })
}

// Reads the length that the `window` begins with. A number by itself is in seconds.
pub fn parse_length(window: [u8]) -> Duration? {
  claim if begins_with_part_of_date(within_limit(window)) { result is none }
  claim if simple_length(within_limit(window)) is some((number, word, end))
      and number.to_float() is some(count) {
    result == length_of(count, unit_of(window, number, word, end))
  }

  text = text_of(window)
  proof if begins_with_part_of_date(within_limit(window)) { date_is_kept(window, text) }
  proof if simple_length(within_limit(window)) is not none { length_is_kept(window, text) }

  var part = try part_at(text, 0)
  prove if simple_length(text) is some((number, word, end)) {
    part.count_end == number.size and part.end == end and identical(part.unit, unit_seconds(word))
  }

  if is_joined_to_more(text, part.count_end) { return none }

  // `length` is the answer so far. `sum` also has the parts that only count if another follows.
  var length = from_seconds(part.count), sum = 0s
  spec first = part
  while part.unit is some(seconds) {
    invariant if simple_length(text) is not none {
      identical(part, first) and length == from_seconds(first.count) and sum == 0s
    }

    decreases text.size - part.end

    sum += from_seconds(part.count * seconds)
    match judge_letters(window, part.end) {
      :unit => length = sum
      :start_of_word => break
      :unit_if_part_follows => {}
    }

    part = part_at(text, skip_separator(text, part.end)) else break
  }

  length
}

fn part_at(text: [u8], start: Size) -> Part? {
  claim if result is some(part) { start < part.end <= text.size }

  if not has_digit_at(text, start) { return none }
  count_end = skip_number(text, start)
  unit_start = text.skip(count_end, " ")
  end = skip_unit(text, unit_start)
  count = try text[start..count_end].to_float()
  Part { count, count_end, unit: unit_seconds(text[unit_start..end]), end }
}

// Judges the letters before `end`. Until a length's first space or comma, no other word can begin.
fn judge_letters(window: [u8], end: Size) -> Letters {
  if not (window[..end].has(' ') or window[..end].has(',')) { return :unit }
  if word_goes_on(window, end) { return :start_of_word }
  if has_digit_at(window, end) { :unit_if_part_follows } else { :unit }
}

// Whether the letters before `at` are only the start of a word, as in "détails" or "us-east-1".
fn word_goes_on(window: [u8], at: Size) -> Bool {
  match window.get(at) {
    some('_' | '=') => true
    some('-') => has_letter_at(window, at + 1)
    else => has_letter_at(window, at)
  }
}

// Whether the number before `end` is only a part of something, such as 14:30, 1,500 or 06-Jan.
fn is_joined_to_more(text: [u8], end: Size) -> Bool {
  match text.get(end) {
    some(',') => has_digit_at(text, end + 1)
    some('-' | ':' | '/') => has_digit_at(text, end + 1) or has_month_or_week_at(text, end + 1)
    else => false
  }
}

// A week is written as in ISO 8601's 2027-W01, and a T may join a month to a time of day.
fn has_month_or_week_at(text: [u8], at: Size) -> Bool {
  claim if has_month_at(text, at) { result }

  end = text.skip(at, letters)
  word = text[at..end]
  prove every name in time.month_names {
    every size in 3..=name.size {
      if spells_month(text, at, name, size) {
        word == name.bytes[..size].lower_ascii()
          or (has_digit_at(text, end)
            and word.strip_suffix("t") == name.bytes[..size].lower_ascii())
      }
    }
  }

  is_month(word)
    or (has_digit_at(text, end) and (word == "w" or is_month(word.strip_suffix("t") else word)))
}

// The name may be cut short, as in "sep" or "sept".
fn is_month(word: [u8]) -> Bool {
  claim every name in time.month_names {
    every size in 3..=name.size {
      if word == name.bytes[..size].lower_ascii() { result }
    }
  }

  word.size >= 3
    and time.month_names.any(name => name.bytes.first_items(word.size).equals_no_case_ascii(word))
}

// A point with no digit after it ends the sentence, and isn't part of the number.
fn skip_number(text: [u8], start: Size) -> Size {
  end = text.skip(start, digits)
  if text.get(end) == '.' and has_digit_at(text, end + 1) {
    text.skip(end + 1, digits)
  } else {
    end
  }
}

// Its letters may begin with the micro sign, or with the Greek letter that looks the same.
fn skip_unit(text: [u8], start: Size) -> Size {
  has_micro_sign = text[start..].starts_with("\u{b5}") or text[start..].starts_with("\u{3bc}")
  text.skip(if has_micro_sign { start + 2 } else { start }, letters)
}

fn skip_separator(text: [u8], start: Size) -> Size {
  end = text.skip(start, between_parts)
  if text[end..].starts_with("and") { text.skip(end + "and".size, between_parts) } else { end }
}

// Returns the unit's length in seconds, since a Duration can't hold a nanosecond.
fn unit_seconds(name: [u8]) -> F64? {
  match try name.utf8() {
    "" => none
    "millisecond" | "milliseconds" | "millis" | "msecs" => 1e-3
    "microsecond" | "microseconds" => 1e-6
    "ns" => 1e-9
    word => time.parse_duration("1{word}")?.float_seconds()
  }
}

// A wait that's too long for a Duration is as good as forever.
fn from_seconds(seconds: F64) -> Duration { Duration.from_float_seconds(seconds) else forever }
