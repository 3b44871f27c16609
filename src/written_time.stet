// Reads one time that a command has written, which is a length or a date.
import time
import unicode

part proofs/written_time

// How many bytes of a time are read, not counting its lead-in. The longest form of date takes 39.
const time_size = 128

// With room after those for a hyphen and the longest letter, which may show that a word goes on.
pub const value_size = time_size + 5

const digits = ascii_set("0123456789")
const letters = ascii_set_where(c => c is 'a'..='z')
const between_parts = ascii_set(" ,")

const date_and_time_size = "2027-01-06t09:00:00".size
const zoneless_http_date_size = "wed jan  6 09:00:00 2027".size

pub type Request = length(Duration) | until(Moment)

// Whether `value` begins with a number that's joined to the rest of a date or of a time of day.
spec fn begins_with_part_of_date(value: [u8]) -> Bool {
  joint = value.skip(0, digits)
  value.get(joint) is some('-' | ':' | '/')
    and (value.get(joint + 1) is some('0'..='9')
      or (value.get(joint + 1) == 'w' and value.get(joint + 2) is some('0'..='9'))
      or has_month_at(value, joint + 1))
}

spec fn has_month_at(value: [u8], at: Int) -> Bool {
  any name in time.month_names {
    any size in 3..=name.size { spells_month(value, at, name, size) }
  }
}

// Whether the first `size` letters of `name` are a word at `at`, or have a T and a time after them.
spec fn spells_month(value: [u8], at: Int, name: Str, size: Int) -> Bool {
  require 0 <= size <= name.size

  end = at + size
  end < time_size
    and appears_at(value, name.bytes[..size].lower_ascii(), at)
    and (value.get(end) is not some('a'..='z')
      or (value.get(end) == 't' and value.get(end + 1) is some('0'..='9')))
}

// Whether `value` begins with the shape of an RFC 3339 timestamp that ends at `end`.
spec fn has_timestamp(value: [u8], end: Int) -> Bool {
  if not date_and_time_size < end <= min(value.size, time_size - 1) { return false }
  zone_start = if value[date_and_time_size] == '.' {
    value.skip(date_and_time_size + 1, digits)
  } else {
    date_and_time_size
  }

  value[0] is '0'..='9'
    and not value[..end].has('\n')
    and zone_start < end
    and value[zone_start..end] is ['z']
      | ['+' | '-', '0'..='9', '0'..='9', ':', '0'..='9', '0'..='9']
    and value.get(end) is not some('a'..='z' | '0'..='9')
}

// If `value` begins with a whole number and at most one word, and nothing after them could go on
// with the time, returns those two and where they end.
spec fn simple_length(value: [u8]) -> ([u8], [u8], Int)? {
  number_end = value.skip(0, digits)
  word_start = value.skip(number_end, " ")
  has_micro_sign = value[word_start..] is [0xc2, 0xb5, ..] | [0xce, 0xbc, ..]
  end = value.skip(if has_micro_sign { word_start + 2 } else { word_start }, letters)
  may_go_on = match value.get(end) {
    some('0'..='9' | ' ' | ',' | '-' | ':' | '/') => true
    some('.') => value.get(end + 1) is some('0'..='9')
    else => false
  }

  if number_end == 0 or end >= time_size or may_go_on { return none }
  (value[..number_end], value[word_start..end], end)
}

// The unit of a simple length that ends at `end`. Letters that are apart from the number have none
// if they're only the start of a word.
spec fn unit_of(value: [u8], number: [u8], word: [u8], end: Int) -> F64? {
  goes_on = value.get(end) is some('_' | '=')
    or has_letter_at(value, if value.get(end) == '-' { end + 1 } else { end })
  if end > number.size + word.size and goes_on { none } else { unit_seconds(word) }
}

// A number with no known unit is in seconds.
spec fn length_of(count: F64, unit: F64?) -> Duration {
  from_seconds(if unit is some(seconds) { count * seconds } else { count })
}

// Reads the time at the start of `value`, and ignores whatever follows it. `value` is the next
// `value_size` bytes of the output in lower case, or fewer at its end.
pub fn parse_request(value: [u8], now: Moment) -> Request? {
  spec written = value.first_items(time_size)

  // A part of a date or of a time of day is never taken for a number of seconds.
  claim if begins_with_part_of_date(written) { result is not some(:length(_)) }

  // A valid timestamp is read as it's written, whatever punctuation follows it.
  claim every end in 0..=value.size {
    if has_timestamp(value, end) and time.parse(value[..end]) is some(moment) {
      result == :until(moment)
    }
  }

  // A whole number is multiplied by the unit that its whole word names.
  claim if simple_length(written) is some((number, word, end))
      and number.to_float() is some(count) {
    result == :length(length_of(count, unit_of(value, number, word, end)))
  }

  (line, _) = without_cut_word(value.first_items(time_size)).cut('\n')
  proof if begins_with_part_of_date(written) { date_is_kept(written, line) }
  proof if simple_length(written) is not none { length_is_kept(written, line) }
  prove every end in 0..=value.size {
    if has_timestamp(value, end) { has_timestamp(line, end) and line[..end] == value[..end] }
  }

  if (parse_http_date(line, now) else parse_timestamp(line)) is some(moment) {
    return :until(moment)
  }

  :length(try parse_length(line, value))
}

// Drops a word that `time_size` may have cut short, since the "m" of "more" would be a unit.
fn without_cut_word(value: [u8]) -> [u8] {
  claim result.is_prefix_of(value)
  claim every at in result.size..value.size { value.size >= time_size and value[at] is 'a'..='z' }

  if value.size < time_size { return value }
  value[..value.find_last_where(byte => not letters.has(byte)).map(at => at + 1) else 0]
}

fn parse_http_date(line: [u8], now: Moment) -> Moment? {
  claim if has_digit_at(line, 0) { result is none }

  word_start = min(line.find_bytes("utc") else line.size, line.find_bytes("gmt") else line.size)
  word_end = word_start + "gmt".size
  if has_offset_at(line, word_end) and parse_before_zone(line[..word_start], now) is some(local) {
    return local - try time_ahead_of_utc(try offset_at(line, word_end))
  }

  zoneless = line.first_items(zoneless_http_date_size)
  if time.parse_http(zoneless, now) is some(moment) {
    // This form means GMT, but git writes one like it that goes on to name another zone.
    rest = line[zoneless.size..].trim_start()
    may_name_zone = match rest.first() {
      some('a'..='z' | '0'..='9') => true
      some('+' | '-') => has_digit_at(rest, 1)
      else => false
    }

    return if may_name_zone { none } else { moment }
  }

  zone_start = try line.find_bytes("gmt")
  time.parse_http(line[..zone_start + 3], now)
}

// Reads an HTTP date that stops where its zone would begin, as if that were GMT.
fn parse_before_zone(date: [u8], now: Moment) -> Moment? {
  claim if has_digit_at(date, 0) or date.size == 0 { result is none }

  time.parse_http(concat([date, "gmt"]), now) else time.parse_http(date.trim_end(), now)
}

fn time_ahead_of_utc(offset: [u8]) -> Duration? {
  Moment.epoch() - try time.parse(concat(["1970-01-01t00:00:00", offset]))
}

// A timestamp's end is found by its shape, since the punctuation in it may also follow it.
fn parse_timestamp(line: [u8]) -> Moment? {
  claim if simple_length(line) is not none { result is none }
  claim every size in 0..=line.size {
    if has_timestamp(line, size) { result == time.parse(line[..size]) }
  }

  has_fraction = (try line.get(date_and_time_size)) == '.'
  end = if has_fraction { line.skip(date_and_time_size + 1, digits) } else { date_and_time_size }
  time.parse(concat([line[..end], try zone_at(line, end)]))
}

// Returns the zone that begins at `at`, as RFC 3339 writes it.
fn zone_at(line: [u8], at: Size) -> [u8]? {
  text = line[at..]
  word_end = at + " utc".size
  if (text.starts_with(" utc") or text.starts_with(" gmt")) and has_offset_at(line, word_end) {
    return offset_at(line, word_end)
  }

  if text.starts_with(" ") and has_offset_at(line, at + 1) { return offset_at(line, at + 1) }
  if text.starts_with("z") or text.starts_with(" utc") { return "z".bytes }
  if text.first() is some('+' | '-') { leading_offset(text) } else { none }
}

// Returns the sign that `text` begins with, its digits, and any minutes after a colon.
fn leading_offset(text: [u8]) -> [u8] {
  end = text.skip(1, digits)
  has_minutes = end == "+01".size and text.get(end) == ':' and has_digit_at(text, end + 1)
  text[..if has_minutes { text.skip(end + 1, digits) } else { end }]
}

// Whether an offset begins at `at`. A sign in the last byte that's read counts as one, since a
// digit may follow it.
fn has_offset_at(line: [u8], at: Size) -> Bool {
  line.get(at) is some('+' | '-') and (has_digit_at(line, at + 1) or at + 1 == time_size)
}

// Returns the offset whose sign is at `at`, if it's written as -05:00 or as -0500.
fn offset_at(line: [u8], at: Size) -> [u8]? {
  offset = leading_offset(line[at..])
  if offset is [_, _, _, ':', _, _] | [_, _, _, '0'..='9', _] { offset } else { none }
}

// Reads "30", "1.5s", "1m30s" or "2 minutes and 5 seconds". A number by itself is in seconds.
// `value` is `text` with what comes after it.
fn parse_length(text: [u8], value: [u8]) -> Duration? {
  claim if begins_with_part_of_date(text) { result is none }
  claim if simple_length(text) is some((number, word, end)) and number.to_float() is some(count) {
    result == length_of(count, unit_of(value, number, word, end))
  }

  var at: Size = 0
  first = try eat_number(text, edit at)
  prove if begins_with_part_of_date(text) { at == text.skip(0, digits) }
  prove if simple_length(text) is some((number, _, _)) {
    number == text[..at] and number.to_float() is some(count) and identical(count, first)
  }

  if is_joined_to_more(text, at) { return none }

  // `sum` also has the parts that only count if another follows, as the 2m of "1h, 2m30s" does.
  var total = from_seconds(first), sum = 0s, count = first
  spec first_end = at
  loop {
    invariant if simple_length(text) is not none {
      at == first_end and total == from_seconds(first) and sum == 0s and identical(count, first)
    }

    sum += from_seconds(count * (eat_unit(text, edit at) else return total))
    may_be_next_word = text[..at].has(' ') or text[..at].has(',')
    prove if simple_length(text) is some((number, word, end)) {
      at == end and may_be_next_word == (end > number.size + word.size)
    }

    if may_be_next_word and word_goes_on(value, at) { return total }
    if not (may_be_next_word and has_digit_at(text, at)) { total = sum }

    at = text.skip(at, between_parts)
    if text[at..].starts_with("and") { at = text.skip(at + "and".size, between_parts) }
    count = eat_number(text, edit at) else return total
  }
}

// Whether the letters before `at` are only the start of a word, as in "détails" or "us-east-1".
fn word_goes_on(text: [u8], at: Size) -> Bool {
  match text.get(at) {
    some('_' | '=') => true
    some('-') => has_letter_at(text, at + 1)
    else => has_letter_at(text, at)
  }
}

// Whether the number before `end` is only a part of something, such as 14:30, 1,500 or 06-Jan.
fn is_joined_to_more(text: [u8], end: Size) -> Bool {
  match text.get(end) {
    some(',') => has_digit_at(text, end + 1)
    some('-' | ':' | '/') => has_digit_at(text, end + 1) or has_month_or_week_at(text, end + 1)
    else => false
  }
}

// A week is written as in ISO 8601's 2027-W01, and a T may join a month to a time of day.
fn has_month_or_week_at(text: [u8], at: Size) -> Bool {
  claim if has_month_at(text, at) { result }

  end = text.skip(at, letters)
  word = text[at..end]
  prove every name in time.month_names {
    every size in 3..=name.size {
      if spells_month(text, at, name, size) {
        word == name.bytes[..size].lower_ascii()
          or (has_digit_at(text, end)
            and word.strip_suffix("t") == name.bytes[..size].lower_ascii())
      }
    }
  }

  is_month(word)
    or (has_digit_at(text, end) and (word == "w" or is_month(word.strip_suffix("t") else word)))
}

// The name may be cut short, as in "sep" or "sept".
fn is_month(word: [u8]) -> Bool {
  claim every name in time.month_names {
    every size in 3..=name.size {
      if word == name.bytes[..size].lower_ascii() { result }
    }
  }

  word.size >= 3
    and time.month_names.any(name => name.bytes.first_items(word.size).equals_no_case_ascii(word))
}

// A point with no digit after it ends the sentence, and isn't part of the number.
fn eat_number(text: [u8], edit at: Size) -> F64? {
  if not has_digit_at(text, at) { return none }
  start = at
  at = text.skip(at, digits)
  if text.get(at) == '.' and has_digit_at(text, at + 1) { at = text.skip(at + 1, digits) }
  text[start..at].to_float()
}

// Its letters may begin with the micro sign, or with the Greek letter that looks the same.
fn eat_unit(text: [u8], edit at: Size) -> F64? {
  start = text.skip(at, " ")
  has_micro_sign = text[start..].starts_with("\u{b5}") or text[start..].starts_with("\u{3bc}")
  at = text.skip(if has_micro_sign { start + 2 } else { start }, letters)
  unit_seconds(text[start..at])
}

// Returns the unit's length in seconds, since a Duration can't hold a nanosecond.
fn unit_seconds(name: [u8]) -> F64? {
  match try name.utf8() {
    "" => none
    "millisecond" | "milliseconds" | "millis" | "msecs" => 1e-3
    "microsecond" | "microseconds" => 1e-6
    "ns" => 1e-9
    word => time.parse_duration("1{word}")?.float_seconds()
  }
}

// A wait that's too long for a Duration is as good as forever.
fn from_seconds(seconds: F64) -> Duration { Duration.from_float_seconds(seconds) else forever }

fn has_digit_at(text: [u8], at: Size) -> Bool { text.get(at) is some('0'..='9') }

fn has_letter_at(text: [u8], at: Int) -> Bool {
  text.decode_char(at) is some((char, _)) and unicode.is_letter(char)
}
