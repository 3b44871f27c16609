// Reads a date, which is an RFC 3339 timestamp or an HTTP date.
import time
import ./time_text { digits, has_digit_at, max_time_size, text_of, within_limit }
import ./written_length { simple_length }

const date_and_time_size = "2027-01-06t09:00:00".size
const zoneless_http_date_size = "wed jan  6 09:00:00 2027".size

// Whether `text` begins with the shape of an RFC 3339 timestamp that ends at `end`.
pub spec fn has_timestamp(text: [u8], end: Int) -> Bool {
  if not date_and_time_size < end <= min(text.size, max_time_size - 1) { return false }
  zone_start = if text[date_and_time_size] == '.' {
    text.skip(date_and_time_size + 1, digits)
  } else {
    date_and_time_size
  }

  text[0] is '0'..='9'
    and not text[..end].has('\n')
    and zone_start < end
    and text[zone_start..end] is ['z']
      | ['+' | '-', '0'..='9', '0'..='9', ':', '0'..='9', '0'..='9']
    and text.get(end) is not some('a'..='z' | '0'..='9')
}

// Reads the date that the `window` begins with. `now` settles the century of a two-digit year.
pub fn parse_date(window: [u8], now: Moment) -> Moment? {
  claim if simple_length(within_limit(window)) is not none { result is none }
  claim every end in 0..=window.size {
    if has_timestamp(window, end) { result == time.parse(window[..end]) }
  }

  text = text_of(window)
  if has_digit_at(text, 0) { parse_timestamp(text) } else { parse_http_date(text, now) }
}

fn parse_http_date(text: [u8], now: Moment) -> Moment? {
  claim if has_digit_at(text, 0) { result is none }

  name_start = min(text.find_bytes("utc") else text.size, text.find_bytes("gmt") else text.size)
  if offset_after_name(text, name_start) is some(sign)
      and parse_before_zone(text[..name_start], now) is some(local) {
    return local - try time_ahead_of_utc(try offset_at(text, sign))
  }

  zoneless = text.first_items(zoneless_http_date_size)
  if time.parse_http(zoneless, now) is some(moment) {
    // This form means GMT, but git writes one like it that goes on to name another zone.
    rest = text[zoneless.size..].trim_start()
    may_name_zone = match rest.first() {
      some('a'..='z' | '0'..='9') => true
      some('+' | '-') => has_digit_at(rest, 1)
      else => false
    }

    return if may_name_zone { none } else { moment }
  }

  zone_start = try text.find_bytes("gmt")
  time.parse_http(text[..zone_start + 3], now)
}

// Reads an HTTP date that stops where its zone would begin, as if that were GMT.
fn parse_before_zone(date: [u8], now: Moment) -> Moment? {
  claim if has_digit_at(date, 0) or date.size == 0 { result is none }

  time.parse_http(concat([date, "gmt"]), now) else time.parse_http(date.trim_end(), now)
}

fn time_ahead_of_utc(offset: [u8]) -> Duration? {
  Moment.epoch() - try time.parse(concat(["1970-01-01t00:00:00", offset]))
}

// A timestamp's end is found by its shape, since the punctuation in it may also follow it.
fn parse_timestamp(text: [u8]) -> Moment? {
  claim if not has_digit_at(text, 0) { result is none }
  claim if simple_length(text) is not none { result is none }
  claim every size in 0..=text.size {
    if has_timestamp(text, size) { result == time.parse(text[..size]) }
  }

  has_fraction = (try text.get(date_and_time_size)) == '.'
  end = if has_fraction { text.skip(date_and_time_size + 1, digits) } else { date_and_time_size }
  time.parse(concat([text[..end], try zone_at(text, end)]))
}

// Returns the zone that begins at `at`, as RFC 3339 writes it.
fn zone_at(text: [u8], at: Size) -> [u8]? {
  match text[at..] {
    ['z', ..] => "z".bytes
    ['+' | '-', ..] => leading_offset(text[at..])
    [' ', ..] if has_offset_at(text, at + 1) => offset_at(text, at + 1)
    [' ', ..] if offset_after_name(text, at + 1) is some(sign) => offset_at(text, sign)
    [' ', ..] if text[at + 1..].starts_with("utc") => "z".bytes
    else => none
  }
}

// If UTC or GMT is at `at`, and an offset comes straight after it, returns where its sign is.
fn offset_after_name(text: [u8], at: Size) -> Size? {
  if not (text[at..].starts_with("utc") or text[at..].starts_with("gmt")) { return none }
  sign = at + "utc".size
  if has_offset_at(text, sign) { sign } else { none }
}

// Returns the sign that `text` begins with, its digits, and any minutes after a colon.
fn leading_offset(text: [u8]) -> [u8] {
  end = text.skip(1, digits)
  has_minutes = end == "+01".size and text.get(end) == ':' and has_digit_at(text, end + 1)
  text[..if has_minutes { text.skip(end + 1, digits) } else { end }]
}

// Whether an offset begins at `at`. A sign in the last byte that's read counts as one, since a
// digit may follow it.
fn has_offset_at(text: [u8], at: Size) -> Bool {
  text.get(at) is some('+' | '-') and (has_digit_at(text, at + 1) or at + 1 == max_time_size)
}

// Returns the offset whose sign is at `at`, if it's written as -05:00 or as -0500.
fn offset_at(text: [u8], at: Size) -> [u8]? {
  offset = leading_offset(text[at..])
  if offset is [_, _, _, ':', _, _] | [_, _, _, '0'..='9', _] { offset } else { none }
}
