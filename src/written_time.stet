// Reads one time that a command has written, which is a length or a date.
import scan
import time

// How many bytes of a time are read, not counting its lead-in. The longest form of date takes 33.
pub const value_size = 128

const digits = ascii_set("0123456789")
const letters = ascii_set_where(c => c is 'a'..='z')
const between_parts = ascii_set(" ,")

const date_and_time_size = "2027-01-06t09:00:00".size
const zoneless_http_date_size = "wed jan  6 09:00:00 2027".size

pub type Request = length(Duration) | until(Moment)

// Reads the time at the start of `value`, and ignores whatever follows it. `value` is the next
// `value_size` bytes of the output in lower case, or fewer at its end.
pub fn parse_request(value: [u8], now: Moment) -> Request? {
  (line, _) = without_cut_word(value).cut('\n')
  if (parse_http_date(line, now) else parse_timestamp(line)) is some(moment) {
    return :until(moment)
  }

  :length(try parse_length(line.utf8_lossy()))
}

// Drops a word that `value_size` may have cut short, since the "m" of "more" would be a unit.
fn without_cut_word(value: [u8]) -> [u8] {
  if value.size < value_size { return value }
  value[..value.find_last_where(byte => not letters.has(byte)).map(at => at + 1) else 0]
}

fn parse_http_date(line: [u8], now: Moment) -> Moment? {
  zoneless = line.first_items(zoneless_http_date_size)
  if time.parse_http(zoneless, now) is some(moment) {
    // This form means GMT, but git writes one like it that goes on to name another zone.
    rest = line[zoneless.size..].trim_start()
    may_name_zone = match rest.first() {
      some('a'..='z' | '0'..='9') => true
      some('+' | '-') => has_digit_at(rest, 1)
      else => false
    }

    return if may_name_zone { none } else { moment }
  }

  zone_start = try line.find_bytes("gmt")
  time.parse_http(line[..zone_start + 3], now)
}

// A timestamp's end is found by its shape, since the punctuation in it may also follow it.
fn parse_timestamp(line: [u8]) -> Moment? {
  has_fraction = (try line.get(date_and_time_size)) == '.'
  end = if has_fraction { line.skip(date_and_time_size + 1, digits) } else { date_and_time_size }
  time.parse(concat([line[..end], try leading_zone(line[end..])]))
}

// Returns the zone that `text` begins with, as RFC 3339 writes it.
fn leading_zone(text: [u8]) -> [u8]? {
  if text.starts_with("z") or text.starts_with(" utc") { return "z".bytes }
  if text.first() is not some('+' | '-') { return none }

  end = text.skip(1, digits)
  has_minutes = end == "+01".size and text.get(end) == ':' and has_digit_at(text, end + 1)
  text[..if has_minutes { text.skip(end + 1, digits) } else { end }]
}

// Reads "30", "1.5s", "1m30s" or "2 minutes and 5 seconds". A number by itself is in seconds.
fn parse_length(text: Str) -> Duration? {
  var scanner = scan.new(text)
  first = try eat_number(edit scanner)
  if is_joined_to_more(scanner.rest) { return none }
  unit = eat_unit(edit scanner) else return from_seconds(first)

  var total = from_seconds(first * unit)
  loop {
    scanner.skip_while(between_parts)
    _ = scanner.eat("and ")
    count = eat_number(edit scanner) else return total
    total += from_seconds(count * (eat_unit(edit scanner) else return total))
  }
}

// Whether the number before `rest` is only a part of something, such as 14:30, 1,500 or 06-Jan.
fn is_joined_to_more(rest: Str) -> Bool {
  match rest.get(0) {
    some(',') => has_digit_at(rest, 1)
    some('-' | ':' | '/') => has_digit_at(rest, 1) or begins_with_month_or_week(rest[1..])
    else => false
  }
}

// A week is written as in ISO 8601's 2027-W01, and a T may join a month to a time of day.
fn begins_with_month_or_week(text: Str) -> Bool {
  word = text[..text.skip(0, letters)]
  is_month(word)
    or (has_digit_at(text, word.size) and (word == "w" or is_month(word.trim_suffix("t"))))
}

// The name may be cut short, as in "sep" or "sept".
fn is_month(word: Str) -> Bool {
  word.size >= 3
    and time.month_names.any(name => name.first_bytes(word.size).equals_no_case_ascii(word))
}

// A point with no digit after it ends the sentence, and isn't part of the number.
fn eat_number(edit scanner: scan.Scanner) -> F64? {
  start = scanner.offset()
  if scanner.eat_while(digits).is_empty() { return none }
  if has_digit_at(scanner.rest, 1) and scanner.eat(".") { scanner.skip_while(digits) }
  scanner.text_since(start).to_float()
}

// Returns the unit's length in seconds, since a Duration can't hold a nanosecond.
fn eat_unit(edit scanner: scan.Scanner) -> F64? {
  scanner.skip_while(" ")
  match scanner.eat_while(letters) {
    "" => none
    "millisecond" | "milliseconds" | "millis" | "msecs" => 1e-3
    "microsecond" | "microseconds" => 1e-6
    "ns" => 1e-9
    word => time.parse_duration("1{word}")?.float_seconds()
  }
}

// A wait that's too long for a Duration is as good as forever.
fn from_seconds(seconds: F64) -> Duration { Duration.from_float_seconds(seconds) else forever }

fn has_digit_at(text: [u8], at: Size) -> Bool { text.get(at) is some('0'..='9') }
