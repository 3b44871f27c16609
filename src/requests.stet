// Finds the waits that a command asks for in its error output, as in "Retry-After: 30".
import scan
import time
import ./classes { Delay }
import ./phrases { Phrase }

const standard_marker: Phrase = "Retry-After:"

// How many bytes of a time are read, not counting its lead-in. The longest form of date takes 33.
const value_size = 128

const lead_in = ascii_set(" \t:=\"'")
const digits = ascii_set("0123456789")
const letters = ascii_set_where(c => c is 'a'..='z')
const between_parts = ascii_set(" ,")

const date_and_time_size = "2027-01-06t09:00:00".size
const zoneless_http_date_size = "wed jan  6 09:00:00 2027".size

type Request = length(Duration) | until(Moment)

pub type Requests {
  markers: List<List<u8>>,
  // The end of the output, where a marker's time may not have arrived yet. Like the markers, it's
  // in lower case.
  unread: List<u8> = [],
  // Where to go on in `unread`, if a marker has been dropped before its time has all arrived.
  resume_at: Size? = none,
  began: Moment,  // settles the century of a two-digit year
  longest: Duration = 0s,
  latest: Moment? = none,
}

pub fn Requests.new(other_markers: [Phrase], now: Moment) -> Requests {
  markers = (other_markers + [standard_marker]).map(marker => marker.bytes.lower_ascii())
  Requests { markers, began: now }
}

pub fn Requests.add(edit self, piece: [u8]) {
  @unread.append(piece.lower_ascii())
  longest_marker = @markers.map(marker => marker.size).max() else panic("one marker is standard")
  @read_markers_before(max(@unread.size - longest_marker - value_size, 0), has_ended: false)
}

// Call this once the output has ended. Returns the shortest wait that honors every request.
pub fn Requests.finish(edit self, now: Moment) -> Delay {
  @read_markers_before(@unread.size, has_ended: true)
  max(@longest, if @latest is some(moment) { max(moment - now, 0s) } else { 0s })
}

fn Requests.read_markers_before(edit self, end: Size, has_ended: Bool) {
  var starts = List<Size>()
  if @resume_at.take() is some(at) { starts.push(@unread.skip(at, lead_in)) }
  for marker in @markers {
    var from = 0
    while @unread[from..].find_bytes(marker) is some(offset) and from + offset < end {
      start = @unread.skip(from + offset + marker.size, lead_in)
      starts.push(start)

      // A marker that ends inside that lead-in would only lead to the same time.
      from = start - marker.size + 1
    }
  }

  for start in starts {
    value = @unread[start..].first_items(value_size)
    if value.size < value_size and not has_ended {
      // Only a lead-in that runs into the last `value_size` bytes gets here, so there's just one.
      @resume_at = start - end
    } else if parse_request(without_cut_word(value), @began) is some(request) {
      @record(request)
    }
  }

  @unread.remove_range(0, end)
}

// Drops a word that `value_size` may have cut short, since the "m" of "more" would be a unit.
fn without_cut_word(value: [u8]) -> [u8] {
  if value.size < value_size { return value }
  value[..value.find_last_where(byte => not letters.has(byte)).map(at => at + 1) else 0]
}

fn Requests.record(edit self, request: Request) {
  match request {
    :length(length) => @longest = max(@longest, length)
    :until(moment) => @latest = max(@latest else moment, moment)
  }
}

// Reads the time at the start of `value`, and ignores whatever follows it.
fn parse_request(value: [u8], now: Moment) -> Request? {
  (line, _) = value.cut('\n')
  if (parse_http_date(line, now) else parse_timestamp(line)) is some(moment) {
    return :until(moment)
  }

  :length(try parse_length(line.utf8_lossy()))
}

fn parse_http_date(line: [u8], now: Moment) -> Moment? {
  zoneless = line.first_items(zoneless_http_date_size)
  if time.parse_http(zoneless, now) is some(moment) {
    // This form means GMT, but git writes one like it that goes on to name another zone.
    rest = line[zoneless.size..].trim_start()
    may_name_zone = match rest.first() {
      some('a'..='z' | '0'..='9') => true
      some('+' | '-') => has_digit_at(rest, 1)
      else => false
    }

    return if may_name_zone { none } else { moment }
  }

  zone_start = try line.find_bytes("gmt")
  time.parse_http(line[..zone_start + 3], now)
}

// A timestamp's end is found by its shape, since the punctuation in it may also follow it.
fn parse_timestamp(line: [u8]) -> Moment? {
  has_fraction = (try line.get(date_and_time_size)) == '.'
  end = if has_fraction { line.skip(date_and_time_size + 1, digits) } else { date_and_time_size }
  time.parse(concat([line[..end], try leading_zone(line[end..])]))
}

// Returns the zone that `text` begins with, as RFC 3339 writes it.
fn leading_zone(text: [u8]) -> [u8]? {
  if text.starts_with("z") or text.starts_with(" utc") { return "z".bytes }
  if text.first() is not some('+' | '-') { return none }

  end = text.skip(1, digits)
  has_minutes = end == "+01".size and text.get(end) == ':' and has_digit_at(text, end + 1)
  text[..if has_minutes { text.skip(end + 1, digits) } else { end }]
}

// Reads "30", "1.5s", "1m30s" or "2 minutes and 5 seconds". A number by itself is in seconds.
fn parse_length(text: Str) -> Duration? {
  var scanner = scan.new(text)
  first = try eat_number(edit scanner)
  if is_joined_to_more(scanner.rest) { return none }
  unit = eat_unit(edit scanner) else return from_seconds(first)

  var total = from_seconds(first * unit)
  loop {
    scanner.skip_while(between_parts)
    _ = scanner.eat("and ")
    count = eat_number(edit scanner) else return total
    total += from_seconds(count * (eat_unit(edit scanner) else return total))
  }
}

// Whether the number before `rest` is only a part of something, such as 14:30, 1,500 or 06-Jan.
fn is_joined_to_more(rest: Str) -> Bool {
  match rest.get(0) {
    some(',') => has_digit_at(rest, 1)
    some('-' | ':' | '/') => has_digit_at(rest, 1) or begins_with_month_or_week(rest[1..])
    else => false
  }
}

// A week is written as in ISO 8601's 2027-W01, and a T may join a month to a time of day.
fn begins_with_month_or_week(text: Str) -> Bool {
  word = text[..text.skip(0, letters)]
  is_month(word)
    or (has_digit_at(text, word.size) and (word == "w" or is_month(word.trim_suffix("t"))))
}

// The name may be cut short, as in "sep" or "sept".
fn is_month(word: Str) -> Bool {
  word.size >= 3
    and time.month_names.any(name => name.first_bytes(word.size).equals_no_case_ascii(word))
}

// A point with no digit after it ends the sentence, and isn't part of the number.
fn eat_number(edit scanner: scan.Scanner) -> F64? {
  start = scanner.offset()
  if scanner.eat_while(digits).is_empty() { return none }
  if has_digit_at(scanner.rest, 1) and scanner.eat(".") { scanner.skip_while(digits) }
  scanner.text_since(start).to_float()
}

// Returns the unit's length in seconds, since a Duration can't hold a nanosecond.
fn eat_unit(edit scanner: scan.Scanner) -> F64? {
  scanner.skip_while(" ")
  match scanner.eat_while(letters) {
    "" => none
    "millisecond" | "milliseconds" | "millis" | "msecs" => 1e-3
    "microsecond" | "microseconds" => 1e-6
    "ns" => 1e-9
    word => time.parse_duration("1{word}")?.float_seconds()
  }
}

// A wait that's too long for a Duration is as good as forever.
fn from_seconds(seconds: F64) -> Duration { Duration.from_float_seconds(seconds) else forever }

fn has_digit_at(text: [u8], at: Size) -> Bool { text.get(at) is some('0'..='9') }
