// Reads one time that a command has written, which is a length or a date.
import time
import ./time_text { within_limit }
import ./written_date { has_timestamp, parse_date }
import ./written_length {
  begins_with_part_of_date, length_of, parse_length, simple_length, unit_of,
}

pub type Request = length(Duration) | until(Moment)

// Reads the time that the `window` begins with, and ignores whatever follows it. time_text.stet
// says what a window is.
pub fn parse_request(window: [u8], now: Moment) -> Request? {
  // A part of a date or of a time of day is never taken for a number of seconds.
  claim if begins_with_part_of_date(within_limit(window)) { result is not some(:length(_)) }

  // A valid timestamp is read as it's written, whatever punctuation follows it.
  claim every end in 0..=window.size {
    if has_timestamp(window, end) and time.parse(window[..end]) is some(moment) {
      result == :until(moment)
    }
  }

  // A whole number is multiplied by the unit that its whole word names.
  claim if simple_length(within_limit(window)) is some((number, word, end))
      and number.to_float() is some(count) {
    result == :length(length_of(count, unit_of(window, number, word, end)))
  }

  if parse_date(window, now) is some(moment) { return :until(moment) }
  :length(try parse_length(window))
}
