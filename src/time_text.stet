// The bytes that one time is read from. There are two cuts of them:
// - A `window` is the `window_size` bytes of the output that follow a wording and its lead-in, in
//   lower case, or fewer at the output's end.
// - Its `text` is the part that the time itself may take up, as `text_of` cuts it.
//
// The rest of a window is only looked at to see whether a word goes on.
import unicode

// The most bytes that are read as a time. The longest form of date takes 39.
pub const max_time_size = 128

// A hyphen and the longest letter, which may show that a word goes on from a time's last unit.
const lookahead_size = 5

pub const window_size = max_time_size + lookahead_size

pub const digits = ascii_set("0123456789")
pub const letters = ascii_set_where(c => c is 'a'..='z')

// Claims about a length begin from this, since they mustn't trust `text_of`.
pub spec fn within_limit(window: [u8]) -> [u8] { window.first_items(max_time_size) }

// Whether `text` stops at a line break, at a word that the limit cuts short, or only at the limit.
pub spec fn is_text_of(window: [u8], text: [u8]) -> Bool {
  whole = within_limit(window)
  text.is_prefix_of(whole)
    and (whole.get(text.size) == '\n' or every at in text.size..whole.size {
      whole.size >= max_time_size and whole[at] is 'a'..='z'
    })
}

pub fn text_of(window: [u8]) -> [u8] {
  claim is_text_of(window, result)

  without_cut_word(window.first_items(max_time_size)).cut('\n').0
}

// Drops a word that `max_time_size` may have cut short, since the "m" of "more" would be a unit.
fn without_cut_word(text: [u8]) -> [u8] {
  claim result.is_prefix_of(text)
  claim every at in result.size..text.size { text.size >= max_time_size and text[at] is 'a'..='z' }

  if text.size < max_time_size { return text }
  text[..text.find_last_where(byte => not letters.has(byte)).map(at => at + 1) else 0]
}

pub fn has_digit_at(text: [u8], at: Size) -> Bool { text.get(at) is some('0'..='9') }

pub fn has_letter_at(text: [u8], at: Int) -> Bool {
  text.decode_char(at) is some((char, _)) and unicode.is_letter(char)
}
