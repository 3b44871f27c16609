// Finds a pipe that the command's arguments name, as `<(…)` does. A retry would get only what the
// failed attempt left unread, and could succeed on nothing.
import io
import ./descriptors

const folders = ["/dev/fd/", "/proc/self/fd/"]
const digits = ascii_set("0123456789")

// Linux's flags for an open descriptor.
const write_only = 0o1
const path_only = 0o10_000_000
const close_on_exec = 0o2_000_000

// Returns the first path that names an inherited pipe which is open for reading.
pub fn first_pipe(command: Command) -> Text? {
  var seen = Set<Int>()
  for position, word in command.words() {
    if position == 0 { continue }  // That's the program.
    for at in 0..word.size {
      if descriptor_at(word.bytes[at..]) is some((size, number))
          and number > 2
          and seen.add(number)
          and is_inherited_pipe(number) {
        return word[at..at + size]
      }
    }
  }

  none
}

// If `text` begins with a descriptor's path, returns the path's size and the descriptor's number.
fn descriptor_at(text: [u8]) -> (Size, Int)? {
  start = (try folders.first_where(folder => text.starts_with(folder))).size
  end = text.skip(start, digits)
  (end, try text[start..end].parse_digits(10))
}

// All of this program's own descriptors are closed on exec, so the command never has those.
fn is_inherited_pipe(number: Int) -> Bool {
  flags = flags_of(number) else return false
  if (flags & (write_only | path_only | close_on_exec)) != 0 { return false }

  // The link leads to whatever is open, and that's only asked for its kind.
  link: Path = "/proc/self/fd/{number}"
  io.stat(link.any_links())?.kind is some(:pipe)
}

// Returns none if the descriptor isn't open.
fn flags_of(number: Int) -> Int? {
  flags = descriptors.detail(number, "flags") catch io.Error { reason: :missing, .. } {
    return none
  }

  flags?.parse_digits(8) else panic("Linux gives each descriptor's flags, in octal")
}
