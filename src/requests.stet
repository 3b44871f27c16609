// Finds the waits that a command asks for in its error output, as in "Retry-After: 30".
import ./classes { Delay }
import ./phrases { Phrase }
import ./waits { Waits, is_enough }
import ./written_time { value_size }

part proofs/requests

const standard_markers: List<Phrase> = ["Retry-After:", "Retry-After\":", "Retry-After':"]
const lead_in = ascii_set(" \t:=\"'")

pub spec fn all_markers(others: [Phrase]) -> [List<u8>] {
  (others + standard_markers).map(marker => marker.bytes.lower_ascii())
}

// Whether `start` is the end of the lead-in after a marker that begins before `end`.
spec fn follows_marker(output: [u8], markers: [List<u8>], end: Int, start: Int) -> Bool {
  any marker in markers {
    any at in 0..end { leads_to(output, marker, at, start) }
  }
}

spec fn leads_to(output: [u8], marker: [u8], at: Int, start: Int) -> Bool {
  appears_at(output, marker, at) and start == output.skip(at + marker.size, lead_in)
}

// Whether a `wait` from `now` is enough for each time that follows a marker. This looks at the
// whole output at once, so it can't depend on how that was split.
pub spec fn honors(
  wait: Duration,
  output: [u8],
  markers: [List<u8>],
  began: Moment,
  now: Moment,
) -> Bool {
  every start in 0..=output.size {
    if follows_marker(output, markers, output.size, start) {
      is_enough(wait, value_at(output, start), began, now)
    }
  }
}

spec fn value_at(output: [u8], start: Int) -> [u8] {
  require 0 <= start <= output.size

  output[start..min(start + value_size, output.size)]
}

pub type Requests {
  pub readonly markers: List<List<u8>>,
  // The end of the output, where a marker's time may not have arrived yet. Like the markers, it's
  // in lower case.
  unread: List<u8> = [],
  // Where to go on in `unread`, if a marker has been dropped before its time has all arrived.
  resume_at: Size? = none,
  pub readonly waits: Waits,
  pub readonly output: ProofOnly<List<u8>> = proof_only([]),  // all of it, in lower case
}
  claim every marker in @markers { marker.size > 0 }
  claim keeps_enough(@output, @markers, @unread, @resume_at)
  claim has_read(@output, @markers, @output.size - @unread.size, @waits)

pub fn Requests.new(other_markers: [Phrase], now: Moment) -> Requests {
  claim result.markers == all_markers(other_markers)
  claim result.waits.began == now and result.output.size == 0

  markers = (other_markers + standard_markers).map(marker => marker.bytes.lower_ascii())
  Requests { markers, waits: Waits.new(now) }
}

pub fn Requests.add(edit self, piece: [u8]) {
  claim @output == old @output + piece.lower_ascii()
  claim @markers == old @markers and @waits.began == old @waits.began

  spec before = self
  @unread.append(piece.lower_ascii())
  @output = proof_only(@output + piece.lower_ascii())
  longest_marker = @markers.map(marker => marker.size).max() else panic("some markers are standard")
  end = max(@unread.size - longest_marker - value_size, 0)
  starts = time_starts(@unread, @markers, end, @resume_at)
  last_whole = @unread.size - value_size
  read_times(edit @waits, @unread, starts, last_whole)

  // Only a lead-in that runs into the last `value_size` bytes ends there, so there's just one.
  @resume_at = starts.first_where(start => start > last_whole).map(start => start - end)
  proof piece_is_followed(before, piece.lower_ascii(), end, starts, @resume_at, @waits)
  @unread.remove_range(0, end)
}

// Call this once the output has ended. Returns the shortest wait that honors every request.
pub fn Requests.finish(self, now: Moment) -> Delay {
  claim every wait: Delay {
    (wait >= result) == honors(wait, @output, @markers, @waits.began, now)
  }

  var waits = @waits
  starts = time_starts(@unread, @markers, @unread.size, @resume_at)
  read_times(edit waits, @unread, starts, @unread.size)
  prove every wait: Delay {
    (wait >= waits.needed(now)) == honors(wait, @output, @markers, @waits.began, now)
  } by {
    end_is_read(self, starts, waits, wait, now)
  }

  waits.needed(now)
}

// Where the output is split never changes the wait that's found.
pub proof fn splitting_changes_nothing(one: Requests, other: Requests, now: Moment) {
  require one.output == other.output
  require one.markers == other.markers and one.waits.began == other.waits.began
  claim one.finish(now) == other.finish(now)
}

// Returns where a time may start, after `resume_at` or a marker that begins before `end`.
fn time_starts(text: [u8], markers: [List<u8>], end: Size, resume_at: Size?) -> List<Size> {
  proved require every marker in markers { marker.size > 0 }
  claim are_time_starts(result, text, markers, end, resume_at)

  var starts = List<Size>()
  if resume_at is some(at) { starts.push(text.skip(at, lead_in)) }
  for marker in markers { starts.append(starts_after(text, marker, end)) }
  starts
}

fn starts_after(text: [u8], marker: [u8], end: Size) -> List<Size> {
  proved require marker.size > 0
  claim every start: Size {
    result.has(start) == any at in 0..end { leads_to(text, marker, at, start) }
  }

  var starts = List<Size>(), from = 0
  while text[from..].find_bytes(marker) is some(offset) and from + offset < end {
    invariant every start: Size {
      starts.has(start) == any at in 0..min(from, end) { leads_to(text, marker, at, start) }
    }

    start = text.skip(from + offset + marker.size, lead_in)
    starts.push(start)

    // A marker that ends inside that lead-in would only lead to the same time.
    from = start - marker.size + 1
  }

  starts
}

// Reads the time at each of the `starts`, up to `last`.
fn read_times(edit waits: Waits, text: [u8], starts: [Size], last: Int) {
  proved require every start in starts { start <= text.size }
  claim adds_times(old waits, waits, text, starts, last)

  for start in starts {
    if start <= last { waits.add(text[start..].first_items(value_size)) }
  }
}
