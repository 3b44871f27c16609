// Finds the waits that a command asks for in its error output, as in "Retry-After: 30". A request
// is a wording, a lead-in such as a space or a quote, and then a time.
import ./classes { Delay }
import ./phrases { Phrase }
import ./time_text { window_size }
import ./waits { Waits, is_enough }

part proofs/requests

const standard_wordings: List<Phrase> = ["Retry-After:", "Retry-After\":", "Retry-After':"]
const lead_in = ascii_set(" \t:=\"'")

pub spec fn all_wordings(others: [Phrase]) -> [List<u8>] {
  (others + standard_wordings).map(wording => wording.bytes.lower_ascii())
}

// Whether `start` is the end of the lead-in after a wording that begins before `end`.
spec fn follows_wording(output: [u8], wordings: [List<u8>], end: Int, start: Int) -> Bool {
  any wording in wordings {
    any at in 0..end { leads_to(output, wording, at, start) }
  }
}

spec fn leads_to(output: [u8], wording: [u8], at: Int, start: Int) -> Bool {
  appears_at(output, wording, at) and start == output.skip(at + wording.size, lead_in)
}

// Whether a `wait` from `now` is enough for each time that follows a wording. This looks at the
// whole output at once, so it can't depend on how that was split.
pub spec fn honors(
  wait: Duration,
  output: [u8],
  wordings: [List<u8>],
  began: Moment,
  now: Moment,
) -> Bool {
  every start in 0..=output.size {
    if follows_wording(output, wordings, output.size, start) {
      is_enough(wait, window_at(output, start), began, now)
    }
  }
}

spec fn window_at(output: [u8], start: Int) -> [u8] {
  require 0 <= start <= output.size

  output[start..min(start + window_size, output.size)]
}

pub type Requests {
  pub readonly wordings: List<List<u8>>,
  // The end of the output, where a wording's time may not have arrived yet. Like the wordings, it's
  // in lower case.
  unread: List<u8> = [],
  // Where to go on in `unread`, if a wording has been dropped before its time has all arrived.
  resume_at: Size? = none,
  pub readonly waits: Waits,
  pub readonly output: ProofOnly<List<u8>> = proof_only([]),  // all of it, in lower case
}
  claim every wording in @wordings { wording.size > 0 }
  claim keeps_enough(@output, @wordings, @unread, @resume_at)
  claim has_read(@output, @wordings, @output.size - @unread.size, @waits)

pub fn Requests.new(other_wordings: [Phrase], now: Moment) -> Requests {
  claim result.wordings == all_wordings(other_wordings)
  claim result.waits.began == now and result.output.size == 0

  wordings = (other_wordings + standard_wordings).map(wording => wording.bytes.lower_ascii())
  Requests { wordings, waits: Waits.new(now) }
}

pub fn Requests.add(edit self, piece: [u8]) {
  claim @output == old @output + piece.lower_ascii()
  claim @wordings == old @wordings and @waits.began == old @waits.began

  spec before = self
  @unread.append(piece.lower_ascii())
  @output = proof_only(@output + piece.lower_ascii())
  longest_wording =
    @wordings.map(wording => wording.size).max() else panic("some wordings are standard")
  end = max(@unread.size - longest_wording - window_size, 0)
  starts = time_starts(@unread, @wordings, end, @resume_at)
  last_whole = @unread.size - window_size
  read_times(edit @waits, @unread, starts, last_whole)

  // Only a lead-in that runs into the last `window_size` bytes ends there, so there's just one.
  @resume_at = starts.first_where(start => start > last_whole).map(start => start - end)
  proof piece_is_followed(before, piece.lower_ascii(), end, starts, @resume_at, @waits)
  @unread.remove_range(0, end)
}

// Call this once the output has ended. Returns the shortest wait that honors every request.
pub fn Requests.finish(self, now: Moment) -> Delay {
  claim every wait: Delay {
    (wait >= result) == honors(wait, @output, @wordings, @waits.began, now)
  }

  var waits = @waits
  starts = time_starts(@unread, @wordings, @unread.size, @resume_at)
  read_times(edit waits, @unread, starts, @unread.size)
  prove every wait: Delay {
    (wait >= waits.needed(now)) == honors(wait, @output, @wordings, @waits.began, now)
  } by {
    end_is_read(self, starts, waits, wait, now)
  }

  waits.needed(now)
}

// Where the output is split never changes the wait that's found.
pub proof fn splitting_changes_nothing(one: Requests, other: Requests, now: Moment) {
  require one.output == other.output
  require one.wordings == other.wordings and one.waits.began == other.waits.began
  claim one.finish(now) == other.finish(now)
}

// Returns where a time may start, after `resume_at` or a wording that begins before `end`.
fn time_starts(text: [u8], wordings: [List<u8>], end: Size, resume_at: Size?) -> List<Size> {
  proved require every wording in wordings { wording.size > 0 }
  claim are_time_starts(result, text, wordings, end, resume_at)

  var starts = List<Size>()
  if resume_at is some(at) { starts.push(text.skip(at, lead_in)) }
  for wording in wordings { starts.append(starts_after(text, wording, end)) }
  starts
}

fn starts_after(text: [u8], wording: [u8], end: Size) -> List<Size> {
  proved require wording.size > 0
  claim every start: Size {
    result.has(start) == any at in 0..end { leads_to(text, wording, at, start) }
  }

  var starts = List<Size>(), from = 0
  while text[from..].find_bytes(wording) is some(offset) and from + offset < end {
    invariant every start: Size {
      starts.has(start) == any at in 0..min(from, end) { leads_to(text, wording, at, start) }
    }

    start = text.skip(from + offset + wording.size, lead_in)
    starts.push(start)

    // A wording that ends inside that lead-in would only lead to the same time.
    from = start - wording.size + 1
  }

  starts
}

// Reads the time at each of the `starts`, up to `last`.
fn read_times(edit waits: Waits, text: [u8], starts: [Size], last: Int) {
  proved require every start in starts { start <= text.size }
  claim adds_times(old waits, waits, text, starts, last)

  for start in starts {
    if start <= last { waits.add(text[start..].first_items(window_size)) }
  }
}
