// Why reading the output in pieces finds the same requests as reading it whole.
part of requests

// `unread` is the end of the output. It's long enough that any wording which began before it is
// whole, and `resume_at` is where the time after such a wording starts, if that time isn't whole.
spec fn keeps_enough(output: [u8], wordings: [List<u8>], unread: [u8], resume_at: Size?) -> Bool {
  dropped = output.size - unread.size
  dropped >= 0
    and unread == output[dropped..]
    and is_settled(output, wordings, dropped)
    and (if resume_at is some(at) {
      unread.size - window_size < at <= unread.size
        and follows_wording(output, wordings, dropped, dropped + at)
    })
    and every start in 0..=output.size {
      if start > output.size - window_size and follows_wording(output, wordings, dropped, start) {
        resume_at is some(at) and start == dropped + at
      }
    }
}

// Whether any wording that begins before `end` has room for a whole time after it.
spec fn is_settled(output: [u8], wordings: [List<u8>], end: Int) -> Bool {
  end == 0 or every wording in wordings { end + wording.size + window_size <= output.size }
}

// Whether `waits` has just the whole times after the wordings that begin before `end`.
spec fn has_read(output: [u8], wordings: [List<u8>], end: Int, waits: Waits) -> Bool {
  every wait: Delay {
    every now: Moment {
      (wait >= waits.needed(now)) == honors_whole(wait, output, wordings, end, waits.began, now)
    }
  }
}

spec fn honors_whole(
  wait: Duration,
  output: [u8],
  wordings: [List<u8>],
  end: Int,
  began: Moment,
  now: Moment,
) -> Bool {
  every start in 0..=output.size - window_size {
    if follows_wording(output, wordings, end, start) {
      is_enough(wait, window_at(output, start), began, now)
    }
  }
}

// Whether `starts` has just the places that `resume_at` and the wordings before `end` lead to.
spec fn are_time_starts(
  starts: [Size],
  text: [u8],
  wordings: [List<u8>],
  end: Int,
  resume_at: Size?,
) -> Bool {
  (every start in starts { start <= text.size }) and every start: Size {
    starts.has(start)
      == (follows_wording(text, wordings, end, start) or resumes(text, resume_at, start))
  }
}

spec fn resumes(text: [u8], resume_at: Size?, start: Int) -> Bool {
  resume_at is some(at) and at <= text.size and start == text.skip(at, lead_in)
}

// Whether `after` is `before` with the time at each of the `starts` up to `last`.
spec fn adds_times(before: Waits, after: Waits, text: [u8], starts: [Size], last: Int) -> Bool {
  after.began == before.began and every wait: Delay {
    every now: Moment {
      (wait >= after.needed(now))
        == (wait >= before.needed(now)
          and honors_listed(wait, text, starts, last, before.began, now))
    }
  }
}

spec fn honors_listed(
  wait: Duration,
  text: [u8],
  starts: [Size],
  last: Int,
  began: Moment,
  now: Moment,
) -> Bool {
  every start in starts {
    if start <= min(last, text.size) { is_enough(wait, window_at(text, start), began, now) }
  }
}

// A wording begins either in what has been dropped, or in the rest.
proof fn wordings_split(output: [u8], wordings: [List<u8>], dropped: Int, end: Int, start: Int) {
  require 0 <= dropped <= output.size and end >= 0
  claim follows_wording(output, wordings, dropped + end, start)
    == (follows_wording(output, wordings, dropped, start)
      or follows_wording(output[dropped..], wordings, end, start - dropped))
}

// The time after a wording that has been dropped was either whole, or is found from `resume_at`.
proof fn dropped_wordings(
  output: [u8],
  piece: [u8],
  wordings: [List<u8>],
  unread: [u8],
  resume_at: Size?,
  start: Int,
) {
  require keeps_enough(output, wordings, unread, resume_at)

  spec dropped = output.size - unread.size
  spec was_whole =
    start <= output.size - window_size and follows_wording(output, wordings, dropped, start)
  spec is_resumed = resumes(unread + piece, resume_at, start - dropped)
  claim follows_wording(output + piece, wordings, dropped, start) == (was_whole or is_resumed)
}

// The times that were read before, and those found in what's unread, are all of the output's.
proof fn starts_are_found(before: Requests, piece: [u8], end: Int, starts: [Size]) {
  spec text = before.unread + piece
  spec dropped = before.output.size - before.unread.size

  require 0 <= end and text.size <= 1 << 56
  require are_time_starts(starts, text, before.wordings, end, before.resume_at)

  claim every start in starts {
    follows_wording(before.output + piece, before.wordings, dropped + end, dropped + start)
  } by {
    wordings_split(before.output + piece, before.wordings, dropped, end, dropped + start)
    dropped_wordings(
      before.output,
      piece,
      before.wordings,
      before.unread,
      before.resume_at,
      dropped + start,
    )
  }

  claim every start in 0..=dropped + text.size {
    follows_wording(before.output + piece, before.wordings, dropped + end, start)
      == ((start <= before.output.size - window_size
          and follows_wording(before.output, before.wordings, dropped, start))
        or (start >= dropped and starts.has(start - dropped)))
  } by {
    wordings_split(before.output + piece, before.wordings, dropped, end, start)
    dropped_wordings(before.output, piece, before.wordings, before.unread, before.resume_at, start)
  }
}

// `Requests.add` keeps the claims of its type.
proof fn piece_is_followed(
  before: Requests,
  piece: [u8],
  end: Int,
  starts: [Size],
  resume_at: Size?,
  waits: Waits,
) {
  spec text = before.unread + piece
  spec output = before.output + piece
  spec dropped = before.output.size - before.unread.size
  spec last = text.size - window_size

  require 0 <= end <= text.size <= 1 << 56 and is_settled(output, before.wordings, dropped + end)
  require are_time_starts(starts, text, before.wordings, end, before.resume_at)
  require adds_times(before.waits, waits, text, starts, last)
  require if resume_at is some(at) {
    any start in starts { start == at + end and start > last }
  } else {
    every start in starts { start <= last }
  }

  claim keeps_enough(output, before.wordings, text[end..], resume_at)
  claim has_read(output, before.wordings, dropped + end, waits)

  starts_are_found(before, piece, end, starts)
}

// `Requests.finish` reads all the times that are left.
proof fn end_is_read(before: Requests, starts: [Size], waits: Waits, wait: Delay, now: Moment) {
  spec text = before.unread
  spec began = before.waits.began
  spec honors_all = honors(wait, before.output, before.wordings, began, now)

  require are_time_starts(starts, text, before.wordings, text.size, before.resume_at)
  require adds_times(before.waits, waits, text, starts, text.size)

  claim (wait >= waits.needed(now)) == honors_all

  starts_are_found(before, [], text.size, starts)
}
