// Keeps the longest of the waits that an attempt has asked for.
import ./classes { Delay }
import ./written_time { parse_request }

// Whether a `wait` that starts `now` is enough for the time that `window` begins with, if any.
pub spec fn is_enough(wait: Duration, window: [u8], began: Moment, now: Moment) -> Bool {
  opaque

  match parse_request(window, began) {
    some(:length(length)) => wait >= length
    some(:until(moment)) => wait >= moment - now
    none => true
  }
}

pub type Waits {
  pub readonly began: Moment,  // settles the century of a two-digit year
  longest: Delay,
  latest: Moment?,
}

pub fn Waits.new(began: Moment) -> Waits {
  claim result.began == began
  claim every now: Moment { result.needed(now) == 0s }

  Waits { began, longest: 0s, latest: none }
}

pub fn Waits.add(edit self, window: [u8]) {
  claim @began == old @began
  claim every wait: Delay {
    every now: Moment {
      (wait >= @needed(now))
        == (wait >= (old self).needed(now) and is_enough(wait, window, @began, now))
    }
  }

  match parse_request(window, @began) {
    some(:length(length)) => @longest = max(@longest, length)
    some(:until(moment)) => @latest = max(@latest else moment, moment)
    none => {}
  }
}

// Returns the shortest wait from `now` that's enough for all of them.
pub fn Waits.needed(self, now: Moment) -> Delay {
  max(@longest, if @latest is some(moment) { moment - now } else { 0s })
}
