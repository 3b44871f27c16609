// For the tests of requests and of the times in them. A time is read here as the program reads it,
// from an output that has a wording before it, so the tests of each form cover splitting it too.
import sim
import time
import ./requests { Requests }

pub const attempt_end = time.parse("2027-01-06T12:00:00Z") else panic("it's a valid time")

pub fn requested(pieces: [[u8]]) -> Duration {
  var requests = Requests.new(["Try again in", "retry_after"], attempt_end - 1h)
  for piece in pieces { requests.add(piece) }
  requests.finish(attempt_end)
}

pub type Filler = Int where 0 <= it <= 300
pub type PieceSize = Int where 1 <= it <= 400

// Where a request is in the output, and how that output arrives.
pub data Delivery {
  bytes_before: Filler,
  padding: Filler,
  bytes_after: Filler,
  piece_size: PieceSize,
}

// Returns the wait that's found when `written` follows one of the wordings.
pub fn requested_by(written: Str, delivery: Delivery) -> Duration {
  wording = sim.one_of([
    "Retry-After:",
    `"Retry-After":`,
    "'retry-after':",
    "try again in",
    `"retry_after":`,
  ])
  before = ".".repeat(delivery.bytes_before)
  after = "\n".repeat(delivery.bytes_after)
  padding = sim.one_of([" ", "\t", "="]).repeat(delivery.padding)
  output = "{before}{wording}{padding}{written}{after}"
  requested(output.bytes.chunks(delivery.piece_size).list())
}

// What may follow a time without being part of it.
pub const endings = [
  "", ".", ", 2 tries left", ": see the docs", " (of 3)", ". Hours vary", "\r\nhours",
]

// It stays within the 50 years that a two-digit year can reach.
pub type SecondsAhead = Int where -1_000_000_000 <= it <= 1_500_000_000
