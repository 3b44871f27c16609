import sim

fn requested(pieces: [[u8]]) -> Duration {
  now = time.parse("2027-01-06T12:00:00Z") else panic("it's a valid time")
  var requests = Requests.new(["Try again in", "retry_after"], now - 1h)
  for piece in pieces { requests.add(piece) }
  requests.finish(now)
}

type Filler = Int where 0 <= it <= 300
type PieceSize = Int where 1 <= it <= 400

// Where a request is in the output, and how that output arrives.
data Delivery { bytes_before: Filler, bytes_after: Filler, piece_size: PieceSize }

// Returns the wait that's found when `written` follows one of the markers.
fn requested_by(written: Str, delivery: Delivery) -> Duration {
  marker = sim.one_of(["Retry-After:", "try again in", `"retry_after":`])
  before = ".".repeat(delivery.bytes_before)
  after = "\n".repeat(delivery.bytes_after)
  output = "{before}{marker} {written}{after}"
  requested(output.bytes.chunks(delivery.piece_size).list())
}

test "each form of time is read" {
  (output, wait) = each(
    ("< retry-after: 30\r\n", 30s),
    ("Retry-After:0.25", 250ms),
    (`{"retry_after": 12, "limit": 5}`, 12s),
    ("Please try again in 7.", 7s),
    ("Please try again in 7. Hours vary.", 7s),
    ("try again in 250ms", 250ms),
    ("try again in 1500000000ns", 1.5s),
    ("try again in 1m30s (2 tries left)", 90s),
    ("try again in 30s, 2 tries left", 30s),
    ("try again in 1 hour, 2 Minutes and 1 second.", 1h + 121s),
    ("Retry-After: 5\nminutes matter", 5s),
    ("Retry-After: Wed, 06 Jan 2027 12:02:00 GMT (from the proxy)", 2m),
    ("Retry-After: Wed Jan  6 12:02:00 2027\r\n", 2m),
    ("Retry-After: 2027-01-06T13:03:00+01:00.", 3m),
    ("Retry-After: 2027-01-06T12:00:01.5Z", 1.5s),
    ("Retry-After: 99999999999999999999999999", forever),
  )

  expect requested([output]) == wait
}

// The units that README.md gives, from the largest to the smallest.
table Unit    | nanoseconds: Int       | names: Str {
  year        | 31_536_000_000_000_000 | "y"
  week        | 604_800_000_000_000    | "w week weeks"
  day         | 86_400_000_000_000     | "d day days"
  hour        | 3_600_000_000_000      | "h hr hrs hour hours"
  minute      | 60_000_000_000         | "m min mins minute minutes"
  second      | 1_000_000_000          | "s sec secs second seconds"
  millisecond | 1_000_000              | "ms msec msecs millis millisecond milliseconds"
  microsecond | 1000                   | "us usec microsecond microseconds"
  nanosecond  | 1                      | "ns"
}

test "each name of each unit has its length" {
  unit = each(Unit.all)
  for name in unit.names.words() {
    expect requested(["try again in 2000 {name}"]) == unit.nanoseconds * 2us
  }
}

// What may follow a time without being part of it.
const endings = [
  "", ".", ", 2 tries left", ": see the docs", " (of 3)", ". Hours vary", "\r\nhours",
]

type Count = Int where 0 <= it <= 99
data Part { count: Count, has_quarter: Bool, unit: Unit }

test "a length is read as it's written" (parts: (Part, Part?, Part?, Part?), delivery: Delivery) {
  var written = "", nanoseconds = i128(0)
  for index, part in [some(parts.0), parts.1, parts.2, parts.3].filter_map(part => part) {
    if index > 0 { written.add(sim.one_of(["", " ", ", ", " and ", ", and "])) }
    name = sim.one_of(part.unit.names.words().list())
    fraction = if part.has_quarter { ".25" } else { "" }
    written.add("{part.count}{fraction}{sim.one_of(["", " "])}{name}")

    // Each part counts to the nearest microsecond.
    quarters = 4 * part.count + if part.has_quarter { 1 } else { 0 }
    nanoseconds += (i128(quarters) * i128(part.unit.nanoseconds) / 4 + 500) / 1000 * 1000
  }

  expect requested_by(written + sim.one_of(endings), delivery) == Int(nanoseconds / 1000) * 1us
}

test "a number with no known unit is in seconds" (count: u16, delivery: Delivery) {
  ending = sim.one_of(endings[..] + [" limit=5", `,"limit":5`, " moments", "-second pause", "/ 3"])
  expect requested_by("{count}{ending}", delivery) == Int(count) * 1s
}

test "what isn't a time in the future asks for no wait" {
  expect requested([
    each(
      "",
      "waited 30 seconds",
      "Retry-After:",
      "Retry-After: soon",
      "Retry-After: -5",
      "Retry-After:\n30",
      "Retry-After: Wed, 06 Jan 2027 11:30:00 GMT",
    ),
  ]) == 0s
}

test "the longest request counts" {
  expect requested(["Retry-After: 5\nRetry-After: 90\ntry again in 1m"]) == 90s
  expect requested([
    "Retry-After: 2027-01-06T12:01:00Z Retry-After: 2027-01-06T11:00:00Z Retry-After: 5",
  ]) == 1m
}

test "a request is read whole, wherever the output is cut" {
  filler = ".".repeat(200)
  output = "{filler}try again in 1500ms{each("", filler)}".bytes
  size = each(1..=output.size)
  expect requested(output.chunks(size).list()) == 1500ms
}

test "any bytes may follow a marker, and cutting them changes nothing" (
  first: List<u8>,
  second: List<u8>,
) {
  expect requested(["Retry-After: 1", first, second])
    == requested([concat(["Retry-After: 1", first, second])])
}

test "only the end of the output is kept" {
  var requests = Requests.new([], Moment.epoch())
  for _ in 0..100 { requests.add("Retry-After: 1 ") }
  expect requests.unread.size <= 140
}
