import sim
import ./request_helpers { Delivery, SecondsAhead, attempt_end, endings, requested, requested_by }

// Numbers with no unit.

test "a number by itself is in seconds" {
  (output, wait) = each(
    ("Retry-After:0.25", 250ms),
    ("Please try again in 7.", 7s),
    ("Please try again in 7. Hours vary.", 7s),
    ("Retry-After: 5\nminutes matter", 5s),
    ("Retry-After: 1799218800", 1_799_218_800s),
    ("Retry-After: 99999999999999999999999999", forever),
  )

  expect requested([output]) == wait
}

test "a length in any other form is its first number in seconds, or is ignored" {
  (output, wait) = each(
    ("Retry-After: 5-minute", 5s),
    ("Retry-After: 5\tminutes", 5s),
    ("Retry-After: 2 months", 2s),
    ("Retry-After: 500\u{b5}sec", 500s),
    ("Retry-After: 500 \u{3bc}m", 500s),
    ("Retry-After: 1e3", 1s),
    ("Retry-After: .5s", 0s),
    ("Retry-After: -5", 0s),
  )

  expect requested([output]) == wait
}

test "a number with no known unit is in seconds" (count: u16, delivery: Delivery) {
  ending = sim.one_of(endings[..] + [" limit=5", `,"limit":5`, " moments", "-second pause", "/ 3"])
  expect requested_by("{count}{ending}", delivery) == Int(count) * 1s
}

// Units and parts.

test "a length is the sum of its parts" {
  (output, wait) = each(
    ("try again in 250ms", 250ms),
    ("try again in 1500000000ns", 1.5s),
    ("Retry-After: 500\u{b5}s", 500us),
    ("Retry-After: 2500000 \u{3bc}s", 2.5s),
    ("Retry-After: 2s 250000\u{b5}s", 2.25s),
    ("try again in 1m30s (2 tries left)", 90s),
    ("try again in 1 hour, 2 Minutes and 1 second.", 1h + 121s),
    ("try again in 1 hour and  5 minutes", 65m),
    ("Retry-After: 1 hour, 2m30s", 1h + 150s),
    ("Retry-After: 5 minutes, 2 days left", 48h + 5m),
    // It ends before a number that has no unit.
    ("try again in 30s, 2 tries left", 30s),
    ("Retry-After: 1m30", 1m),
  )

  expect requested([output]) == wait
}

// The units that README.md gives, from the largest to the smallest.
table Unit    | nanoseconds: Int       | names: Str {
  year        | 31_536_000_000_000_000 | "y"
  week        | 604_800_000_000_000    | "w week weeks"
  day         | 86_400_000_000_000     | "d day days"
  hour        | 3_600_000_000_000      | "h hr hrs hour hours"
  minute      | 60_000_000_000         | "m min mins minute minutes"
  second      | 1_000_000_000          | "s sec secs second seconds"
  millisecond | 1_000_000              | "ms msec msecs millis millisecond milliseconds"
  microsecond | 1000                   | "us \u{b5}s \u{3bc}s usec microsecond microseconds"
  nanosecond  | 1                      | "ns"
}

test "each name of each unit has its length" {
  unit = each(Unit.all)
  for name in unit.names.words() {
    expect requested(["try again in 2000 {name}"]) == unit.nanoseconds * 2us
  }
}

type Count = Int where 0 <= it <= 99
data DrawnPart { count: Count, has_quarter: Bool, unit: Unit }

fn spaces_and_commas() -> Text {
  List.filled_by(Sim.below(4), _ => sim.one_of<Text>([" ", ","])).join("")
}

// An "and" has to be apart from the unit before it.
fn any_separator() -> Text {
  spaces_and_commas() + sim.one_of<Text>(["", " and{spaces_and_commas()}", ",and "])
}

type Parts = (DrawnPart, DrawnPart?, DrawnPart?, DrawnPart?)

fn any_name(unit: Unit) -> Text { sim.one_of(unit.names.words().list()) }

// Returns one way to write the parts, and their length.
fn write_length(parts: Parts) -> (Text, Duration) {
  var written = "", nanoseconds = i128(0)
  for index, part in [some(parts.0), parts.1, parts.2, parts.3].filter_map(part => part) {
    if index > 0 { written.add(any_separator()) }
    fraction = if part.has_quarter { ".25" } else { "" }
    written.add("{part.count}{fraction}{sim.one_of(["", " "])}{any_name(part.unit)}")

    // Each part counts to the nearest microsecond.
    quarters = 4 * part.count + if part.has_quarter { 1 } else { 0 }
    nanoseconds += (i128(quarters) * i128(part.unit.nanoseconds) / 4 + 500) / 1000 * 1000
  }

  (written, Int(nanoseconds / 1000) * 1us)
}

test "a length is read as it's written" (parts: Parts, delivery: Delivery) {
  (written, length) = write_length(parts)
  expect requested_by(written + sim.one_of(endings), delivery) == length
}

// Words that begin like a unit.

test "the start of the next word isn't taken for a unit" {
  (output, wait) = each(
    ("Retry-After: 30 us-east-1", 30s),
    ("retry_after=12 day_limit=500", 12s),
    ("retry_after=12 ms=5", 12s),
    ("Retry-After: 30s, 7d41c8c is still deploying", 30s),
    ("Retry-After: 30 détails", 30s),
    ("Retry-After: 30 m5.large", 30s),
    ("Retry-After: 5 minutes…", 5m),
    ("Retry-After: 5 minutes--sorry", 5m),
  )

  expect requested([output]) == wait
}

// What makes the letters before it the start of a longer word.
const word_rests = [
  "x", "étails", "ключ", "語", "𐐨", "_", "_limit=500", "=5", "-east-1", "-été", "-𐐨", "5",
  "5.large", "5 left", "41c8c", "41d8c", "41d8m_", "1.5s=2",
]

// What looks like one of those, but leaves a unit whole.
const near_misses = [
  "…",
  "。",
  "😀",
  "\u{a0}x",
  "-",
  "-5",
  "--sorry",
  "-…",
  "-_",
  " _x",
  " =5",
  ".x",
]

test "after a space or a comma, the start of a word is never a unit" (
  parts: Parts,
  count: u16,
  unit: Unit,
  delivery: Delivery,
) {
  word = any_name(unit) + sim.one_of(word_rests)
  expect requested_by("{count} {word}", delivery) == Int(count) * 1s

  (written, length) = write_length(parts)
  before = "{written}{sim.one_of([" ", ",", ", ", " and "])}{count}{sim.one_of(["", " "])}"
  expect requested_by(before + word, delivery) == length
}

test "a unit stays one if no word goes on from it" (parts: Parts, delivery: Delivery) {
  (written, length) = write_length(parts)
  expect requested_by(written + sim.one_of(near_misses), delivery) == length
}

test "before any space or comma, a unit is one whatever follows it" {
  rest = each("é", "_limit=500", "=5", "-east-1", "5", "5.large", "41c8c", "5 us-east-1")
  expect requested(["Retry-After: 1h2m{rest}"]) == 62m
}

// Numbers that are joined to more.

test "a joined number is only ignored if digits, an English month or a week follow it" {
  (output, wait) = each(
    ("Retry-After: 06-Jan-2027", 0s),
    ("Retry-After: 06/Jan/2099:09:00:00 +0000", 0s),
    ("Retry-After: 2027-JanuaryT09:00:00", 0s),
    ("Retry-After: 06-Okt-2027", 6s),
    ("Retry-After: 6th-Jan-2027", 6s),
    ("Retry-After: 2027-Q1", 2027s),
    ("Retry-After: 12/marketing", 12s),
    ("Retry-After: 12/de", 12s),
  )

  expect requested([output]) == wait
}

test "no part of a date or a time of day is taken for seconds" (
  ahead: SecondsAhead,
  delivery: Delivery,
) {
  moment = attempt_end + ahead * 1s
  date = time.date(moment)
  clock = time.time_of_day(moment)
  year = "{date.year}"
  day = date.day.zero_pad(sim.one_of([1, 2]))
  name = time.month_names[date.month - 1]
  month = sim.one_of(["{date.month}", date.month.zero_pad(2), name, name[..3], name.first_bytes(4)])
  minute = clock.minute.zero_pad(2)
  fields = sim.one_of<List<Text>>([
    [year, month, day],
    [day, month, year],
    [month, day, year],
    [year, month],
    [day, month],
    [year, "W{date.day.zero_pad(2)}", "{date.weekday()}"],
    ["{clock.hour}", minute],
    ["{clock.hour}", minute, clock.second.zero_pad(2)],
  ])

  // None of these makes a timestamp with a zone that can be read.
  ending = sim.one_of(endings[..] + ["T09:00:00", " 09:00:00 PST", "T25:00:00Z", ":09:00", " pm"])
  expect requested_by(fields.join(sim.one_of(["-", ":", "/"])) + ending, delivery) == 0s
}

test "a number that's joined to more digits is no request" (
  first: u16,
  second: u16,
  delivery: Delivery,
) {
  joined = "{first}{sim.one_of(["", ".5"])}{sim.one_of(["-", ":", ",", "/"])}{second}"
  written = joined + sim.one_of(endings[..] + ["s", " ms", " minutes"])
  expect requested_by(written, delivery) == 0s
  expect requested_by("1 minute {written}", delivery) == 1m
}

// The limit of 128 bytes.

test "a time is read whole if it's shorter than 128 bytes" (delivery: Delivery) {
  expect requested_by("{"1m".pad_end(125)}5s.", delivery) == 65s
  expect requested_by("{"1m".pad_end(126)}5s.", delivery) == 1m
}

test "what follows a unit counts in the same way up to the limit of 128 bytes" {
  for size in 120..128 {
    written = "Retry-After: {"30".pad_end(size - 1)}m"
    for rest in word_rests { expect requested([written + rest]) == 30s }
    for rest in near_misses { expect requested([written + rest]) == 30m }
  }
}

test "a word that the limit cuts short isn't a unit" {
  expect requested(["Retry-After: 30{" ".repeat(124)}more to come"]) == 30s
}

test "no part of a word is taken for a unit, wherever the word is" (delivery: Delivery) {
  word = sim.one_of(["more", "minutely", "however", "done", "yes"])
  for gap in 1..150 {
    expect requested_by("30{" ".repeat(gap)}{word}", delivery) == 30s
  }
}
