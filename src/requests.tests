import sim
import time

const attempt_end = time.parse("2027-01-06T12:00:00Z") else panic("it's a valid time")

fn requested(pieces: [[u8]]) -> Duration {
  var requests = Requests.new(["Try again in", "retry_after"], attempt_end - 1h)
  for piece in pieces { requests.add(piece) }
  requests.finish(attempt_end)
}

type Filler = Int where 0 <= it <= 300
type PieceSize = Int where 1 <= it <= 400

// Where a request is in the output, and how that output arrives.
data Delivery { bytes_before: Filler, padding: Filler, bytes_after: Filler, piece_size: PieceSize }

// Returns the wait that's found when `written` follows one of the wordings.
fn requested_by(written: Str, delivery: Delivery) -> Duration {
  wording = sim.one_of([
    "Retry-After:",
    `"Retry-After":`,
    "'retry-after':",
    "try again in",
    `"retry_after":`,
  ])
  before = ".".repeat(delivery.bytes_before)
  after = "\n".repeat(delivery.bytes_after)
  padding = sim.one_of([" ", "\t", "="]).repeat(delivery.padding)
  output = "{before}{wording}{padding}{written}{after}"
  requested(output.bytes.chunks(delivery.piece_size).list())
}

test "each form of time is read" {
  (output, wait) = each(
    ("< retry-after: 30\r\n", 30s),
    ("Retry-After:0.25", 250ms),
    ("'retry_after': '12'", 12s),
    (`{"retry_after": 12, "limit": 5}`, 12s),
    ("Please try again in 7.", 7s),
    ("Please try again in 7. Hours vary.", 7s),
    ("try again in 250ms", 250ms),
    ("try again in 1500000000ns", 1.5s),
    ("try again in 1m30s (2 tries left)", 90s),
    ("try again in 30s, 2 tries left", 30s),
    ("try again in 1 hour, 2 Minutes and 1 second.", 1h + 121s),
    ("try again in 1 hour and  5 minutes", 65m),
    ("Retry-After: 5\nminutes matter", 5s),
    ("Retry-After: Wed, 06 Jan 2027 12:02:00 GMT (from the proxy)", 2m),
    ("Retry-After: Wed Jan  6 12:02:00 2027\r\n", 2m),
    ("Retry-After: Wed Jan  6 12:02:00 2027 (it's 12:00 GMT)", 2m),
    ("Retry-After: 2027-01-06T13:03:00+0100:429", 3m),
    ("Retry-After: 2027-01-06T12:03:00Z-429", 3m),
    ("Retry-After: 12/marketing", 12s),
    ("Retry-After: 12/de", 12s),
    ("Retry-After: 2027-01-06T13:03:00+01:00.", 3m),
    ("Retry-After: 2027-01-06T12:00:01.5Z", 1.5s),
    ("Retry-After: 99999999999999999999999999", forever),
  )

  expect requested([output]) == wait
}

test "the start of the next word isn't taken for a unit" {
  (output, wait) = each(
    ("Retry-After: 30 us-east-1", 30s),
    ("retry_after=12 day_limit=500", 12s),
    ("retry_after=12 ms=5", 12s),
    ("Retry-After: 30s, 7d41c8c is still deploying", 30s),
    ("Retry-After: 30 détails", 30s),
    ("Retry-After: 30 m5.large", 30s),
    ("Retry-After: 1m30", 1m),
    ("Retry-After: 1 hour, 2m30s", 1h + 150s),
    ("Retry-After: 5 minutes…", 5m),
    ("Retry-After: 5 minutes--sorry", 5m),
  )

  expect requested([output]) == wait
}

test "a quoted header, a timestamp with its offset set apart, and µs are read" {
  (output, wait) = each(
    (`{"Retry-After": "30"}`, 30s),
    ("\{'retry-after': '45', 'server': 'edge'}", 45s),
    ("Retry-After: 2027-01-06 12:30:30 +0000 UTC", 1830s),
    ("Retry-After: 2027-01-06 12:30:30.25 -0500 EST", 5h + 1830.25s),
    ("Retry-After: 2027-01-06 12:30:30 -0130", 2h + 30s),
    ("Retry-After: 2027-01-06 12:30:30 +0100 CET", 0s),
    ("Retry-After: 500\u{b5}s", 500us),
    ("Retry-After: 2500000 \u{3bc}s", 2.5s),
    ("Retry-After: 2s 250000\u{b5}s", 2.25s),
  )

  expect requested([output]) == wait
}

// The units that README.md gives, from the largest to the smallest.
table Unit    | nanoseconds: Int       | names: Str {
  year        | 31_536_000_000_000_000 | "y"
  week        | 604_800_000_000_000    | "w week weeks"
  day         | 86_400_000_000_000     | "d day days"
  hour        | 3_600_000_000_000      | "h hr hrs hour hours"
  minute      | 60_000_000_000         | "m min mins minute minutes"
  second      | 1_000_000_000          | "s sec secs second seconds"
  millisecond | 1_000_000              | "ms msec msecs millis millisecond milliseconds"
  microsecond | 1000                   | "us \u{b5}s \u{3bc}s usec microsecond microseconds"
  nanosecond  | 1                      | "ns"
}

test "each name of each unit has its length" {
  unit = each(Unit.all)
  for name in unit.names.words() {
    expect requested(["try again in 2000 {name}"]) == unit.nanoseconds * 2us
  }
}

// What may follow a time without being part of it.
const endings = [
  "", ".", ", 2 tries left", ": see the docs", " (of 3)", ". Hours vary", "\r\nhours",
]

type Count = Int where 0 <= it <= 99
data Part { count: Count, has_quarter: Bool, unit: Unit }

fn spaces_and_commas() -> Text {
  List.filled_by(Sim.below(4), _ => sim.one_of<Text>([" ", ","])).join("")
}

// An "and" has to be apart from the unit before it.
fn any_separator() -> Text {
  spaces_and_commas() + sim.one_of<Text>(["", " and{spaces_and_commas()}", ",and "])
}

type Parts = (Part, Part?, Part?, Part?)

fn any_name(unit: Unit) -> Text { sim.one_of(unit.names.words().list()) }

// Returns one way to write the parts, and their length.
fn write_length(parts: Parts) -> (Text, Duration) {
  var written = "", nanoseconds = i128(0)
  for index, part in [some(parts.0), parts.1, parts.2, parts.3].filter_map(part => part) {
    if index > 0 { written.add(any_separator()) }
    fraction = if part.has_quarter { ".25" } else { "" }
    written.add("{part.count}{fraction}{sim.one_of(["", " "])}{any_name(part.unit)}")

    // Each part counts to the nearest microsecond.
    quarters = 4 * part.count + if part.has_quarter { 1 } else { 0 }
    nanoseconds += (i128(quarters) * i128(part.unit.nanoseconds) / 4 + 500) / 1000 * 1000
  }

  (written, Int(nanoseconds / 1000) * 1us)
}

test "a length is read as it's written" (parts: Parts, delivery: Delivery) {
  (written, length) = write_length(parts)
  expect requested_by(written + sim.one_of(endings), delivery) == length
}

// What makes the letters before it the start of a longer word.
const word_rests = [
  "x", "étails", "ключ", "語", "𐐨", "_", "_limit=500", "=5", "-east-1", "-été", "-𐐨", "5",
  "5.large", "5 left", "41c8c", "41d8c", "41d8m_", "1.5s=2",
]

// What looks like one of those, but leaves a unit whole.
const near_misses = [
  "…",
  "。",
  "😀",
  "\u{a0}x",
  "-",
  "-5",
  "--sorry",
  "-…",
  "-_",
  " _x",
  " =5",
  ".x",
]

test "after a space or a comma, the start of a word is never a unit" (
  parts: Parts,
  count: u16,
  unit: Unit,
  delivery: Delivery,
) {
  word = any_name(unit) + sim.one_of(word_rests)
  expect requested_by("{count} {word}", delivery) == Int(count) * 1s

  (written, length) = write_length(parts)
  before = "{written}{sim.one_of([" ", ",", ", ", " and "])}{count}{sim.one_of(["", " "])}"
  expect requested_by(before + word, delivery) == length
}

test "a unit stays one if no word goes on from it" (parts: Parts, delivery: Delivery) {
  (written, length) = write_length(parts)
  expect requested_by(written + sim.one_of(near_misses), delivery) == length
}

test "before any space or comma, a unit is one whatever follows it" {
  rest = each("é", "_limit=500", "=5", "-east-1", "5", "5.large", "41c8c", "5 us-east-1")
  expect requested(["Retry-After: 1h2m{rest}"]) == 62m
}

test "what follows a unit counts in the same way up to the limit of 128 bytes" {
  for size in 120..128 {
    written = "Retry-After: {"30".pad_end(size - 1)}m"
    for rest in word_rests { expect requested([written + rest]) == 30s }
    for rest in near_misses { expect requested([written + rest]) == 30m }
  }
}

test "a number with no known unit is in seconds" (count: u16, delivery: Delivery) {
  ending = sim.one_of(endings[..] + [" limit=5", `,"limit":5`, " moments", "-second pause", "/ 3"])
  expect requested_by("{count}{ending}", delivery) == Int(count) * 1s
}

const punctuation = "!\"#$%&'()*+,-./:;<=>?@[\\]^_`\{|}~"

// Returns a punctuation mark and whatever follows it, or nothing.
fn any_punctuated_ending() -> Text {
  at = Sim.below(punctuation.size + 1)
  if at == punctuation.size { return "" }
  "{punctuation[at..at + 1]}{sim.one_of(["", "..", " see the docs", "see", " 12:00 GMT"])}"
}

// It stays within the 50 years that a two-digit year can reach.
type SecondsAhead = Int where -1_000_000_000 <= it <= 1_500_000_000

table Zone    | written: Str | minutes_east: Int {
  z           | "Z"          | 0
  utc         | " UTC"       | 0
  east        | "+05:30"     | 330
  west        | "-08:00"     | -480
  no_colon    | "-0330"      | -210
  whole_hours | "+01"        | 60
}

test "a timestamp is read as it's written, whatever punctuation follows it" (
  ahead: SecondsAhead,
  zone: Zone,
  delivery: Delivery,
) {
  (fraction, extra) = sim.one_of([("", 0s), (".5", 500ms), (".000250000", 250us)])
  local = time.format_ms(attempt_end + ahead * 1s + zone.minutes_east * 1m)
  written = "{local[..10]}{sim.one_of(["T", " "])}{local[11..19]}{fraction}{zone.written}"
  expect requested_by(written + any_punctuated_ending(), delivery) == max(ahead * 1s + extra, 0s)
}

test "an HTTP date is read as it's written, whatever punctuation follows it" (
  ahead: SecondsAhead,
  delivery: Delivery,
) {
  usual = time.format_http(attempt_end + ahead * 1s)
  [_, day, month, year, clock, _] = usual.words().list() else panic("it has six words")

  // The day of the week isn't compared with the date.
  written = sim.one_of([
    usual,
    "Wednesday, {day}-{month}-{year[2..]} {clock} GMT",
    "Wed {month} {day.trim_prefix("0").pad_start(2)} {clock} {year}",
  ])

  expect requested_by(written + any_punctuated_ending(), delivery) == max(ahead * 1s, 0s)
}

// Writes what a clock shows at `local`, in any form of date, and then UTC or GMT.
fn any_date_and_zone(local: Moment) -> Text {
  stamp = time.format_ms(local)
  [weekday, day, month, year, clock, _] =
    time.format_http(local).words().list() else panic("it has six words")

  date = sim.one_of<Text>([
    "{stamp[..10]}{sim.one_of(["T", " "])}{clock}{sim.one_of(["", ".000"])}",
    "{weekday} {day} {month} {year} {clock}",
    "Wednesday, {day}-{month}-{year[2..]} {clock}",
    "Wed {month} {day.trim_prefix("0").pad_start(2)} {clock} {year}",
  ])

  "{date} {sim.one_of(["UTC", "GMT", "utc"])}"
}

type MinutesEast = Int where -1439 <= it <= 1439

fn any_offset(east: MinutesEast) -> Text {
  sign = if east == 0 { sim.one_of(["+", "-"]) } else if east > 0 { "+" } else { "-" }
  hours = (east.abs() / 60).zero_pad(2)
  "{sign}{hours}{sim.one_of([":", ""])}{(east.abs() % 60).zero_pad(2)}"
}

test "an offset straight after UTC or GMT is read, whatever punctuation follows it" (
  ahead: SecondsAhead,
  east: MinutesEast,
  delivery: Delivery,
) {
  written = any_date_and_zone(attempt_end + ahead * 1s + east * 1m) + any_offset(east)
  expect requested_by(written + any_punctuated_ending(), delivery) == max(ahead * 1s, 0s)
}

test "a timestamp's offset may follow a space, and a zone's name after it changes nothing" (
  ahead: SecondsAhead,
  east: MinutesEast,
  delivery: Delivery,
) {
  local = time.format_ms(attempt_end + ahead * 1s + east * 1m)
  stamp = "{local[..10]}{sim.one_of(["T", " "])}{local[11..19]}{sim.one_of(["", ".000"])}"
  name = sim.one_of(["", " UTC", " GMT", " EST", " -03", " UTC-8", " GMT+0100", " UTC m=+0.25"])
  written = "{stamp} {any_offset(east)}{name}"
  expect requested_by(written + any_punctuated_ending(), delivery) == max(ahead * 1s, 0s)
}

test "a time is ignored if any other offset follows UTC, GMT or a space" (delivery: Delivery) {
  amount = each("5", "05", "530", "5:30", "05:3", "05.30", "05000", "05:000", "24:00", "0560")
  start = each<Text>(any_date_and_zone(attempt_end + 100h), "2099-01-07 10:00:00 ")
  written = "{start}{sim.one_of(["+", "-"])}{amount}"
  expect requested_by(written + any_punctuated_ending(), delivery) == 0s
}

test "an offset is never dropped because the time is too long" {
  written = "2027-01-06 13:00:00.{"0".repeat(each(90..120))} {each("UTC", "GMT")}-05:00"
  expect requested(["Retry-After: {written}\n"]) == if written.size <= 128 { 6h } else { 0s }
}

test "no part of a date or a time of day is taken for seconds" (
  ahead: SecondsAhead,
  delivery: Delivery,
) {
  moment = attempt_end + ahead * 1s
  date = time.date(moment)
  clock = time.time_of_day(moment)
  year = "{date.year}"
  day = date.day.zero_pad(sim.one_of([1, 2]))
  name = time.month_names[date.month - 1]
  month = sim.one_of(["{date.month}", date.month.zero_pad(2), name, name[..3], name.first_bytes(4)])
  minute = clock.minute.zero_pad(2)
  fields = sim.one_of<List<Text>>([
    [year, month, day],
    [day, month, year],
    [month, day, year],
    [year, month],
    [day, month],
    [year, "W{date.day.zero_pad(2)}", "{date.weekday()}"],
    ["{clock.hour}", minute],
    ["{clock.hour}", minute, clock.second.zero_pad(2)],
  ])

  // None of these makes a timestamp with a zone that can be read.
  ending = sim.one_of(endings[..] + ["T09:00:00", " 09:00:00 PST", "T25:00:00Z", ":09:00", " pm"])
  expect requested_by(fields.join(sim.one_of(["-", ":", "/"])) + ending, delivery) == 0s
}

test "a number that's joined to more digits is no request" (
  first: u16,
  second: u16,
  delivery: Delivery,
) {
  joined = "{first}{sim.one_of(["", ".5"])}{sim.one_of(["-", ":", ",", "/"])}{second}"
  written = joined + sim.one_of(endings[..] + ["s", " ms", " minutes"])
  expect requested_by(written, delivery) == 0s
  expect requested_by("1 minute {written}", delivery) == 1m
}

test "what isn't a time in the future asks for no wait" {
  expect requested([
    each(
      "",
      "waited 30 seconds",
      "Retry-After:",
      "Retry-After: soon",
      `Retry-After"": 30`,
      `"Retry-After" : 30`,
      `"Retry-After" 30`,
      "Retry-After: 2099-01-07 10:00:00  +0000",
      "Retry-After: 2099-01-07 10:00:00 GMT",
      "Retry-After: Wed, 07 Jan 2099 10:00:00 +0000",
      "Retry-After: -5",
      "Retry-After:\n30",
      "Retry-After: Wed, 06 Jan 2027 11:30:00 GMT",
      "Retry-After: Wed Jan 13 12:02:00 2027 +0100",
      "Retry-After: Wed Jan 13 12:02:00 2027 PST",
      "Retry-After: Wed Jan 13 12:02:00 20270",
      "Retry-After: 2099-01-06T09:00:00+01:99",
      "Retry-After: 2099-02-30T09:00:00Z",
      "Retry-After: 06/Jan/2099:09:00:00 +0000",
      "Retry-After: 2027-JanuaryT09:00:00",
    ),
  ]) == 0s
}

test "text in no form of its own is read as README.md's limits say" {
  (written, wait) = each(
    ("06-Jan-2027", 0s),
    ("06-Okt-2027", 6s),
    ("6th-Jan-2027", 6s),
    ("2027-Q1", 2027s),
    ("5-minute", 5s),
    ("5\tminutes", 5s),
    ("2 months", 2s),
    ("500\u{b5}sec", 500s),
    ("500 \u{3bc}m", 500s),
    ("1e3", 1s),
    (".5s", 0s),
    ("5 minutes, 2 days left", 48h + 5m),
    ("1799218800", 1_799_218_800s),
    ("Wed Jan  6 13:00:00 2027 (PST)", 1h),
    ("Wed Jan  6 13:00:00 2027 (GMT-0800)", 1h),
    ("Wed, 06 Jan 2027 13:00:00 GMT -0500", 1h),
  )

  expect requested(["Retry-After: {written}"]) == wait
}

test "a time begins where the wording ends" {
  var requests = Requests.new(["at 14"], attempt_end)
  requests.add("try again at 14:30")
  expect requests.finish(attempt_end) == 30s
}

test "the longest request counts" {
  expect requested(["Retry-After: 5\nRetry-After: 90\ntry again in 1m"]) == 90s
  expect requested([
    "Retry-After: 2027-01-06T12:01:00Z Retry-After: 2027-01-06T11:00:00Z Retry-After: 5",
  ]) == 1m
}

test "a request is read whole, wherever the output is cut" {
  filler = ".".repeat(200)
  output = "{filler}try again in 1500ms{each("", filler)}".bytes
  size = each(1..=output.size)
  expect requested(output.chunks(size).list()) == 1500ms
}

test "a long run of spaces doesn't cut a number or a word short" {
  expect requested(["Retry-After:{" ".repeat(124)}2020-01-06"]) == 0s
  expect requested(["Retry-After:{" ".repeat(123)}500 milliseconds"]) == 500ms
  expect requested(["Retry-After: 30{" ".repeat(124)}more to come"]) == 30s
}

test "a time is read whole if it's shorter than 128 bytes" (delivery: Delivery) {
  expect requested_by("{"1m".pad_end(125)}5s.", delivery) == 65s
  expect requested_by("{"1m".pad_end(126)}5s.", delivery) == 1m
}

test "no part of a word is taken for a unit, wherever the word is" (delivery: Delivery) {
  word = sim.one_of(["more", "minutely", "however", "done", "yes"])
  for gap in 1..150 {
    expect requested_by("30{" ".repeat(gap)}{word}", delivery) == 30s
  }
}

test "each of several padded requests is read" (
  requests: List<(Filler, u16)>,
  piece_size: PieceSize,
) {
  output = requests.map(((padding, count)) => "Retry-After:{" ".repeat(padding)}{count};").join("")
  longest = requests.map(((_, count)) => Int(count)).max() else 0
  expect requested(output.bytes.chunks(piece_size).list()) == longest * 1s
}

test "any bytes may follow a wording, and cutting them changes nothing" (
  first: List<u8>,
  second: List<u8>,
) {
  expect requested(["Retry-After: 1", first, second])
    == requested([concat(["Retry-After: 1", first, second])])
}

test "only the end of the output is kept" {
  var requests = Requests.new([], Moment.epoch())
  for _ in 0..100 { requests.add("Retry-After: 1 ") }
  expect requests.unread.size <= 146

  requests.add("Retry-After:")
  for _ in 0..100 { requests.add(" ".repeat(100)) }
  expect requests.unread.size <= 146
}
