// The waits here are counted from `attempt_end`, which is noon on 6 January 2027.
import sim
import ./request_helpers { Delivery, SecondsAhead, attempt_end, requested, requested_by }

const punctuation = "!\"#$%&'()*+,-./:;<=>?@[\\]^_`\{|}~"

// Returns a punctuation mark and whatever follows it, or nothing.
fn any_punctuated_ending() -> Text {
  at = Sim.below(punctuation.size + 1)
  if at == punctuation.size { return "" }
  "{punctuation[at..at + 1]}{sim.one_of(["", "..", " see the docs", "see", " 12:00 GMT"])}"
}

type MinutesEast = Int where -1439 <= it <= 1439

fn any_offset(east: MinutesEast) -> Text {
  sign = if east == 0 { sim.one_of(["+", "-"]) } else if east > 0 { "+" } else { "-" }
  hours = (east.abs() / 60).zero_pad(2)
  "{sign}{hours}{sim.one_of([":", ""])}{(east.abs() % 60).zero_pad(2)}"
}

// Timestamps.

test "a timestamp is read by its zone, and is ignored if that or its date can't be read" {
  (output, wait) = each(
    ("Retry-After: 2027-01-06T12:00:01.5Z", 1.5s),
    ("Retry-After: 2027-01-06T12:03:00Z-429", 3m),
    ("Retry-After: 2027-01-06T13:03:00+01:00.", 3m),
    ("Retry-After: 2027-01-06T13:03:00+0100:429", 3m),
    ("Retry-After: 2099-01-06T09:00:00+01:99", 0s),
    ("Retry-After: 2099-01-07 10:00:00 GMT", 0s),
    ("Retry-After: 2099-02-30T09:00:00Z", 0s),
  )

  expect requested([output]) == wait
}

table Zone    | written: Str | minutes_east: Int {
  z           | "Z"          | 0
  utc         | " UTC"       | 0
  east        | "+05:30"     | 330
  west        | "-08:00"     | -480
  no_colon    | "-0330"      | -210
  whole_hours | "+01"        | 60
}

test "a timestamp is read as it's written, whatever punctuation follows it" (
  ahead: SecondsAhead,
  zone: Zone,
  delivery: Delivery,
) {
  (fraction, extra) = sim.one_of([("", 0s), (".5", 500ms), (".000250000", 250us)])
  local = time.format_ms(attempt_end + ahead * 1s + zone.minutes_east * 1m)
  written = "{local[..10]}{sim.one_of(["T", " "])}{local[11..19]}{fraction}{zone.written}"
  expect requested_by(written + any_punctuated_ending(), delivery) == max(ahead * 1s + extra, 0s)
}

// Timestamps with a space before their offset.

test "one space may come before a timestamp's offset" {
  (output, wait) = each(
    ("Retry-After: 2027-01-06 12:30:30 +0000 UTC", 1830s),
    ("Retry-After: 2027-01-06 12:30:30.25 -0500 EST", 5h + 1830.25s),
    ("Retry-After: 2027-01-06 12:30:30 -0130", 2h + 30s),
    ("Retry-After: 2027-01-06 12:30:30 +0100 CET", 0s),
    ("Retry-After: 2027-01-06 12:30:30 -05:00", 5h + 1830s),
    ("Retry-After: 2027-01-06 12:30:30 -05", 0s),
    ("Retry-After: 2099-01-07 10:00:00  +0000", 0s),
  )

  expect requested([output]) == wait
}

test "a timestamp's offset may follow a space, and a zone's name after it changes nothing" (
  ahead: SecondsAhead,
  east: MinutesEast,
  delivery: Delivery,
) {
  local = time.format_ms(attempt_end + ahead * 1s + east * 1m)
  stamp = "{local[..10]}{sim.one_of(["T", " "])}{local[11..19]}{sim.one_of(["", ".000"])}"
  name = sim.one_of(["", " UTC", " GMT", " EST", " -03", " UTC-8", " GMT+0100", " UTC m=+0.25"])
  written = "{stamp} {any_offset(east)}{name}"
  expect requested_by(written + any_punctuated_ending(), delivery) == max(ahead * 1s, 0s)
}

// HTTP dates.

test "an HTTP date that ends in GMT is in UTC, and one with another zone is ignored" {
  (output, wait) = each(
    ("Retry-After: Wed, 06 Jan 2027 12:02:00 GMT (from the proxy)", 2m),
    ("Retry-After: Wed, 06 Jan 2027 11:30:00 GMT", 0s),
    ("Retry-After: Wed, 06 Jan 2027 13:00:00 GMT -0500", 1h),
    ("Retry-After: Wed, 07 Jan 2099 10:00:00 +0000", 0s),
  )

  expect requested([output]) == wait
}

test "the HTTP date with no zone is in UTC, and is ignored if a word or a number follows" {
  (output, wait) = each(
    ("Retry-After: Wed Jan  6 12:02:00 2027\r\n", 2m),
    ("Retry-After: Wed Jan  6 12:02:00 2027 (it's 12:00 GMT)", 2m),
    ("Retry-After: Wed Jan  6 13:00:00 2027 (PST)", 1h),
    ("Retry-After: Wed Jan  6 13:00:00 2027 (GMT-0800)", 1h),
    ("Retry-After: Wed Jan 13 12:02:00 2027 +0100", 0s),
    ("Retry-After: Wed Jan 13 12:02:00 2027 PST", 0s),
    ("Retry-After: Wed Jan 13 12:02:00 20270", 0s),
  )

  expect requested([output]) == wait
}

test "an HTTP date is read as it's written, whatever punctuation follows it" (
  ahead: SecondsAhead,
  delivery: Delivery,
) {
  usual = time.format_http(attempt_end + ahead * 1s)
  [_, day, month, year, clock, _] = usual.words().list() else panic("it has six words")

  // The day of the week isn't compared with the date.
  written = sim.one_of([
    usual,
    "Wednesday, {day}-{month}-{year[2..]} {clock} GMT",
    "Wed {month} {day.trim_prefix("0").pad_start(2)} {clock} {year}",
  ])

  expect requested_by(written + any_punctuated_ending(), delivery) == max(ahead * 1s, 0s)
}

// Either kind of date, with an offset straight after UTC or GMT.

// Writes what a clock shows at `local`, in any form of date, and then UTC or GMT.
fn any_date_and_zone(local: Moment) -> Text {
  stamp = time.format_ms(local)
  [weekday, day, month, year, clock, _] =
    time.format_http(local).words().list() else panic("it has six words")

  date = sim.one_of<Text>([
    "{stamp[..10]}{sim.one_of(["T", " "])}{clock}{sim.one_of(["", ".000"])}",
    "{weekday} {day} {month} {year} {clock}",
    "Wednesday, {day}-{month}-{year[2..]} {clock}",
    "Wed {month} {day.trim_prefix("0").pad_start(2)} {clock} {year}",
  ])

  "{date} {sim.one_of(["UTC", "GMT", "utc"])}"
}

test "an offset straight after UTC or GMT is read, whatever punctuation follows it" (
  ahead: SecondsAhead,
  east: MinutesEast,
  delivery: Delivery,
) {
  written = any_date_and_zone(attempt_end + ahead * 1s + east * 1m) + any_offset(east)
  expect requested_by(written + any_punctuated_ending(), delivery) == max(ahead * 1s, 0s)
}

test "a time is ignored if any other offset follows UTC, GMT or a space" (delivery: Delivery) {
  amount = each("5", "05", "530", "5:30", "05:3", "05.30", "05000", "05:000", "24:00", "0560")
  start = each<Text>(any_date_and_zone(attempt_end + 100h), "2099-01-07 10:00:00 ")
  written = "{start}{sim.one_of(["+", "-"])}{amount}"
  expect requested_by(written + any_punctuated_ending(), delivery) == 0s
}

test "an offset is never dropped because the time is too long" {
  written = "2027-01-06 13:00:00.{"0".repeat(each(90..120))} {each("UTC", "GMT")}-05:00"
  expect requested(["Retry-After: {written}\n"]) == if written.size <= 128 { 6h } else { 0s }
}
