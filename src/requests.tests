fn requested(pieces: [[u8]]) -> Duration {
  now = time.parse("2027-01-06T12:00:00Z") else panic("it's a valid time")
  var requests = Requests.new(["Try again in", "retry_after"], now - 1h)
  for piece in pieces { requests.add(piece) }
  requests.finish(now)
}

test "each form of time is read" {
  (output, wait) = each(
    ("< retry-after: 30\r\n", 30s),
    ("Retry-After:0.25", 250ms),
    (`{"retry_after": 12, "limit": 5}`, 12s),
    ("Please try again in 7.", 7s),
    ("try again in 250ms", 250ms),
    ("try again in 1m30s (2 tries left)", 90s),
    ("try again in 30s, 2 tries left", 30s),
    ("try again in 1 hour, 2 Minutes and 1 second.", 1h + 121s),
    ("Retry-After: 5\nminutes matter", 5s),
    ("Retry-After: Wed, 06 Jan 2027 12:02:00 GMT (from the proxy)", 2m),
    ("Retry-After: Wed Jan  6 12:02:00 2027\r\n", 2m),
    ("Retry-After: 2027-01-06T13:03:00+01:00.", 3m),
    ("Retry-After: 2027-01-06T12:00:01.5Z", 1.5s),
    ("Retry-After: 99999999999999999999999999", forever),
  )

  expect requested([output]) == wait
}

test "what isn't a time in the future asks for no wait" {
  expect requested([
    each(
      "",
      "waited 30 seconds",
      "Retry-After:",
      "Retry-After: soon",
      "Retry-After: -5",
      "Retry-After:\n30",
      "Retry-After: Wed, 06 Jan 2027 11:30:00 GMT",
    ),
  ]) == 0s
}

test "the longest request counts" {
  expect requested(["Retry-After: 5\nRetry-After: 90\ntry again in 1m"]) == 90s
  expect requested([
    "Retry-After: 2027-01-06T12:01:00Z Retry-After: 2027-01-06T11:00:00Z Retry-After: 5",
  ]) == 1m
}

test "a request is read whole, wherever the output is cut" {
  filler = ".".repeat(200)
  output = "{filler}try again in 1500ms{each("", filler)}".bytes
  size = each(1..=output.size)
  expect requested(output.chunks(size).list()) == 1500ms
}

test "any bytes may follow a marker, and cutting them changes nothing" (
  first: List<u8>,
  second: List<u8>,
) {
  expect requested(["Retry-After: 1", first, second])
    == requested([concat(["Retry-After: 1", first, second])])
}

test "only the end of the output is kept" {
  var requests = Requests.new([], Moment.epoch())
  for _ in 0..100 { requests.add("Retry-After: 1 ") }
  expect requests.unread.size <= 140
}
