// Finding requests in the output. The forms of time are tested beside the code that reads them.
import ./request_helpers { Filler, PieceSize, attempt_end, requested }

test "a time follows a wording and its lead-in" {
  (output, wait) = each(
    ("< retry-after: 30\r\n", 30s),
    ("'retry_after': '12'", 12s),
    (`{"retry_after": 12, "limit": 5}`, 12s),
    (`{"Retry-After": "30"}`, 30s),
    ("\{'retry-after': '45', 'server': 'edge'}", 45s),
  )

  expect requested([output]) == wait
}

test "nothing is requested without both a wording and a time on its line" {
  output = each(
    "",
    "waited 30 seconds",
    "Retry-After:",
    "Retry-After: soon",
    `Retry-After"": 30`,
    `"Retry-After" : 30`,
    `"Retry-After" 30`,
    "Retry-After:\n30",
  )

  expect requested([output]) == 0s
}

test "a time begins where the wording ends" {
  var requests = Requests.new(["at 14"], attempt_end)
  requests.add("try again at 14:30")
  expect requests.finish(attempt_end) == 30s
}

test "the longest request counts" {
  expect requested(["Retry-After: 5\nRetry-After: 90\ntry again in 1m"]) == 90s
  expect requested([
    "Retry-After: 2027-01-06T12:01:00Z Retry-After: 2027-01-06T11:00:00Z Retry-After: 5",
  ]) == 1m
}

test "a request is read whole, wherever the output is cut" {
  filler = ".".repeat(200)
  output = "{filler}try again in 1500ms{each("", filler)}".bytes
  size = each(1..=output.size)
  expect requested(output.chunks(size).list()) == 1500ms
}

test "a long lead-in doesn't cut a number or a word short" {
  expect requested(["Retry-After:{" ".repeat(124)}2020-01-06"]) == 0s
  expect requested(["Retry-After:{" ".repeat(123)}500 milliseconds"]) == 500ms
}

test "each of several padded requests is read" (
  requests: List<(Filler, u16)>,
  piece_size: PieceSize,
) {
  output = requests.map(((padding, count)) => "Retry-After:{" ".repeat(padding)}{count};").join("")
  longest = requests.map(((_, count)) => Int(count)).max() else 0
  expect requested(output.bytes.chunks(piece_size).list()) == longest * 1s
}

test "any bytes may follow a wording, and cutting them changes nothing" (
  first: List<u8>,
  second: List<u8>,
) {
  expect requested(["Retry-After: 1", first, second])
    == requested([concat(["Retry-After: 1", first, second])])
}

// A request that's still arriving needs room for the longest standard wording, for a time of 128
// bytes, and for a hyphen and a four-byte letter that may show that its unit only begins a word.
// That's 146 bytes. A lead-in takes none, however long it is.
const most_kept = `Retry-After":`.size + 128 + 5

test "only the end of the output is kept" {
  var requests = Requests.new([], Moment.epoch())
  for _ in 0..100 { requests.add("Retry-After: 1 ") }
  expect requests.unread.size <= most_kept

  requests.add("Retry-After:")
  for _ in 0..100 { requests.add(" ".repeat(100)) }
  expect requests.unread.size <= most_kept
}
