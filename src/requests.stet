// Finds the waits that a command asks for in its error output, as in "Retry-After: 30".
import ./classes { Delay }
import ./phrases { Phrase }
import ./waits { Waits }
import ./written_time { value_size }

const standard_marker: Phrase = "Retry-After:"
const lead_in = ascii_set(" \t:=\"'")

pub type Requests {
  markers: List<List<u8>>,
  // The end of the output, where a marker's time may not have arrived yet. Like the markers, it's
  // in lower case.
  unread: List<u8> = [],
  // Where to go on in `unread`, if a marker has been dropped before its time has all arrived.
  resume_at: Size? = none,
  waits: Waits,
}

pub fn Requests.new(other_markers: [Phrase], now: Moment) -> Requests {
  markers = (other_markers + [standard_marker]).map(marker => marker.bytes.lower_ascii())
  Requests { markers, waits: Waits.new(now) }
}

pub fn Requests.add(edit self, piece: [u8]) {
  @unread.append(piece.lower_ascii())
  longest_marker = @markers.map(marker => marker.size).max() else panic("one marker is standard")
  @read_markers_before(max(@unread.size - longest_marker - value_size, 0), has_ended: false)
}

// Call this once the output has ended. Returns the shortest wait that honors every request.
pub fn Requests.finish(edit self, now: Moment) -> Delay {
  @read_markers_before(@unread.size, has_ended: true)
  @waits.needed(now)
}

fn Requests.read_markers_before(edit self, end: Size, has_ended: Bool) {
  var starts = List<Size>()
  if @resume_at.take() is some(at) { starts.push(@unread.skip(at, lead_in)) }
  for marker in @markers {
    var from = 0
    while @unread[from..].find_bytes(marker) is some(offset) and from + offset < end {
      start = @unread.skip(from + offset + marker.size, lead_in)
      starts.push(start)

      // A marker that ends inside that lead-in would only lead to the same time.
      from = start - marker.size + 1
    }
  }

  for start in starts {
    value = @unread[start..].first_items(value_size)
    if value.size < value_size and not has_ended {
      // Only a lead-in that runs into the last `value_size` bytes gets here, so there's just one.
      @resume_at = start - end
    } else {
      @waits.add(value)
    }
  }

  @unread.remove_range(0, end)
}
