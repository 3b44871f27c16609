// Draws a policy and a command's failures, and works out from README.md what retry does with them.
// It shares no code with the program.
import sim
import unix { SignalKind }

// Some exit codes are also a signal's number, or what a shell would report for one.
table End | condition: Str   | code: u8 | signal: SignalKind? = none {
  one     | "exit 1"         | 1
  nine    | "exit 9"         | 9
  high    | "exit 130-140"   | 137
  hangup  | "signal 1"       | 129      | :hup
  kill    | "signal KILL"    | 137      | :kill
  term    | "signal sigterm" | 143      | :term
  timeout | "limit timeout"  | 124
  silence | "limit silence"  | 124
}

// Both are longer than an attempt that doesn't hang can take.
const timeout = 20s
const silence = 5s

// Each cut takes a moment, and more of them could use up the room that's left before a deadline.
const max_hangs = 3

fn End.is_hang(self) -> Bool { self is :timeout | :silence }

// A class that has no `retries` is permanent.
data Rule {
  ends: List<End>,
  phrases: List<Text>,
  retries: Int?,
  delay: Duration? = none,
  growth_percent: Int? = none,
  max_delay: Duration? = none,
}

// A failed attempt, which pauses after each piece of its error output.
data Attempt { end: End, pieces: List<Text>, pause: Duration, requested: Duration }

// The command succeeds once it has had all these failures.
pub type Story {
  rules: List<Rule>,
  attempts: List<Attempt>,
  deadline: Duration?,
  max_wait: Duration?,
}

// `starts` has the time of each attempt, and `classes` the class of each failure that has one.
// `end` is when its last attempt ends. `held_delays` counts the explanations that say "held
// to --max-wait".
pub data Run {
  starts: List<Duration>,
  classes: List<Text>,
  exit_code: Int,
  end: Duration = 0s,
  held_delays: Int = 0,
}

pub fn Story.draw() -> Story {
  var rules = List.filled_by(1 + Sim.below(4), _ => draw_rule())

  // Most policies end with a class that takes anything, so that their runs are long.
  if Sim.below(4) > 0 {
    rules.push(Rule { ..draw_rule(), ends: [], phrases: [], retries: 8 })
  }

  var attempts = List<Attempt>()
  hangs = sim.one_of([0, max_hangs])
  for _ in 0..sim.one_of([0, 1, 3, 6, 9, 12]) {
    attempts.push(draw_attempt(may_hang: attempts.count(attempt => attempt.end.is_hang()) < hangs))
  }

  max_wait: Duration? = if Sim.below(2) == 0 { none } else { sim.one_of([0s, 250ms, 1.5s, 3s, 5s]) }
  unlimited = Story { rules, attempts, deadline: none, max_wait }
  if Sim.below(3) == 0 { return unlimited }
  Story { ..unlimited, deadline: draw_deadline(unlimited.expected_run().starts) }
}

// It comes as an attempt is due, just after that, or at any whole second. One that's just after is
// late enough that starting all the processes before it can't make the attempt miss.
fn draw_deadline(starts: [Duration]) -> Duration {
  room = 200ms
  due = sim.one_of(starts)
  drawn = sim.one_of([max(due, room), due + room, (1 + Sim.below(80)) * 1s])
  near = starts.first_where(start => start < drawn < start + room) else return drawn
  near + room
}

fn draw_rule() -> Rule {
  ends = List.filled_by(Sim.below(4), _ => sim.one_of(End.all))
  phrases = List.filled_by(Sim.below(3), _ => sim.one_of<Text>(["busy", "Too Busy", "time", "503"]))
  if Sim.below(6) == 5 { return Rule { ends, phrases, retries: none } }

  delay = sim.one_of<Duration?>([none, 0s, 250ms, 2s, 5s])
  Rule {
    ends,
    phrases,
    retries: 5 - Sim.below(6),
    delay,
    growth_percent: sim.one_of<Int?>([none, 100, 133, 150, 300]),
    max_delay: sim.one_of<Duration?>([none, 0s, 500ms, 7s]).map(room => (delay else 0s) + room),
  }
}

fn draw_attempt(may_hang: Bool) -> Attempt {
  message = sim.one_of(["", "BUSY", "too busy\n", "bus y", "timed out", "503: busy this time"])
  (request, requested) = sim.one_of([
    ("", 0s),
    (" Retry-After: 3", 3s),
    (" try again in 1.5s\nRetry-After: 1\n", 1.5s),
    (" try again in 14:30", 0s),
  ])

  errors = message + request
  cut = Sim.below(errors.size + 1)
  Attempt {
    end: sim.one_of(End.all.filter(end => may_hang or not end.is_hang())),
    pieces: [errors[..cut], errors[cut..]],
    pause: sim.one_of([500ms, 2s, 0s]),
    requested,
  }
}

// Each class is named by its position.
pub fn Story.policy(self) -> Text {
  var lines: List<Text> = ["wait-after 'try again in'"]
  for position, rule in @rules {
    lines.push("class {position}")
    for end in rule.ends { lines.push(end.condition) }
    for phrase in rule.phrases { lines.push("phrase '{phrase}'") }
    lines.push(if rule.retries is some(count) { "retries {count}" } else { "permanent" })
    if rule.delay is some(delay) { lines.push("delay {delay}") }
    if rule.max_delay is some(ceiling) { lines.push("max-delay {ceiling}") }
    if rule.growth_percent is some(percent) {
      lines.push("growth {percent / 100}.{(percent % 100).zero_pad(2)}")
    }
  }

  lines.join("\n")
}

pub fn Story.options(self) -> Text {
  deadline = @deadline.map(length => "--deadline {length}") else ""
  max_wait = @max_wait.map(length => "--max-wait {length}") else ""
  if @attempts.any(attempt => attempt.end.is_hang()) {
    "{deadline} {max_wait} --timeout {timeout} --silence {silence}"
  } else {
    "{deadline} {max_wait}"
  }
}

pub fn Story.hang_count(self) -> Int { @attempts.count(attempt => attempt.end.is_hang()) }

pub fn Story.hangs_at(self, index: Size) -> Bool { @attempts[index].end.is_hang() }

// Plays the command, after `earlier` attempts.
pub fn Story.act(self, earlier: Size) -> u8 {
  attempt = @attempts.get(earlier) else return 0
  for piece in attempt.pieces {
    _ = Stderr.write(piece)
    _ = Timer.sleep(attempt.pause)
  }

  while attempt.end.is_hang() {
    _ = Stderr.write("\n")
    if Timer.sleep(if attempt.end is :timeout { 3s } else { 1h }) is not :woke { return 0 }
  }

  signal = attempt.end.signal else return attempt.end.code
  Signals.exit_with_signal(signal)
  0
}

pub fn Story.expected_run(self) -> Run {
  var run = Run { starts: [0s], classes: [], exit_code: 0 }, now = 0s
  for attempt in @attempts {
    run.exit_code = attempt.end.code
    run.end = now + attempt.length()
    position = @rules.find_where(rule => rule.fits(attempt)) else return run
    earlier = run.classes.count(name => name == "{position}")
    run.classes.push("{position}")

    delay = @rules[position].delays().get(earlier) else return run
    ceiling = @max_wait else forever
    if attempt.requested > ceiling { return run }
    is_as_asked = attempt.requested > 0s and attempt.requested == ceiling
    if delay > ceiling and not is_as_asked { run.held_delays += 1 }

    now = run.end + max(min(delay, ceiling), attempt.requested)
    if now >= (@deadline else forever) { return run }
    run.starts.push(now)
  }

  Run { ..run, exit_code: 0, end: now }
}

fn Attempt.length(self) -> Duration {
  if @end is :timeout { return timeout }
  @pause * @pieces.size + if @end is :silence { silence } else { 0s }
}

fn Rule.fits(self, attempt: Attempt) -> Bool {
  errors = attempt.pieces.join("").lower_ascii()
  (@ends.is_empty() or @ends.has(attempt.end))
    and (@phrases.is_empty() or @phrases.any(phrase => errors.contains(phrase.lower_ascii())))
}

// Returns a delay for each retry that's allowed.
fn Rule.delays(self) -> List<Duration> {
  var delays = List<Duration>(), next = @delay else 1s
  for _ in 0..(@retries else 0) {
    delays.push(min(next, @max_delay else forever))
    next = (next.micros() * (@growth_percent else 200)).ceil_div(100) * 1us
  }

  delays
}
