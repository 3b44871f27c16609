test "every keyword is read" {
  text = """
    wait-after "try again in"

    # The order matters.
    class usage
      exit 2 64-66  # from sysexits.h
      limit silence
      permanent

    class "busy service"
      exit 1
      signal KILL sigterm 32
      limit timeout silence
      phrase "Service Unavailable"
      phrase '#503'
      retries 5
      delay 250ms
      growth 1.5
      max-delay 1m30s
    """

  expect parse(text).wordings == ["try again in"]
  expect parse(text).classes == [
    Class {
      name: "usage",
      endings: [:exited(2), :exited(64), :exited(65), :exited(66), :cut_off(:silence)],
      treatment: :permanent,
    },
    Class {
      name: "busy service",
      endings: [
        :exited(1),
        :killed(9),
        :killed(15),
        :killed(32),
        :cut_off(:timeout),
        :cut_off(:silence),
      ],
      phrases: ["Service Unavailable", "#503"],
      treatment: :retry(Allowance { retries: 5, first_delay: 250ms, growth: 1.5, max_delay: 90s }),
    },
  ]
}

test "a delay starts at a second and doubles, unless max-delay is less" {
  expect parse("class a\r\nretries 0\r\n").classes[0].treatment
    == :retry(Allowance { retries: 0, first_delay: 1s, growth: 2, max_delay: forever })
  expect parse("class a\nretries 1\nmax-delay 5ms").classes[0].treatment
    == :retry(Allowance { retries: 1, first_delay: 5ms, growth: 2, max_delay: 5ms })
}

fn mistake_in(text: Str) -> Text {
  _ = parse(text) catch e { return "{e.line}: {e.message}" }
  "no mistake"
}

test "a mistake in a class is reported at its first line" {
  expect mistake_in("# nothing") == "1: the policy has no classes"
  expect mistake_in("\nexit 1") == "2: expected `class NAME` first"
  expect mistake_in("class ''") == "1: a class needs a name"
  expect mistake_in("class a\npermanent\nclass a") == "3: there's already a class named a"
  expect mistake_in("\nclass a\nexit 1") == "2: class a needs `retries N` or `permanent`"
  expect mistake_in(
    "class a\npermanent\n{each("retries 1", "delay 1s", "growth 2", "max-delay 1s")}"
  ) == "1: class a is permanent, so it can't have retries or delays"
  expect mistake_in("class a\nretries 1\ndelay 2s\nmax-delay 1s")
    == "1: class a has a delay that's above its max-delay"
}

test "a bad line is refused, and not skipped" {
  (line, message) = each(
    ("retrys 3", "`retrys` isn't a keyword"),
    ("wait-after wait", "goes before the first"),
    ("exit", "needs at least one value"),
    ("exit 0", "isn't an exit code"),
    ("exit 1-256", "isn't an exit code"),
    ("exit 1,2", "isn't an exit code"),
    ("exit 9-3", "is backward"),
    ("signal 65", "isn't a signal"),
    ("signal KIL", "isn't a signal"),
    ("limit", "needs at least one value"),
    ("limit deadline", "`deadline` isn't `timeout` or `silence`"),
    ("limit timeout 30s", "`30s` isn't `timeout` or `silence`"),
    ("limit Timeout", "isn't `timeout` or `silence`"),
    ("phrase too busy", "in quotes"),
    ("phrase ''", "can't be empty"),
    ("phrase can't", "isn't finished"),
    ("permanent no", "takes no value"),
    ("retries 2", "already has"),
    ("retries -1", "a whole number"),
    ("retries 99999999999999999999", "a whole number"),
    ("delay 5", "a length of time"),
    ("delay -1s", "a length of time"),
    ("growth 0.99", "from 1 up"),
    ("growth 1.005", "from 1 up"),
  )

  found = mistake_in("class a\nretries 1\n{line}")
  expect found.starts_with("3: ") and found.contains(message)
}

test "no value makes it panic" (value: Text) {
  keyword =
    each("class", "exit", "signal", "limit", "phrase", "retries", "delay", "growth", "max-delay")
  _ = mistake_in("class a\n{keyword} {value}")
}
