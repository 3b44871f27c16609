fn classify(ending: Ending, pieces: [Str]) -> Text? {
  classes = [
    Class { name: "usage", endings: [:exited(2), :exited(64)], treatment: :permanent },
    Class { name: "busy", endings: [:exited(1)], phrases: ["503", "busy"], treatment: :permanent },
    Class { name: "crash", endings: [:killed(11)], treatment: :permanent },
    Class { name: "stopped", endings: [:exited(124), :killed(15)], treatment: :permanent },
    Class { name: "quiet", endings: [:exited(5), :cut_off(:silence)], treatment: :permanent },
    Class { name: "network", phrases: ["timed out"], treatment: :permanent },
  ]

  var classifier = Classifier.new(classes)
  for piece in pieces { classifier.add(piece) }
  classes[try classifier.classify(ending)].name
}

test "the first class that matches decides, whichever phrase came first" {
  expect classify(:exited(1), ["timed out\n", "bu", "sy\n"]) == "busy"
  expect classify(:exited(64), ["busy, timed out"]) == "usage"
}

test "a class needs one of its endings and one of its phrases" {
  expect classify(:exited(1), ["503"]) == "busy"
  expect classify(:exited(3), ["503"]) is none
  expect classify(:exited(1), ["404"]) is none
}

test "a class with no endings takes any of them" {
  expect classify(each(:exited(255), :killed(9), :cut_off(:timeout)), ["timed", " out"])
    == "network"
}

test "a signal isn't an exit code" {
  expect classify(:killed(11), []) == "crash"
  expect classify(each(:exited(11), :exited(139), :killed(2)), []) is none
}

test "a limit is an ending of its own" {
  expect classify(each(:cut_off(:silence), :exited(5)), []) == "quiet"
  expect classify(:cut_off(:timeout), []) is none
}

expect Ending.killed(9).exit_code() == 137
expect Ending.cut_off(:silence).exit_code() == 124
