import ./classes { Classifier }
import ./phrases { Phrase }
import ./policy

// Each item is a class's conditions, with semicolons between them. The classes are named by number.
fn hiders_of_last(conditions: [Str]) -> List<Size>? {
  var text = ""
  for number, lines in conditions {
    text.add("class {number}\npermanent\n{lines.replace(";", "\n")}\n")
  }

  parsed = policy.parse(text) catch e { panic("the test's policy is wrong: {e.message}") }
  if reach(parsed.classes, conditions.size - 1) is :hidden(takers) { takers } else { none }
}

test "a class is hidden by one that asks for less" {
  expect hiders_of_last(["", "exit 1; phrase busy"]) == [0]
  expect hiders_of_last(["exit 1-9", "exit 3; phrase busy"]) == [0]
  expect hiders_of_last(["phrase TIME", "phrase 'timed out'; phrase timeout"]) == [0]
}

test "several classes can hide one together" {
  expect hiders_of_last(["exit 1", "exit 7", "exit 2", "exit 1 2"]) == [0, 2]
  expect hiders_of_last(["exit 1", "phrase a", "exit 2; phrase b", "exit 1 2; phrase a; phrase b"])
    == [0, 1, 2]
  expect hiders_of_last(["limit silence", "limit timeout", "limit timeout silence; phrase a"])
    == [0, 1]
}

test "a catch-all is only hidden if both limits are taken too" {
  numbers = List.filled_by(64, n => n + 1).filter(number => number is not 17..=23 | 28)
  signals = "signal {numbers.map(n => "{n}").join(" ")}"
  expect hiders_of_last(["exit 1-255", signals, "limit timeout silence", ""]) == [0, 1, 2]
  expect hiders_of_last(["exit 1-255", signals, ""]) is none
  expect hiders_of_last(["exit 1-255", signals, each("limit timeout", "limit silence"), ""]) is none
}

test "a class that's hidden itself isn't blamed" {
  expect hiders_of_last(["exit 1-9", "exit 1", "exit 1"]) == [0]
}

test "a class that's only partly covered isn't hidden" {
  expect hiders_of_last([""]) is none
  expect hiders_of_last(["exit 1", "exit 1 2"]) is none
  expect hiders_of_last(["exit 1-255", "phrase busy"]) is none
  expect hiders_of_last(["exit 1; phrase busy", "exit 1"]) is none
  expect hiders_of_last(["phrase timeout", "phrase time"]) is none
  expect hiders_of_last(["exit 1; phrase a", "exit 2; phrase b", "exit 1 2; phrase a; phrase b"])
    is none
}

table Word | text: Str {
  a        | "a"
  b        | "b"
  ab       | "aB"
  ba       | "ba"
}

type SmallCode = Int where 1 <= it <= 2
data Conditions { codes: List<SmallCode>, words: List<Word> }

test "a class is hidden exactly when no failure is classified as it" (all: List<Conditions>) {
  classes = all.first_items(5).map(conditions => Class {
    name: "",
    endings: conditions.codes.map(code => Ending.exited(code)),
    phrases: conditions.words.filter_map(word => Phrase.of(word.text)),
    treatment: :permanent,
  })

  var deciders = Set<Size>()
  for output in ["", "a", "b", "ab", "ba", "a b", "aba", "bab"] {
    var classifier = Classifier.new(classes)
    classifier.add(output)
    for code in 1..=3 {
      if classifier.classify(:exited(code)) is some(index) { deciders.add(index) }
    }
  }

  for index in 0..classes.size {
    expect (reach(classes, index) is :hidden(_)) != deciders.has(index)
  }
}
