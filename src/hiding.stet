// Finds the classes that can never decide anything, because earlier ones take all their failures.
//
// More output can only make more classes match. So a class has its best chance when the output is
// just one of its own phrases, and it's enough to try each of those with each ending.
import ./classes { Class, Ending, FatalSignal, decides, matches, matches_output }
import ./phrases { mentions }

pub type Reach =
  | decides(ending: Ending, output: Text)  // one failure that the class gets to decide
  | hidden(by: List<Size>)                 // the positions of the classes that take its failures

pub spec fn is_hidden(classes: [Class], index: Int) -> Bool {
  every ending: Ending {
    every output: List<u8> { not decides(classes, index, ending, output) }
  }
}

// Whether the classes at `takers` are the ones to blame for hiding the class at `index`. Between
// them they match all of its failures, and each is the one that decides some.
pub spec fn is_hidden_by(classes: [Class], index: Int, takers: [Size]) -> Bool {
  (every taker in takers { takes_from(classes, taker, index) }) and every ending: Ending {
    every output: List<u8> {
      0 <= index < classes.size
        and if matches(classes[index], ending, output) { is_taken(classes, takers, ending, output) }
    }
  }
}

spec fn takes_from(classes: [Class], taker: Int, index: Int) -> Bool {
  0 <= taker < index < classes.size and any ending: Ending {
    any output: Text {
      matches(classes[index], ending, output.bytes)
        and decides(classes, taker, ending, output.bytes)
    }
  }
}

spec fn is_taken(classes: [Class], takers: [Size], ending: Ending, output: [u8]) -> Bool {
  any taker in takers {
    taker < classes.size and matches(classes[taker], ending, output)
  }
}

pub fn reach(classes: [Class], index: Size) -> Reach {
  require index < classes.size
  claim if result is :decides(ending, output) { decides(classes, index, ending, output.bytes) }
  claim if result is :hidden(_) { is_hidden(classes, index) }
  claim if result is :hidden(blamed) { is_hidden_by(classes, index, blamed) }

  class = classes[index]
  endings = all_endings().filter(ending => class.accepts(ending))
  var takers = List<Size>()
  outputs = shortest_outputs(class)
  for done, output in outputs {
    invariant every taker in takers { takes_from(classes, taker, index) }
    invariant every shortest in outputs[..done] {
      every tried in endings { is_taken(classes, takers, tried, shortest.bytes) }
    }

    rivals = matching_output(classes[..index], output)
    for at, ending in endings {
      // Each failure that has been tried is matched by a class that's blamed.
      invariant every tried in endings[..at] { is_taken(classes, takers, tried, output.bytes) }

      taker = rivals.first_where(rival => classes[rival].accepts(ending))
        else return :decides(ending, output)
      prove decides(classes, taker, ending, output.bytes)
      takers.push_unique(taker)
    }
  }

  blamed = takers.sorted()
  prove every ending: Ending {
    every output: List<u8> {
      if matches(class, ending, output) { is_taken(classes, blamed, ending, output) }
    }
  } by {
    shortest_outputs_are_enough(classes, class, blamed, outputs, ending, output)
  }

  :hidden(blamed)
}

fn shortest_outputs(class: Class) -> List<Text> {
  claim every output in result { matches_output(class, output.bytes) }
  claim if class.phrases.size == 0 {
    result == [""]
  } else {
    every phrase in class.phrases { result.has(phrase) }
  }

  if class.phrases.is_empty() { [""] } else { class.phrases.map(phrase => Text(phrase)) }
}

// Returns the positions of the classes whose phrases, if they have any, are satisfied by `output`.
fn matching_output(classes: [Class], output: Str) -> List<Size> {
  claim result.is_sorted()
  claim every position in result { position < classes.size }
  claim every position, class in classes {
    result.has(position) == matches_output(class, output.bytes)
  }

  lower = output.bytes.lower_ascii()
  var positions = List<Size>()
  for position, class in classes {
    if class.phrases.is_empty()
        or class.phrases.any(phrase => lower.contains(phrase.bytes.lower_ascii())) {
      positions.push(position)
    }
  }

  positions
}

fn all_endings() -> List<Ending> {
  claim every ending: Ending { result.has(ending) }

  exits = List.filled_by(255, at => Ending.exited(at + 1))
  numbers = List.filled_by(64, at => at + 1)
  signals = numbers.filter_map(number => FatalSignal.of(number).map(fatal => Ending.killed(fatal)))
  limits: List<Ending> = [:cut_off(:timeout), :cut_off(:silence)]
  prove every ending: Ending {
    match ending {
      :exited(code) => exits[code - 1] == ending
      :killed(number) => numbers[number - 1] == number and signals.has(ending)
      :cut_off(_) => limits.has(ending)
    }
  }

  exits + signals + limits
}

// The class at `index` is hidden by those at `takers`.
pub data Warning { index: Size, takers: List<Size> }

pub spec fn hidden_classes(classes: [Class]) -> [Int] {
  range_list(0, classes.size).filter(index => is_hidden(classes, index))
}

pub fn warnings(classes: [Class]) -> List<Warning> {
  claim result.map(warning => Int(warning.index)) == hidden_classes(classes)
  claim every warning in result { is_hidden_by(classes, warning.index, warning.takers) }

  var found = List<Warning>()
  for index in 0..classes.size {
    if reach(classes, index) is :hidden(takers) { found.push(Warning { index, takers }) }
  }

  found
}

pub fn Warning.describe(self, classes: [Class]) -> Text {
  names = @takers.map(taker => classes[taker].name).join(", ")
  "warning: class {classes[@index].name} can never decide: it's completely hidden by {names}"
}

// Any output that the class matches has one of its shortest outputs in it, and so it also matches
// the earlier class that took that one.
proof fn shortest_outputs_are_enough(
  classes: [Class],
  class: Class,
  takers: [Size],
  outputs: [Text],
  ending: Ending,
  output: [u8],
) {
  require if class.phrases.size == 0 {
    outputs == [""]
  } else {
    every phrase in class.phrases { outputs.has(phrase) }
  }

  require if class.endings.size == 0 or class.endings.has(ending) {
    every shortest in outputs { is_taken(classes, takers, ending, shortest.bytes) }
  }

  claim if matches(class, ending, output) { is_taken(classes, takers, ending, output) }
}
