// Finds the classes that can never decide anything, because earlier ones take all their failures.
//
// More output can only make more classes match. So a class has its best chance when the output is
// just one of its own phrases, and it's enough to try each of those with each ending.
import ./classes { Class, Ending, decides, matches, matches_output }
import ./phrases { mentions }

pub type Reach =
  | decides(ending: Ending, output: Text)  // one failure that the class gets to decide
  | hidden(by: List<Size>)                 // the positions of the classes that take its failures

pub fn reach(classes: [Class], index: Size) -> Reach {
  require index < classes.size
  claim if result is :decides(ending, output) { decides(classes, index, ending, output.bytes) }
  claim if result is :hidden(_) {
    every ending: Ending {
      every output: List<u8> { not decides(classes, index, ending, output) }
    }
  }

  class = classes[index]
  endings = all_endings().filter(ending => class.accepts(ending))
  var takers = Set<Size>()
  outputs = shortest_outputs(class)
  for output in outputs {
    rivals = matching_output(classes[..index], output)
    for at, ending in endings {
      invariant every tried in endings[..at] { is_taken(classes, index, tried, output.bytes) }

      taker = rivals.first_where(rival => classes[rival].accepts(ending))
        else return :decides(ending, output)
      takers.add(taker)
    }
  }

  prove every ending: Ending {
    every output: List<u8> { not decides(classes, index, ending, output) }
  } by {
    shortest_outputs_are_enough(classes, index, outputs, ending, output)
  }

  :hidden(takers.keys().sorted())
}

fn shortest_outputs(class: Class) -> List<Text> {
  claim every output in result { matches_output(class, output.bytes) }
  claim if class.phrases.size == 0 {
    result == [""]
  } else {
    every phrase in class.phrases { result.has(phrase) }
  }

  if class.phrases.is_empty() { [""] } else { class.phrases.map(phrase => Text(phrase)) }
}

// Returns the positions of the classes whose phrases, if they have any, are satisfied by `output`.
fn matching_output(classes: [Class], output: Str) -> List<Size> {
  claim every position in result { position < classes.size }
  claim every position, class in classes {
    result.has(position) == matches_output(class, output.bytes)
  }

  lower = output.bytes.lower_ascii()
  var positions = List<Size>()
  for position, class in classes {
    if class.phrases.is_empty()
        or class.phrases.any(phrase => lower.contains(phrase.bytes.lower_ascii())) {
      positions.push(position)
    }
  }

  positions
}

fn all_endings() -> List<Ending> {
  claim every ending: Ending { result.has(ending) }

  exits = List.filled_by(255, at => Ending.exited(at + 1))
  signals = List.filled_by(64, at => Ending.killed(at + 1))
  prove every ending: Ending {
    match ending {
      :exited(code) => exits[code - 1] == ending
      :killed(number) => signals[number - 1] == ending
    }
  }

  exits + signals
}

// Returns a sentence for each class that's hidden.
pub fn warnings(classes: [Class]) -> List<Text> {
  var sentences = List<Text>()
  for index, class in classes {
    if reach(classes, index) is :hidden(takers) {
      names = takers.map(taker => classes[taker].name).join(", ")
      sentences.push("class {class.name} can never decide: it's completely hidden by {names}")
    }
  }

  sentences
}

spec fn is_taken(classes: [Class], index: Int, ending: Ending, output: [u8]) -> Bool {
  index <= classes.size and any earlier in 0..index { matches(classes[earlier], ending, output) }
}

// Any output that the class matches has one of its shortest outputs in it, and so it also matches
// the earlier class that took that one.
proof fn shortest_outputs_are_enough(
  classes: [Class],
  index: Int,
  outputs: [Text],
  ending: Ending,
  output: [u8],
) {
  require 0 <= index < classes.size

  spec class = classes[index]

  require if class.phrases.size == 0 {
    outputs == [""]
  } else {
    every phrase in class.phrases { outputs.has(phrase) }
  }

  require if class.endings.size == 0 or class.endings.has(ending) {
    every shortest in outputs { is_taken(classes, index, ending, shortest.bytes) }
  }

  claim not decides(classes, index, ending, output)
}
