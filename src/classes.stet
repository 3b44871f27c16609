// Failure classes, and the rule that says which of them a failure belongs to.
import unix
import ./limits { Limit }
import ./phrases { Phrase, Search, mentions }

pub type FailureCode = Int where 1 <= it <= 255

// The others are CHLD, CONT, STOP, TSTP, TTIN, TTOU and URG, which are 17 to 23, and WINCH. They're
// ignored, or they suspend or resume a process.
pub type FatalSignal = unix.SignalNumber where it is not 17..=23 | 28

// How a failed attempt ended. One that was cut off has no exit code or signal of its own.
pub type Ending = exited(FailureCode) | killed(FatalSignal) | cut_off(Limit)

pub type Delay = Duration where it >= 0s
pub type Factor = Decimal(2)
pub type Growth = Factor where it >= 1

pub data Allowance {
  retries: Size,
  first_delay: Delay = 1s,
  growth: Growth = 2,
  max_delay: Delay = forever,
} where first_delay <= max_delay

pub type Treatment = permanent | retry(Allowance)

// An empty list of endings or of phrases is no condition at all.
pub data Class {
  name: Text,
  endings: List<Ending> = [],
  phrases: List<Phrase> = [],
  treatment: Treatment,
}

pub spec fn matches(class: Class, ending: Ending, output: [u8]) -> Bool {
  (class.endings.size == 0 or class.endings.has(ending)) and matches_output(class, output)
}

pub spec fn matches_output(class: Class, output: [u8]) -> Bool {
  class.phrases.size == 0 or any phrase in class.phrases { mentions(output, phrase) }
}

// Whether the class at `index` is the first that matches this failure.
pub spec fn decides(classes: [Class], index: Int, ending: Ending, output: [u8]) -> Bool {
  0 <= index < classes.size
    and matches(classes[index], ending, output)
    and every earlier in 0..index { not matches(classes[earlier], ending, output) }
}

pub fn Class.accepts(self, ending: Ending) -> Bool { @endings.is_empty() or @endings.has(ending) }

// Follows one attempt's error output, and then says which class its failure is in.
pub type Classifier { pub readonly classes: List<Class>, search: Search }
  claim every class in @classes {
    every phrase in class.phrases { @search.phrases.has(phrase) }
  }

// All the error output that it has been given.
pub spec fn Classifier.output(self) -> [u8] { @search.output }

pub fn Classifier.new(classes: [Class]) -> Classifier {
  claim result.classes == classes and result.output().size == 0

  Classifier { classes, search: Search.new(classes.flat_map(class => class.phrases)) }
}

pub fn Classifier.add(edit self, piece: [u8]) {
  claim @output() == (old self).output() + piece and @classes == old @classes

  @search.add(piece)
}

// Returns the position of the first class that matches.
pub fn Classifier.classify(self, ending: Ending) -> Size? {
  claim if result is some(index) { decides(@classes, index, ending, @output()) }
  claim if result is none {
    every class in @classes { not matches(class, ending, @output()) }
  }

  @classes.find_where(class => {
    class.accepts(ending) and (class.phrases.is_empty() or @found_phrase(class) is not none)
  })
}

// Returns the first of the class's phrases that the output has.
pub fn Classifier.found_phrase(self, class: Class) -> Phrase? {
  claim if result is some(phrase) and @classes.has(class) {
    class.phrases.has(phrase) and mentions(@output(), phrase)
  }

  class.phrases.first_where(phrase => @search.has_found(phrase))
}

// The code that a shell would report, or timeout if it was cut off.
pub fn Ending.exit_code(self) -> u8 {
  claim result != 0

  match self {
    :exited(code) => u8(code)
    :killed(number) => u8(128 + number)
    :cut_off(_) => 124
  }
}
