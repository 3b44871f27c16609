// Reads a policy file. Each line is a keyword and its values, which are quoted as in a shell.
import shlex
import time
import unix
import ./classes {
  Allowance, Class, Delay, Ending, Factor, FailureCode, FatalSignal, Growth, Treatment,
}
import ./limits { Limit }
import ./phrases { Phrase }

// `wordings` are the policy's own phrases after which a command names a wait. The standard ones,
// which are the spellings of "Retry-After:", are in requests.stet.
pub data Policy { classes: List<Class>, wordings: List<Phrase> }

pub data Mistake { line: Int, message: Text }

// A class whose lines are still being read.
type Draft {
  name: Text,
  line: Int,
  endings: List<Ending> = [],
  phrases: List<Phrase> = [],
  is_permanent: Bool = false,
  retries: Size? = none,
  first_delay: Delay? = none,
  growth: Growth? = none,
  max_delay: Delay? = none,
}

type Line { number: Int, keyword: Text, values: List<Text> }

pub fn parse(text: Str) -> Policy {
  var drafts = List<Draft>(), wordings = List<Phrase>()
  for index, source in text.lines() {
    line = split_line(index + 1, source) else continue
    if line.keyword == "class" {
      name = line.only_value()
      if name.is_blank() { fail line.mistake("a class needs a name") }
      if drafts.any(draft => draft.name == name) {
        fail line.mistake("there's already a class named {name}")
      }

      drafts.push(Draft { name, line: line.number })
    } else if line.keyword == "wait-after" {
      if not drafts.is_empty() {
        fail line.mistake("`wait-after` is for every class, so it goes before the first")
      }

      wordings.push(line.phrase())
    } else {
      edit draft = drafts.last() else fail line.mistake("expected `class NAME` first")
      draft.apply(line)
    }
  }

  if drafts.is_empty() {
    fail Mistake { line: 1, message: "the policy has no classes" }
  }

  Policy { classes: drafts.map(draft => draft.finish()), wordings }
}

// Returns none for a blank line or a comment.
fn split_line(number: Int, source: Str) -> Line? {
  words = shlex.split(source, skip_comments: true)
    else fail Mistake { line: number, message: "a quote or an escape isn't finished" }
  keyword = try words.first()
  Line { number, keyword, values: words[1..] }
}

fn Draft.apply(edit self, line: Line) {
  match line.keyword {
    "exit" => for value in line.some_values() { @endings.append(line.exit_codes(value)) }
    "signal" => for value in line.some_values() { @endings.push(line.signal(value)) }
    "limit" => for value in line.some_values() { @endings.push(line.limit(value)) }
    "phrase" => @phrases.push(line.phrase())
    "permanent" => {
      if not line.values.is_empty() { fail line.mistake("`permanent` takes no value") }
      @is_permanent = true
    }
    "retries" => line.set_once(edit @retries, line.count())
    "delay" => line.set_once(edit @first_delay, line.delay())
    "growth" => line.set_once(edit @growth, line.growth())
    "max-delay" => line.set_once(edit @max_delay, line.delay())
    else => fail line.mistake("`{line.keyword}` isn't a keyword")
  }
}

fn Draft.finish(self) -> Class {
  Class { name: @name, endings: @endings, phrases: @phrases, treatment: @treatment() }
}

fn Draft.treatment(self) -> Treatment {
  if @is_permanent {
    has_delay = @first_delay is not none or @growth is not none or @max_delay is not none
    if @retries is not none or has_delay {
      fail @mistake("is permanent, so it can't have retries or delays")
    }

    return :permanent
  }

  retries = @retries else fail @mistake("needs `retries N` or `permanent`")
  usual = Allowance { retries }
  max_delay = @max_delay else usual.max_delay
  first_delay = @first_delay else min(usual.first_delay, max_delay)
  if first_delay > max_delay { fail @mistake("has a delay that's above its max-delay") }
  :retry(Allowance { retries, first_delay, growth: @growth else usual.growth, max_delay })
}

fn Draft.mistake(self, problem: Str) -> Mistake {
  Mistake { line: @line, message: "class {@name} {problem}" }
}

fn Line.mistake(self, message: Str) -> Mistake { Mistake { line: @number, message } }

fn Line.set_once<T: Copy>(self, edit setting: T?, take value: T) {
  if setting is not none { fail @mistake("this class already has `{@keyword}`") }
  setting = value
}

fn Line.only_value(self) -> Text {
  [value] = @values else fail @mistake("`{@keyword}` takes one value, in quotes if it has spaces")
  value
}

fn Line.some_values(self) -> List<Text> {
  if @values.is_empty() { fail @mistake("`{@keyword}` needs at least one value") }
  @values
}

// Reads one code, or a range such as 64-78.
fn Line.exit_codes(self, value: Str) -> List<Ending> {
  (first, last) = value.cut('-')
  (some(low), some(high)) = (parse_code(first), parse_code(last else first))
    else fail @mistake("`{value}` isn't an exit code from 1 to 255, or a range of them")

  if low > high { fail @mistake("the range {value} is backward") }
  var endings = List<Ending>()
  for code in low..=high { endings.push(:exited(code)) }
  endings
}

fn parse_code(digits: Str) -> FailureCode? { FailureCode.of(try digits.parse_digits(10)) }

fn Line.signal(self, value: Str) -> Ending {
  number = parse_signal(value) else fail @mistake("`{value}` isn't a signal")
  :killed(FatalSignal.of(number) else fail @mistake("signal `{value}` can't kill a command"))
}

// Reads KILL, SIGKILL or 9.
fn parse_signal(value: Str) -> unix.SignalNumber? {
  if value.parse_digits(10) is some(number) { return unix.SignalNumber.of(number) }
  unix.SignalKind.from_name(value.lower_ascii().trim_prefix("sig"))?.number
}

fn Line.limit(self, value: Str) -> Ending {
  :cut_off(Limit.from_name(value) else fail @mistake("`{value}` isn't `timeout` or `silence`"))
}

fn Line.phrase(self) -> Phrase {
  Phrase.of(@only_value()) else fail @mistake("a phrase can't be empty")
}

fn Line.count(self) -> Size {
  if @only_value().parse_digits(10) is some(number) and Size.of(number) is some(count) {
    return count
  }

  fail @mistake("`{@keyword}` takes a whole number, such as 3")
}

fn Line.delay(self) -> Delay {
  if time.parse_duration(@only_value()) is some(length) and Delay.of(length) is some(delay) {
    return delay
  }

  fail @mistake("`{@keyword}` takes a length of time, such as 250ms, 30s or 1m30s")
}

fn Line.growth(self) -> Growth {
  if Factor.read(@only_value()) is some(factor) and Growth.of(factor) is some(growth) {
    return growth
  }

  fail @mistake("`growth` takes a number from 1 up, with at most two decimals, such as 1.5")
}
