// Looks for phrases in output that arrives in pieces, and keeps only the end of that output.

pub type Phrase = Text where it.size > 0

// The case of ASCII letters doesn't matter.
pub spec fn mentions(output: [u8], phrase: Str) -> Bool {
  output.lower_ascii().contains(phrase.bytes.lower_ascii())
}

pub type Search {
  pub readonly phrases: List<Phrase>,
  found: Set<Phrase>,
  // The end of the output in lower case, where a phrase may have begun.
  tail: List<u8>,
  tail_limit: Size,
  pub readonly output: ProofOnly<List<u8>>,
}
  claim every phrase in @phrases { @found.has(phrase) == mentions(@output, phrase) }
  claim every phrase in @phrases { phrase.size <= @tail_limit }
  claim @tail == @output.lower_ascii()[max(@output.size - @tail_limit, 0)..]

pub fn Search.new(take phrases: List<Phrase>) -> Search {
  claim result.phrases == old phrases and result.output.size == 0

  tail_limit = phrases.map(phrase => phrase.size).max() else 0
  Search { phrases, found: Set(), tail: [], tail_limit, output: proof_only([]) }
}

pub fn Search.add(edit self, piece: [u8]) {
  claim @output == old @output + piece and @phrases == old @phrases

  window = @tail + piece.lower_ascii()
  new = @phrases.filter(phrase => {
    not @found.has(phrase) and window.contains(phrase.bytes.lower_ascii())
  })

  prove every phrase in @phrases {
    mentions(@output + piece, phrase)
      == (mentions(@output, phrase) or window.contains(phrase.bytes.lower_ascii()))
  } by {
    tail_is_enough(
      @output.lower_ascii(),
      piece.lower_ascii(),
      phrase.bytes.lower_ascii(),
      @tail_limit,
    )
  }

  @found.extend(new)
  @tail = copy window.last_items(@tail_limit)
  @output = proof_only(@output + piece)
}

pub fn Search.has_found(self, phrase: Phrase) -> Bool {
  claim if @phrases.has(phrase) { result == mentions(@output, phrase) }

  @found.has(phrase)
}

// A match that isn't wholly in the earlier output begins in its tail or after it.
proof fn tail_is_enough(earlier: [u8], piece: [u8], needle: [u8], tail_limit: Int) {
  require needle.size <= tail_limit

  spec start = max(earlier.size - tail_limit, 0)
  spec window = earlier[start..] + piece
  claim (earlier + piece).contains(needle) == (earlier.contains(needle) or window.contains(needle))

  prove every at in 0..earlier.size + piece.size + 1 {
    appears_at(earlier + piece, needle, at)
      == if at < start {
        appears_at(earlier, needle, at)
      } else {
        appears_at(window, needle, at - start)
      }
  }
}
