test "a phrase is found wherever the output is cut, in any case" {
  output = "error: Service UNAVAILABLE\n".bytes
  cut = each(0..=output.size)
  var search = Search.new(["service Unavailable", "available now"])
  search.add(output[..cut])
  search.add(output[cut..])
  expect search.has_found("service Unavailable") and not search.has_found("available now")
}

test "a phrase is found when it comes a byte at a time, even inside a character" {
  var search = Search.new(["occupé"])
  for byte in "très occupé, désolé".bytes { search.add([byte]) }
  expect search.has_found("occupé")
}

test "only the end of the output is kept" {
  var search = Search.new(["busy"])
  for _ in 0..100 { search.add("0123456789") }
  expect search.tail.size <= 4
}

// With so few letters, phrases often overlap and nearly match.
table Letter | text: Str {
  a          | "a"
  b          | "b"
  capital_a  | "A"
}

fn spell(letters: [Letter]) -> Text { letters.map(letter => letter.text).join("") }

test "it finds what a search of the whole output does" (
  words: List<List<Letter>>,
  pieces: List<List<Letter>>,
) {
  phrases = words.filter_map(word => Phrase.of(spell(word)))
  var search = Search.new(phrases), whole = ""
  for piece in pieces {
    search.add(spell(piece))
    whole.add(spell(piece))
  }

  for phrase in phrases {
    expect search.has_found(phrase) == whole.lower_ascii().contains(phrase.lower_ascii())
  }
}
