// Ending a value at a line break, or before a word that was cut short, takes nothing from its time.
part of written_time

// Whether `line` is `value` up to a line break, a word that was cut short or its end.
spec fn is_line_of(value: [u8], line: [u8]) -> Bool {
  line.is_prefix_of(value)
    and (value.get(line.size) == '\n'
      or every at in line.size..value.size { value.size >= value_size and value[at] is 'a'..='z' })
}

proof fn timestamp_is_kept(value: [u8], line: [u8], end: Int) {
  require has_timestamp(value, end) and is_line_of(value, line)
  claim has_timestamp(line, end) and line[..end] == value[..end]

  prove end <= line.size
}

proof fn date_is_kept(value: [u8], line: [u8]) {
  require begins_with_part_of_date(value) and is_line_of(value, line)
  claim begins_with_part_of_date(line)

  spec joint = value.skip(0, digits)
  prove line.skip(0, digits) == joint and joint < line.size
  prove every name in time.month_names { not name.bytes.has('\n') }
  prove every name in time.month_names {
    every size in 3..=name.size {
      if spells_month(value, joint + 1, name, size) { spells_month(line, joint + 1, name, size) }
    }
  }
}

proof fn length_is_kept(value: [u8], line: [u8]) {
  require simple_length(value) is not none and is_line_of(value, line)
  claim simple_length(line) == simple_length(value)

  spec number_end = value.skip(0, digits)
  spec word_start = value.skip(number_end, " ")
  spec end = value.skip(word_start, letters)
  prove end <= line.size
  prove line.skip(0, digits) == number_end
  prove line.skip(number_end, " ") == word_start
  prove line.skip(word_start, letters) == end
}
