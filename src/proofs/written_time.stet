// Ending a value at a line break, or before a word that was cut short, takes nothing from its time.
part of written_time

// Whether `line` is `value` up to a line break, a word that was cut short or its end.
spec fn is_line_of(value: [u8], line: [u8]) -> Bool {
  line.is_prefix_of(value)
    and (value.get(line.size) == '\n'
      or every at in line.size..value.size { value.size >= time_size and value[at] is 'a'..='z' })
}

proof fn date_is_kept(value: [u8], line: [u8]) {
  require begins_with_part_of_date(value) and is_line_of(value, line)
  claim begins_with_part_of_date(line)

  spec joint = value.skip(0, digits)
  prove every name in time.month_names {
    every size in 3..=name.size {
      if spells_month(value, joint + 1, name, size) { spells_month(line, joint + 1, name, size) }
    }
  }
}

proof fn length_is_kept(value: [u8], line: [u8]) {
  require simple_length(value) is not none and is_line_of(value, line)
  claim simple_length(line) == simple_length(value)
}
