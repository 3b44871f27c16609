// Cutting a window down to its text takes nothing from the number that it begins with.
part of written_length

proof fn date_is_kept(window: [u8], text: [u8]) {
  require begins_with_part_of_date(within_limit(window)) and is_text_of(window, text)
  claim begins_with_part_of_date(text)

  spec joint = within_limit(window).skip(0, digits)
  prove every name in time.month_names {
    every size in 3..=name.size {
      if spells_month(within_limit(window), joint + 1, name, size) {
        spells_month(text, joint + 1, name, size)
      }
    }
  }
}

proof fn length_is_kept(window: [u8], text: [u8]) {
  require simple_length(within_limit(window)) is not none and is_text_of(window, text)
  claim simple_length(text) == simple_length(within_limit(window))
}
