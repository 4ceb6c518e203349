import unicode

// What people call a team or a wing.
pub type Name = Text where is_name(it), "must be 1 to 80 printable characters"

fn is_name(text: Str) -> Bool {
  text.char_count() <= 80
    and not unicode.trim(text).is_empty()
    and not text.chars.any(char => char.is_unsafe_to_print())
}

expect is_name("Albatross II") and is_name("é".repeat(80))
expect not is_name(each("", "  ", "two\nlines", "a".repeat(81)))
