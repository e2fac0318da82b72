import unicode

// Leaves out spaces of every kind, and the unseen characters that come with pasted text.
pub fn unspaced(name: Str) -> Text {
  var kept = ""
  for char in name.chars {
    if not char.is_space() and not unicode.is_default_ignorable(char) { kept.push_char(char) }
  }

  kept
}
