// When two departments' names count as the same.
import unicode

// Names match if their keys do, and a name is blank if its key is empty. What's unseen goes first,
// since it may be inside a run of spaces, or between a letter and its accent.
pub fn key(name: Str) -> Text {
  var seen = ""
  for c in name.chars {
    if not is_unseen(c) { seen.push_char(c) }
  }

  unicode.name_key(unicode.words(seen).join(" "))
}

// A tab or a line break is a control character too, but counts as a space.
fn is_unseen(c: Char) -> Bool {
  not c.is_space() and (unicode.category(c) is :control or unicode.is_default_ignorable(c))
}
