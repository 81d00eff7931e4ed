// What's wrong with a file, in words for the person who wrote it.
pub data Mistake {
  line: Int?,  // This is none if no one line is to blame.
  message: Text,
}

// Returns a message such as "harbor.csv:12: the height isn't a number".
pub fn Mistake.in_file(self, name: Str) -> Text {
  if @line is some(line) { "{name}:{line}: {@message}" } else { "{name}: {@message}" }
}
