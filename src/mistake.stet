// What's wrong with a file, in words for the person who wrote it.
pub data Mistake {
  line: Int?,  // This is none if no one line is to blame.
  message: Text,
}

// Returns a message such as "harbor.csv:12: the height isn't a number".
pub fn Mistake.in_file(self, name: Str) -> Text {
  if @line is some(line) { "{name}:{line}: {@message}" } else { "{name}: {@message}" }
}

// A mistake that's been found by code that doesn't know which line it's working on.
pub data Problem { message: Text }

pub fn Problem.at(self, line: Int) -> Mistake { Mistake { line, message: @message } }
