// Splits a layout or a harbor's file into its lines.
import ./mistake { Mistake }

// An editor may show a CR alone as a line's end. Here it isn't one, so a comment would run on over
// what looks like the next line.
pub fn lines(text: Str) -> List<Str> {
  found = text.lines()
  if found.find_where(line => line.has('\r')) is some(at) {
    fail Mistake { line: at + 1, message: "a CR isn't followed by an LF" }
  }

  found
}
