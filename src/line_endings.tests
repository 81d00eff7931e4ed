// Each of the three files is written with generated line endings, among lines that say nothing.
// Either all of it is read, or it's refused at its first CR that has no LF.
import ./harbor_file
import ./layout
import ./mistake { Mistake }
import ./predictions

table Ending | text: Str {
  lf         | "\n"
  cr_lf      | "\r\n"
  cr         | "\r"
}

// What follows a line: a comment or not, its ending, and those of the idle lines below it.
data Gap { has_comments: Bool, ending: Ending, idle_lines: List<Ending> } where idle_lines.size <= 2

fn written(lines: [Str], comment: Str, gaps: [Gap]) -> Text {
  var text = ""
  for at, line in lines {
    gap = gaps[at]
    text += line
    for ending in [gap.ending] + gap.idle_lines {
      if gap.has_comments { text += comment }
      text += ending.text
    }
  }

  text
}

fn expect_whole_or_refused(text: Str, reads_it_all: fn() -> Bool fails Mistake) {
  (before, after) = text.replace("\r\n", "\n").cut('\r')
  is_whole = reads_it_all() catch mistake {
    expect after is not none
    expect mistake.in_file("in") == "in:{before.count("\n") + 1}: a CR isn't followed by an LF"
    return
  }

  expect is_whole and after is none
}

test "no line of a harbor's file is lost, however it ends" (gaps: [Gap; 3]) {
  text = written(["", "high time +00:35", "low time -00:20"], "# é", gaps)
  expect_whole_or_refused(text, () => {
    harbor = harbor_file.read(text)
    harbor.high.minutes == 35 and harbor.low.minutes == -20
  })
}

test "no line of a layout is lost, however it ends" (gaps: [Gap; 3]) {
  text = "width 30\nheight 5\n" + written(["columns 2", "tide", "|x"], "# é", gaps)
  expect_whole_or_refused(text, () => {
    found = layout.read(text)
    found.columns == 2 and found.bands.get(:tide)?.size == 1
  })
}

test "no line of the predictions is lost, however it ends" (gaps: [Gap; 3]) {
  rows = ["date,time,kind,height", "2027-07-17,04:35,L,1", "2027-07-17,10:47,H,4"]
  text = written(rows, "", gaps)
  expect_whole_or_refused(text, () => predictions.read(text).tides.size == 2)
}
