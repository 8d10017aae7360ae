// What the readers of the grid, the places and the storm share.

// Why a places file or a storm's file is refused. `each_entry` fills in the line.
pub data Mistake { problem: Text, line: Int? = none }

pub Mistake is Shown {
  fn text(self) -> Text {
    if @line is some(line) { "line {line}: {@problem}" } else { @problem }
  }
}

pub fn without_byte_order_mark(file: Str) -> Str { file.trim_prefix("\u{feff}") }

// A line ends with LF, CR LF or a bare CR.
pub fn lines(text: Str) -> List<Str> {
  text.lines().flat_map(line => line.trim_end().split('\r').list())
}

// Gives `read_entry` the number and the text of each line that isn't blank or a comment.
pub fn each_entry(file: Str, read_entry: fn(Int, Str) fails Mistake) {
  for index, raw_line in lines(without_byte_order_mark(file)) {
    line = raw_line.trim()
    if line.is_empty() or line.starts_with("#") { continue }
    read_entry(index + 1, line) catch e { fail Mistake { problem: e.problem, line: index + 1 } }
  }
}
