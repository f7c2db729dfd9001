// The rules for the lines of an input file: where they end, and which are skipped.

// A line of an input file that can't be used.
pub data BadLine { number: Int, problem: Text }

// Ends each line with LF, and drops any byte-order marks that begin one. `lines` doesn't know the
// other line ends that a Mac or a word processor may save, so a comment would run on past them.
pub fn plain_text(saved: Str) -> Text {
  var text = saved.replace("\r\n", "\n")
  for line_end in ["\r", "\u{b}", "\u{c}", "\u{85}", "\u{2028}", "\u{2029}"] {
    text = text.replace(line_end, "\n")
  }

  text.split('\n').map(line => without_marks(line)).join("\n")
}

// Files that have been joined end to end may each have begun with a mark.
fn without_marks(line: Str) -> Str {
  var rest = line
  while rest.strip_prefix("\u{feff}") is some(after) { rest = after }
  rest
}

// Returns the lines of a file that aren't blank or comments, with their line numbers.
pub fn content_lines(text: Str) -> List<(Int, Str)> {
  var lines = List<(Int, Str)>()
  for index, line in text.lines() {
    content = line.trim()
    if not content.is_empty() and not content.starts_with("#") { lines.push((index + 1, content)) }
  }

  lines
}
