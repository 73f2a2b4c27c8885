// The text of a plan or a log, split into lines.

// The lines are without their endings, and needn't be UTF-8.
pub data TextFile { lines: List<List<u8>>, has_last_ending: Bool }

// Only a file's last line can lack an ending.
pub data Line { number: Int, bytes: [u8], has_ending: Bool }

const byte_order_mark: [u8] = [0xef, 0xbb, 0xbf]

// A lone CR ends a line too, or the entries after it would be skipped as a remark on the first.
pub fn TextFile.new(contents: [u8]) -> TextFile {
  text = contents.strip_prefix(byte_order_mark) else contents
  var lines = List<List<u8>>()
  for part in (text.strip_suffix("\n") else text).split('\n') {
    for line in part.trim_end_chars("\r").split('\r') { lines.push(copy line) }
  }

  TextFile { lines, has_last_ending: text.last() is some('\n' | '\r') }
}

// Lines are numbered from 1.
pub fn TextFile.line(self, number: Int) -> Line {
  claim result.number == number and result.bytes == @lines[number - 1]
  claim (not result.has_ending) == (number == @lines.size and not @has_last_ending)

  Line { number, bytes: @lines[number - 1], has_ending: number < @lines.size or @has_last_ending }
}

// Both kinds of file skip blank lines and comments.
pub fn is_skipped(line: [u8]) -> Bool {
  text = line.trim()
  text.is_empty() or text.starts_with("#")
}
