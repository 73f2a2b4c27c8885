// Helpers that several modules' tests share.

pub fn lines_of(text: Str) -> List<List<u8>> { text.lines().map(line => copy line.bytes) }
