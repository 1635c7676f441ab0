// Cuts pasted text into numbered lines.

pub data Line { number: Int, text: Text }

pub fn Line.words(self) -> List<Str> {
  claim result == @text.bytes.parts(' ').filter(word => not word.is_empty())

  @text.split(' ').list().filter(word => not word.is_empty())
}

spec fn is_ink(character: Int) -> Bool {
  character is not 0x20 | 0x09 | 0x0a | 0x0c | 0x0d | 0xa0 | 0xfeff
}

// All the characters but spaces, tabs, line and page breaks, and the byte order mark.
spec fn ink_in(text: [u8]) -> [Int] { utf8_chars(text).filter(is_ink) }

// Text that's copied from a web page or a spreadsheet has other spaces and line endings.
pub fn lines_of(text: Str) -> List<Line> {
  claim result.flat_map(line => ink_in(line.text)) == ink_in(text)
  claim every index, line in result { line.number == index + 1 }

  plain = with_plain_spaces(text)
  var lines = List<Line>()
  for index, line in plain.lines() {
    invariant lines.flat_map(done => ink_in(done.text))
      == plain.lines()[..index].flat_map(done => ink_in(done))

    proof utf8_chars_trimmed(line, is_ink)
    lines.push(Line { number: index + 1, text: line.trim() })
  }

  proof utf8_chars_lines(plain, is_ink)
  lines
}

fn with_plain_spaces(text: Str) -> Text {
  claim ink_in(result) == ink_in(text)

  spaced = respaced(respaced(respaced(text, "\u{feff}", ""), "\u{a0}", " "), "\t", " ")
  respaced(respaced(spaced, "\r\n", "\n"), "\r", "\n")
}

fn respaced(text: Str, space: Str, by: Str) -> Text {
  proved require ink_in(space) == ink_in(by)
  claim ink_in(result) == ink_in(text)

  proof utf8_chars_replaced(text, space, by, is_ink)
  text.replace(space, by)
}
