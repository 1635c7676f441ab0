// Reads rows that have a name and then symbols on each line, in blocks between blank lines.
import ./guessing
import ./joining { is_joined, joined }
import ./paste { Line }
import ./pasted_row { Entry, symbols_in, symbols_of }
import ./problem { Problem }

pub spec fn is_reading_of(found: [Entry], lines: [Line]) -> Bool {
  any pieces: List<List<Entry>> { are_blocks_of(pieces, lines) and is_joined(found, pieces) }
}

pub fn entries(lines: [Line]) -> List<Entry> {
  claim if succeeds { is_reading_of(result, lines) }

  joined(named_blocks(lines))
}

fn is_blank(line: Line) -> Bool { line.text.is_empty() }

spec fn runs_of(lines: [Line]) -> List<List<Line>> {
  lines.split_where(is_blank).filter(run => not run.is_empty())
}

// There's a block for each run of filled lines, with a row for each of its lines.
pub spec fn are_blocks_of(pieces: [List<Entry>], lines: [Line]) -> Bool {
  runs = runs_of(lines)
  pieces.size == runs.size and every at, block in pieces {
    block.size == runs[at].size and every index, row in block { is_row_of(row, runs[at][index]) }
  }
}

pub fn named_blocks(lines: [Line]) -> List<List<Entry>> {
  claim if succeeds { are_blocks_of(result, lines) }

  blocks(lines).map(block => block.map(named_row))
}

fn blocks(lines: [Line]) -> List<List<Line>> {
  claim result == runs_of(lines)

  var found = List<List<Line>>(), rest = lines
  while rest.find_where(is_blank) is some(end) {
    invariant found + rest.split_where(is_blank) == lines.split_where(is_blank)

    found.push(rest[..end])
    rest = rest[end + 1..]
  }

  found.push(rest)
  found.filter(block => not block.is_empty())
}

// The line's first words are the name, and all the rest are the symbols. Only where there are more
// than two is there a choice.
spec fn is_row_of(row: Entry, line: Line) -> Bool {
  words = line.words()
  any count in 1..=words.size { is_split_at(count, row, words) }
}

spec fn is_split_at(count: Int, row: Entry, words: [[u8]]) -> Bool {
  require 1 <= count <= words.size

  (count < words.size or count == 1)
    and guessing.starts_evenly(words[count..])
    and row.name == words[..count].join(" ")
    and row.symbols == symbols_of(words[count..].join(""))
}

fn named_row(line: Line) -> Entry {
  claim if succeeds { is_row_of(result, line) }

  words = line.words()
  if guessing.is_plainly_dna(words[0]) { fail Problem.no_name(line.number) }
  split_at(guessing.name_size(words), words, line.number)
}

fn split_at(count: Size, words: [Str], line_number: Int) -> Entry {
  require 1 <= count <= words.size and (count < words.size or count == 1)
  claim if succeeds { is_split_at(count, result, words) }

  symbols = symbols_in(words[count..].join(""), line_number)
  guessing.check_start(words[count..], line_number)
  Entry { name: words[..count].join(" "), symbols }
}
