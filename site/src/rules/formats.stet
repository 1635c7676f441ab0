// Splits pasted text into named sequences. It may be FASTA, Clustal, or a row on each line.
import ./guessing { symbols_allowed }
import ./paste { Line }
import ./problem { Problem }

pub data Entry { name: Text, symbols: List<u8> = [] }

// What was pasted, in capitals and without its spaces.
spec fn symbols_of(text: [u8]) -> [u8] {
  text.filter(byte => byte != ' ').map(byte => byte.upper_ascii())
}

// These are the rows that the lines hold, in whichever format they are.
pub spec fn is_reading_of(found: [Entry], lines: [Line]) -> Bool {
  filled = lines.filter(line => not line.text.is_empty())
  top = lines.find_where(line => not line.text.is_empty()) else return found.is_empty()

  if filled.any(is_heading) { return is_fasta_of(found, filled) }
  if lines[top].text.starts_with("CLUSTAL") or lines[top].text.starts_with("MUSCLE (") {
    return is_clustal_of(found, lines[top + 1..])
  }

  is_bare_of(found, filled)
    or (filled.any(line => line.text.has(' ')) and is_named_of(found, lines))
}

pub fn entries(text: Str) -> List<Entry> {
  claim if succeeds { is_reading_of(result, paste.lines_of(text)) }

  lines = paste.lines_of(text)
  filled = lines.filter(line => not line.text.is_empty())
  first = filled.first() else return []

  if filled.any(line => line.text.starts_with(">")) { return fasta(filled) }
  if first.text.starts_with("CLUSTAL") or first.text.starts_with("MUSCLE (") {
    return clustal(lines[first.number..])
  }

  if guessing.has_names(filled.map(line => line.text)) {
    named_rows(lines)
  } else {
    bare_rows(filled)
  }
}

spec fn is_heading(line: Line) -> Bool { line.text.starts_with(">") }

// The symbols that the first `count` lines have under this heading. Headings count from 1.
spec fn symbols_under(heading: Int, lines: [Line], count: Int) -> [u8] {
  require 0 <= count <= lines.size

  range_list(0, count).flat_map(at => {
    is_dna = not is_heading(lines[at]) and not lines[at].text.starts_with(";")
    if is_dna and lines[..at].count(is_heading) == heading {
      symbols_of(lines[at].text)
    } else {
      []
    }
  })
}

spec fn is_fasta_of(found: [Entry], lines: [Line]) -> Bool {
  headings = lines.filter(is_heading)
  found.size == headings.size and every index, entry in found {
    entry.name == headings[index].text.bytes[1..].trim()
      and entry.symbols == symbols_under(index + 1, lines, lines.size)
  }
}

fn fasta(lines: [Line]) -> List<Entry> {
  claim if succeeds { is_fasta_of(result, lines) }

  var found = List<Entry>()
  for at, line in lines {
    invariant found.size == lines[..at].count(is_heading)
    invariant every index, entry in found {
      entry.name == lines[..at].filter(is_heading)[index].text.bytes[1..].trim()
    }

    invariant every index, entry in found { entry.symbols == symbols_under(index + 1, lines, at) }
    invariant every later in found.size + 1..=lines.size {
      symbols_under(later, lines, at).size == 0
    }

    if line.text.strip_prefix(">") is some(name) {
      found.push(Entry { name: name.trim() })
    } else if not line.text.starts_with(";") {
      if found.is_empty() { fail Problem.text_before_name(line.number) }
      found[found.size - 1].symbols.append(symbols_in(line.text, line.number))
    }
  }

  found
}

spec fn is_clustal_of(found: [Entry], lines: [Line]) -> Bool {
  any pieces: List<List<Entry>> {
    are_blocks_of(pieces, lines.map(without_clustal_notes))
      and is_interleaved(pieces)
      and is_joined(found, pieces)
  }
}

// Each block has to continue all the rows, or a part of one could be taken for a row of its own.
fn clustal(lines: [Line]) -> List<Entry> {
  claim if succeeds { is_clustal_of(result, lines) }

  pieces = named_blocks(lines.map(without_clustal_notes))
  for index, block in pieces {
    if not have_same_names(block, pieces[0]) { fail Problem.odd_block(index + 1) }
  }

  joined(pieces)
}

// Clustal puts a line of stars under each block, and may end a row with a running count.
fn without_clustal_notes(line: Line) -> Line {
  spec dropped = line.text.bytes[min(result.text.size, line.text.size)..]
  claim line.text == result.text + dropped
  claim (every byte in dropped { byte is '*' | ':' | '.' | ' ' })
    or (dropped[0] == ' ' and parsed_int(dropped[1..]) is not none)

  if line.text.bytes.all(byte => byte is '*' | ':' | '.' | ' ') { return Line { ..line, text: "" } }
  (rest, last_word) = line.text.cut_last(' ')
  if last_word?.to_int() is none { line } else { Line { ..line, text: rest } }
}

spec fn is_named_of(found: [Entry], lines: [Line]) -> Bool {
  any pieces: List<List<Entry>> { are_blocks_of(pieces, lines) and is_joined(found, pieces) }
}

fn named_rows(lines: [Line]) -> List<Entry> {
  claim if succeeds { is_named_of(result, lines) }

  joined(named_blocks(lines))
}

// Every block has the first one's names.
spec fn is_interleaved(pieces: [List<Entry>]) -> Bool {
  every block in pieces {
    block.size == pieces[0].size and every index, row in block { row.name == pieces[0][index].name }
  }
}

// No block starts again from the first row.
spec fn is_sequential(pieces: [List<Entry>]) -> Bool {
  (every block in pieces { block.size > 0 })
    and every later in 1..pieces.size { pieces[later][0].name != pieces[0][0].name }
}

spec fn symbols_across(pieces: [List<Entry>], index: Int) -> [u8] {
  pieces.flat_map(block => if 0 <= index < block.size { block[index].symbols } else { [] })
}

// Each block in turn either continues all the rows so far, or adds its own after them.
spec fn is_built_up(found: [Entry], pieces: [List<Entry>]) -> Bool {
  block = pieces.last() else return found.is_empty()
  any earlier: List<Entry> {
    is_built_up(earlier, pieces[..pieces.size - 1]) and adds_block(found, earlier, block)
  }
}

spec fn adds_block(found: [Entry], earlier: [Entry], block: [Entry]) -> Bool {
  if block.size == earlier.size and every index, row in block { row.name == earlier[index].name } {
    is_lengthened(found, earlier, block)
  } else {
    found == earlier + block
  }
}

spec fn is_lengthened(rows: [Entry], earlier: [Entry], block: [Entry]) -> Bool {
  rows.size == earlier.size == block.size and every index, row in earlier {
    rows[index].name == row.name and rows[index].symbols == row.symbols + block[index].symbols
  }
}

spec fn is_joined(found: [Entry], pieces: [List<Entry>]) -> Bool {
  if is_sequential(pieces) { return found == pieces.flat_map(block => block) }
  if is_interleaved(pieces) {
    found.size == pieces[0].size and every index, row in found {
      row.name == pieces[0][index].name and row.symbols == symbols_across(pieces, index)
    }
  } else {
    is_built_up(found, pieces)
  }
}

// A block that repeats the names so far, after a blank line, continues those rows.
fn joined(pieces: [List<Entry>]) -> List<Entry> {
  claim is_joined(result, pieces)

  var found = List<Entry>()
  for done, block in pieces {
    invariant is_built_up(found, pieces[..done])
    invariant if is_sequential(pieces) or done == 0 {
      found == pieces[..done].flat_map(earlier => earlier)
    }

    invariant if is_sequential(pieces) and done > 0 { found.size > 0 and found[0] == pieces[0][0] }
    invariant if is_interleaved(pieces) and done > 0 {
      found.size == pieces[0].size and every index, row in found {
        row.name == pieces[0][index].name and row.symbols == symbols_across(pieces[..done], index)
      }
    }

    if have_same_names(block, found) { lengthen(edit found, block) } else { found.extend(block) }
  }

  found
}

fn lengthen(edit rows: List<Entry>, block: [Entry]) {
  require rows.size == block.size
  claim is_lengthened(rows, old rows, block)

  for index, piece in block { rows[index].symbols.extend(piece.symbols) }
}

fn have_same_names(one: [Entry], other: [Entry]) -> Bool {
  claim result
    == (one.size == other.size and every index, row in one { row.name == other[index].name })

  one.map(row => row.name) == other.map(row => row.name)
}

fn is_blank(line: Line) -> Bool { line.text.is_empty() }

spec fn runs_of(lines: [Line]) -> List<List<Line>> {
  lines.split_where(is_blank).filter(run => not run.is_empty())
}

// There's a block for each run of filled lines, with a row for each of its lines.
spec fn are_blocks_of(pieces: [List<Entry>], lines: [Line]) -> Bool {
  runs = runs_of(lines)
  pieces.size == runs.size and every at, block in pieces {
    block.size == runs[at].size and every index, row in block { is_row_of(row, runs[at][index]) }
  }
}

fn named_blocks(lines: [Line]) -> List<List<Entry>> {
  claim if succeeds { are_blocks_of(result, lines) }

  blocks(lines).map(block => block.map(named_row))
}

fn blocks(lines: [Line]) -> List<List<Line>> {
  claim result == runs_of(lines)

  var found = List<List<Line>>(), rest = lines
  while rest.find_where(is_blank) is some(end) {
    invariant found + rest.split_where(is_blank) == lines.split_where(is_blank)

    found.push(rest[..end])
    rest = rest[end + 1..]
  }

  found.push(rest)
  found.filter(block => not block.is_empty())
}

// The line's first words are the name, and all the rest are the symbols. Only where there are more
// than two is there a choice.
spec fn is_row_of(row: Entry, line: Line) -> Bool {
  words = line.text.bytes.parts(' ').filter(word => not word.is_empty())
  any count in 1..=words.size {
    (count < words.size or count == 1)
      and row.name == words[..count].join(" ")
      and row.symbols == symbols_of(words[count..].join(""))
  }
}

fn named_row(line: Line) -> Entry {
  claim if succeeds { is_row_of(result, line) }

  words = line.text.split(' ').list().filter(word => not word.is_empty())
  if guessing.is_plainly_dna(words[0]) { fail Problem.no_name(line.number) }
  count = guessing.name_size(words)
  Entry {
    name: words[..count].join(" "),
    symbols: symbols_in(words[count..].join(""), line.number),
  }
}

spec fn is_bare_of(found: [Entry], lines: [Line]) -> Bool {
  found.size == lines.size and every index, entry in found {
    entry.name == "" and entry.symbols == symbols_of(lines[index].text)
  }
}

fn bare_rows(lines: [Line]) -> List<Entry> {
  claim if succeeds { is_bare_of(result, lines) }

  lines.map(line => Entry { name: "", symbols: symbols_in(line.text, line.number) })
}

fn symbols_in(text: Str, line_number: Int) -> List<u8> {
  claim succeeds == every byte in text.bytes { byte == ' ' or symbols_allowed.has(byte) }
  claim if succeeds { result == symbols_of(text) }

  var symbols = List<u8>()
  for character in text.chars {
    spec done = text.bytes[..text.size - _rest.size]

    invariant text == done + _rest and symbols == done.filter(byte => byte != ' ')
    invariant every byte in done { byte == ' ' or symbols_allowed.has(byte) }

    if character == ' ' { continue }
    if u8.of(Int(character)) is some(byte) and symbols_allowed.has(byte) {
      symbols.push(byte)
    } else {
      fail Problem.not_dna(character, line_number)
    }
  }

  symbols.upper_ascii()
}
