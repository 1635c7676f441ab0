// Splits pasted text into named sequences. It may be FASTA, Clustal, or a row on each line.
import ./guessing { symbols_allowed }
import ./paste { Line }
import ./problem { Problem }

pub data Entry { name: Text, symbols: List<u8> = [] }

// What was pasted, in capitals and without its spaces.
spec fn symbols_of(text: [u8]) -> [u8] {
  text.filter(byte => byte != ' ').map(byte => byte.upper_ascii())
}

pub fn entries(text: Str) -> List<Entry> {
  lines = paste.lines_of(text)
  filled = lines.filter(line => not line.text.is_empty())
  first = filled.first() else return []

  if filled.any(line => line.text.starts_with(">")) { return fasta(filled) }
  if first.text.starts_with("CLUSTAL") or first.text.starts_with("MUSCLE (") {
    return clustal(lines[first.number..])
  }

  if guessing.has_names(filled.map(line => line.text)) {
    joined(named_blocks(lines))
  } else {
    bare_rows(filled)
  }
}

spec fn is_heading(line: Line) -> Bool { line.text.starts_with(">") }

// The symbols that the first `count` lines have under this heading. Headings count from 1.
spec fn symbols_under(heading: Int, lines: [Line], count: Int) -> [u8] {
  require 0 <= count <= lines.size

  range_list(0, count).flat_map(at => {
    is_dna = not is_heading(lines[at]) and not lines[at].text.starts_with(";")
    if is_dna and lines[..at].count(is_heading) == heading {
      symbols_of(lines[at].text)
    } else {
      []
    }
  })
}

spec fn is_fasta_of(found: [Entry], lines: [Line]) -> Bool {
  headings = lines.filter(is_heading)
  found.size == headings.size and every index, entry in found {
    entry.name == headings[index].text.bytes[1..].trim()
      and entry.symbols == symbols_under(index + 1, lines, lines.size)
  }
}

fn fasta(lines: [Line]) -> List<Entry> {
  claim if succeeds { is_fasta_of(result, lines) }

  var found = List<Entry>()
  for at, line in lines {
    invariant found.size == lines[..at].count(is_heading)
    invariant every index, entry in found {
      entry.name == lines[..at].filter(is_heading)[index].text.bytes[1..].trim()
    }

    invariant every index, entry in found { entry.symbols == symbols_under(index + 1, lines, at) }
    invariant every later in found.size + 1..=lines.size {
      symbols_under(later, lines, at).size == 0
    }

    if line.text.strip_prefix(">") is some(name) {
      found.push(Entry { name: name.trim() })
    } else if not line.text.starts_with(";") {
      if found.is_empty() { fail Problem.text_before_name(line.number) }
      found[found.size - 1].symbols.append(symbols_in(line.text, line.number))
    }
  }

  found
}

// Each block has to continue all the rows, or a part of one could be taken for a row of its own.
fn clustal(lines: [Line]) -> List<Entry> {
  pieces = named_blocks(lines.map(without_clustal_notes))
  for index, block in pieces {
    if not have_same_names(block, pieces[0]) { fail Problem.odd_block(index + 1) }
  }

  joined(pieces)
}

// Clustal puts a line of stars under each block, and may end a row with a running count.
fn without_clustal_notes(line: Line) -> Line {
  if line.text.bytes.all(byte => byte is '*' | ':' | '.' | ' ') { return Line { ..line, text: "" } }
  (rest, last_word) = line.text.cut_last(' ')
  if last_word?.to_int() is none { line } else { Line { ..line, text: rest } }
}

// A block that repeats the names so far, after a blank line, continues those rows.
fn joined(pieces: [List<Entry>]) -> List<Entry> {
  var found = List<Entry>()
  for block in pieces {
    if have_same_names(block, found) {
      for index, row in block { found[index].symbols.extend(row.symbols) }
    } else {
      found.extend(block)
    }
  }

  found
}

fn have_same_names(one: [Entry], other: [Entry]) -> Bool {
  one.map(row => row.name) == other.map(row => row.name)
}

fn named_blocks(lines: [Line]) -> List<List<Entry>> {
  blocks(lines).map(block => block.map(named_row))
}

fn blocks(lines: [Line]) -> List<List<Line>> {
  var found: List<List<Line>> = [[]]
  for line in lines {
    if line.text.is_empty() { found.push([]) } else { found[found.size - 1].push(line) }
  }

  found.filter(block => not block.is_empty())
}

fn named_row(line: Line) -> Entry {
  words = line.text.split(' ').list().filter(word => not word.is_empty())
  if guessing.is_plainly_dna(words[0]) { fail Problem.no_name(line.number) }
  count = guessing.name_size(words)
  Entry {
    name: words[..count].join(" "),
    symbols: symbols_in(words[count..].join(""), line.number),
  }
}

spec fn is_bare_of(found: [Entry], lines: [Line]) -> Bool {
  found.size == lines.size and every index, entry in found {
    entry.name == "" and entry.symbols == symbols_of(lines[index].text)
  }
}

fn bare_rows(lines: [Line]) -> List<Entry> {
  claim if succeeds { is_bare_of(result, lines) }

  lines.map(line => Entry { name: "", symbols: symbols_in(line.text, line.number) })
}

fn symbols_in(text: Str, line_number: Int) -> List<u8> {
  claim succeeds == every byte in text.bytes { byte == ' ' or symbols_allowed.has(byte) }
  claim if succeeds { result == symbols_of(text) }

  var symbols = List<u8>()
  for character in text.chars {
    spec done = text.bytes[..text.size - _rest.size]

    invariant text == done + _rest and symbols == done.filter(byte => byte != ' ')
    invariant every byte in done { byte == ' ' or symbols_allowed.has(byte) }

    if character == ' ' { continue }
    if u8.of(Int(character)) is some(byte) and symbols_allowed.has(byte) {
      symbols.push(byte)
    } else {
      fail Problem.not_dna(character, line_number)
    }
  }

  symbols.upper_ascii()
}
