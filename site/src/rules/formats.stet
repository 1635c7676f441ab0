// Splits pasted text into named sequences. It may be FASTA, Clustal, or a row on each line.
import ./clustal
import ./fasta
import ./guessing
import ./named_rows
import ./paste { Line }
import ./pasted_row { Entry, symbols_in, symbols_of }

// These are the rows that the lines hold, in whichever format they are.
pub spec fn is_reading_of(found: [Entry], lines: [Line]) -> Bool {
  filled = lines.filter(line => not line.text.is_empty())
  top = lines.find_where(line => not line.text.is_empty()) else return found.is_empty()

  if filled.any(fasta.is_heading) { return fasta.is_reading_of(found, filled) }
  if lines[top].text.starts_with("CLUSTAL") or lines[top].text.starts_with("MUSCLE (") {
    return clustal.is_reading_of(found, lines[top + 1..])
  }

  is_bare_of(found, filled)
    or (filled.any(line => line.text.has(' ')) and named_rows.is_reading_of(found, lines))
}

pub fn entries(text: Str) -> List<Entry> {
  claim if succeeds { is_reading_of(result, paste.lines_of(text)) }

  lines = paste.lines_of(text)
  filled = lines.filter(line => not line.text.is_empty())
  first = filled.first() else return []

  if filled.any(line => line.text.starts_with(">")) { return fasta.entries(filled) }
  if first.text.starts_with("CLUSTAL") or first.text.starts_with("MUSCLE (") {
    return clustal.entries(lines[first.number..])
  }

  if guessing.has_names(filled.map(line => line.text)) {
    named_rows.entries(lines)
  } else {
    bare_rows(filled)
  }
}

spec fn is_bare_of(found: [Entry], lines: [Line]) -> Bool {
  found.size == lines.size and every index, entry in found { is_bare_row_of(entry, lines[index]) }
}

spec fn is_bare_row_of(entry: Entry, line: Line) -> Bool {
  entry.name == ""
    and entry.symbols == symbols_of(line.text)
    and guessing.starts_evenly(line.words())
}

fn bare_rows(lines: [Line]) -> List<Entry> {
  claim if succeeds { is_bare_of(result, lines) }

  lines.map(bare_row)
}

fn bare_row(line: Line) -> Entry {
  claim if succeeds { is_bare_row_of(result, line) }

  symbols = symbols_in(line.text, line.number)
  guessing.check_start(line.words(), line.number)
  Entry { name: "", symbols }
}
