// Reads FASTA, where a row's name follows a ">", and its symbols are on the lines below.
import ./paste { Line }
import ./pasted_row { Entry, symbols_in, symbols_of }
import ./problem { Problem }

pub spec fn is_heading(line: Line) -> Bool { line.text.starts_with(">") }

// The symbols that the first `count` lines have under this heading. Headings count from 1.
spec fn symbols_under(heading: Int, lines: [Line], count: Int) -> [u8] {
  require 0 <= count <= lines.size

  range_list(0, count).flat_map(at => {
    is_dna = not is_heading(lines[at]) and not lines[at].text.starts_with(";")
    if is_dna and lines[..at].count(is_heading) == heading {
      symbols_of(lines[at].text)
    } else {
      []
    }
  })
}

pub spec fn is_reading_of(found: [Entry], lines: [Line]) -> Bool {
  headings = lines.filter(is_heading)
  found.size == headings.size and every index, entry in found {
    entry.name == headings[index].text.bytes[1..].trim()
      and entry.symbols == symbols_under(index + 1, lines, lines.size)
  }
}

pub fn entries(lines: [Line]) -> List<Entry> {
  claim if succeeds { is_reading_of(result, lines) }

  var found = List<Entry>()
  for at, line in lines {
    invariant found.size == lines[..at].count(is_heading)
    invariant every index, entry in found {
      entry.name == lines[..at].filter(is_heading)[index].text.bytes[1..].trim()
    }

    invariant every index, entry in found { entry.symbols == symbols_under(index + 1, lines, at) }
    invariant every later in found.size + 1..=lines.size {
      symbols_under(later, lines, at).size == 0
    }

    if line.text.strip_prefix(">") is some(name) {
      found.push(Entry { name: name.trim() })
    } else if not line.text.starts_with(";") {
      if found.is_empty() { fail Problem.text_before_name(line.number) }
      found[found.size - 1].symbols.append(symbols_in(line.text, line.number))
    }
  }

  found
}
