// Turns pasted text into an alignment, or says why it isn't one. Nothing is padded or cut to fit,
// since that would put unrelated letters in one column.
import ./alignment { Alignment }
import ./formats
import ./pasted_row { Entry }
import ./problem { Problem }
import ./row { Row, are_read_from }

pub fn parse(text: Str) -> Alignment {
  claim if succeeds {
    pasted = formats.entries(text)
    result.rows.size == pasted.size and every index, row in result.rows {
      are_read_from(row.symbols, pasted[index].symbols) and row.name.starts_with(pasted[index].name)
    }
  }

  // Once the text is split into rows, they're taken just if they're aligned.
  claim if formats.entries(text) returns pasted {
    succeeds
      == (pasted.size >= 2
        and every entry in pasted { entry.symbols.size == pasted[0].symbols.size > 0 })
  }

  entries = formats.entries(text)
  for entry in entries {
    if entry.symbols.is_empty() { fail Problem.no_letters(entry.name) }
  }

  if entries.size < 2 { fail Problem.too_few(entries.size) }

  names = distinct_names(entries)
  width = usual_width(entries)
  var rows = List<Row>()
  for index, entry in entries {
    if entry.symbols.size != width { fail Problem.uneven(names[index], entry.symbols.size, width) }
    rows.push(Row(names[index], entry.symbols))
  }

  Alignment(rows, width)
}

// Going by the commonest width puts the blame on the odd row, even if that's the first.
fn usual_width(entries: [Entry]) -> Size {
  widths = entries.map(entry => entry.symbols.size)
  widths.max_by(width => widths.count(other => other == width)) else 0
}

// People tell rows apart by name, so each needs one of its own.
fn distinct_names(entries: [Entry]) -> List<Text> {
  claim result.size == entries.size
    and every index, name in result { name.starts_with(entries[index].name) }

  var names = List<Text>(), taken = Set<Text>()
  for index, entry in entries {
    given = if entry.name.is_empty() { "Sequence {index + 1}" } else { entry.name }
    var name = given, repeat = 1
    while taken.has(name) {
      repeat += 1
      name = "{given} ({repeat})"
    }

    taken.add(name)
    names.push(name)
  }

  names
}
