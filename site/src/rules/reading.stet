// Turns pasted text into an alignment, or says why it isn't one. Nothing is padded or cut to fit,
// since that would put unrelated letters in one column.
import ./alignment { Alignment }
import ./formats { Entry }
import ./problem { Problem }
import ./row { Row }

pub fn parse(text: Str) -> Alignment {
  entries = formats.entries(text)
  for entry in entries {
    if entry.symbols.is_empty() { fail Problem.no_letters(entry.name) }
  }

  if entries.size < 2 { fail Problem.too_few(entries.size) }

  names = distinct_names(entries)
  width = usual_width(entries)
  var rows = List<Row>()
  for index, entry in entries {
    if entry.symbols.size != width { fail Problem.uneven(names[index], entry.symbols.size, width) }
    rows.push(Row(names[index], entry.symbols))
  }

  Alignment(rows, width)
}

// Going by the commonest width puts the blame on the odd row, even if that's the first.
fn usual_width(entries: [Entry]) -> Size {
  widths = entries.map(entry => entry.symbols.size)
  widths.max_by(width => widths.count(other => other == width)) else 0
}

// People tell rows apart by name, so each needs one of its own.
fn distinct_names(entries: [Entry]) -> List<Text> {
  var names = List<Text>(), taken = Set<Text>()
  for index, entry in entries {
    given = if entry.name.is_empty() { "Sequence {index + 1}" } else { entry.name }
    var name = given, repeat = 1
    while taken.has(name) {
      repeat += 1
      name = "{given} ({repeat})"
    }

    taken.add(name)
    names.push(name)
  }

  names
}
