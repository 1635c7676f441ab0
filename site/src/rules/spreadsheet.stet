// The windows as CSV, for a lab report.
import csv
import ./alignment { Alignment }
import ./excerpt { Excerpt }
import ./role { Role }
import ./row { Row }
import ./windows { Find }

const header: List<Text> = [
  "Window", "First column", "Last column", "Fewest differences", "Letters", "Row", "First position",
  "Last position", "Set aside",
]

// The line gives this window, with this row's own letters there and their positions in it.
spec fn is_line_for(line: [Text], rank: Int, find: Find, member: Row) -> Bool {
  columns = find.columns
  if line.size != 9 or columns.end > member.symbols.size { return false }
  before = excerpt.sequence(member.symbols[..columns.start]).size
  letters = excerpt.sequence(member.symbols[columns.start..columns.end])
  line[0] == signed_decimal(rank)
    and line[1] == signed_decimal(columns.start + 1)
    and line[2] == signed_decimal(columns.end)
    and line[3] == signed_decimal(find.margin)
    and line[4] == letters
    and line[5] == member.name
    and if letters.size == 0 {
      line[6] == "" and line[7] == ""
    } else {
      line[6] == signed_decimal(before + 1) and line[7] == signed_decimal(before + letters.size)
    }
}

pub fn of_windows(alignment: Alignment, roles: [Role], found: [Find]) -> Text {
  require roles.size == alignment.rows.size
  claim if lines_of(alignment, roles, found) returns lines {
    csv.is_written_table(result, lines, ',', true)
  }

  written(lines_of(alignment, roles, found))
}

// A window has a line for each marked row, since each has its own letters and positions.
fn lines_of(alignment: Alignment, roles: [Role], found: [Find]) -> List<List<Text>> {
  require roles.size == alignment.rows.size
  spec members = excerpt.members(roles)
  claim result.size == 1 + found.size * members.size and result[0] == header
  claim every index, find in found {
    every place, member in members {
      is_line_for(result[1 + index * members.size + place], index + 1, find, alignment.rows[member])
    }
  }

  // No line hides a row that was set aside.
  spec aside_names = range_list(0, roles.size)
    .filter(index => roles[index] == :aside)
    .map(index => alignment.rows[index].name)
  claim every line in result[1..] { line.size == 9 and line[8] == aside_names.join("; ") }

  aside = role.rows_with(roles, :aside).map(index => alignment.rows[index].name).join("; ")
  var lines: List<List<Text>> = [header]
  for index, find in found {
    lines.append(
      excerpt.of_members(alignment, roles, find.columns)
        .map(own => line_of(index + 1, find, own, aside))
    )
  }

  lines
}

fn line_of(rank: Int, find: Find, own: Excerpt, aside: Str) -> List<Text> {
  claim every member: Row {
    if own.is_from(member, find.columns) { is_line_for(result, rank, find, member) }
  }

  has_letters = own.positions.size() > 0
  [
    "{rank}",
    "{find.columns.start + 1}",
    "{find.columns.end}",
    "{find.margin}",
    own.letters,
    own.name,
    if has_letters { "{own.positions.start + 1}" } else { "" },
    if has_letters { "{own.positions.end}" } else { "" },
    aside,
  ]
}

fn written(lines: [List<Text>]) -> Text {
  require lines.all(line => line.size > 0)
  claim csv.is_written_table(result, lines, ',', true)

  var writer = csv.Writer.for_people(',')
  for done, line in lines {
    // Each turn adds a line to a text that reads back as the lines so far.
    invariant csv.is_written_table(writer.pending_text(), lines[..done], ',', true)

    spec before = writer.pending_text()
    writer.write_row(line)
    proof csv.written_table_grows(writer.pending_text(), before, lines, done, writer)
  }

  writer.take_text()
}
