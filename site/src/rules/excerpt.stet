// The DNA in a window: the group's as a whole, and each marked row's own, with its positions.
import ./alignment { Alignment }
import ./cell { Cell }
import ./group
import ./role { Role }
import ./row { Row }
import ./span { Span }

// The sequence that positions count along. It has no dashes, T for U, and N for what's unknown.
pub spec fn sequence(symbols: [u8]) -> [u8] {
  claim result.size == symbols.count(symbol => symbol != '-')

  symbols.filter(symbol => symbol != '-').map(symbol => as_read(symbol))
}

spec fn as_read(letter: u8) -> u8 {
  match letter {
    'A' | 'C' | 'G' | 'T' => letter
    'U' => 'T'
    else => 'N'
  }
}

spec fn spelling(cells: [Cell]) -> [u8] {
  cells.filter(cell => cell is not :gap | :unread).map(cell => cell.symbol())
}

// The DNA itself, without dashes.
pub fn spelled(cells: [Cell]) -> Text {
  claim result == spelling(cells)

  cells.map(cell => cell.symbol()).filter(symbol => symbol != row.dash).utf8_lossy()
}

// One row's part of a window.
pub data Excerpt { name: Text, positions: Span, letters: Text }

// The letters are the row's in those columns, and counting along its sequence finds them again.
pub spec fn Excerpt.is_from(self, source: Row, columns: Span) -> Bool {
  whole = sequence(source.symbols)
  @name == source.name
    and columns.end <= source.symbols.size
    and @letters == sequence(source.symbols[columns.start..columns.end])
    and @positions.start == sequence(source.symbols[..columns.start]).size
    and @positions.end <= whole.size
    and @letters == whole[@positions.start..@positions.end]
}

fn of_row(source: Row, columns: Span) -> Excerpt {
  require columns.end <= source.symbols.size
  claim result.is_from(source, columns)

  Span { start, end } = columns
  proof cells_spell_symbols(source.cells[start..end], source.symbols[start..end])
  Excerpt {
    name: source.name,
    positions: source.positions_in(columns),
    letters: spelled(source.cells[start..end]),
  }
}

pub spec fn members(roles: [Role]) -> [Int] {
  range_list(0, roles.size).filter(index => roles[index] == :marked)
}

pub fn of_members(alignment: Alignment, roles: [Role], columns: Span) -> List<Excerpt> {
  require roles.size == alignment.rows.size and columns.end <= alignment.width
  claim result.size == members(roles).size
  claim every place, index in members(roles) {
    result[place].is_from(alignment.rows[index], columns)
  }

  role.rows_with(roles, :marked).map(index => of_row(alignment.rows[index], columns))
}

// The row is known in all of these columns, and the group agrees there, as it does in any window.
spec fn is_complete(member: Row, alignment: Alignment, roles: [Role], columns: Span) -> Bool {
  every column in columns.start..columns.end {
    member.cells[column].is_known() and group.agrees(alignment, roles, column)
  }
}

// The letters that are copied. A row that's unknown or unread somewhere may have others of its own.
pub fn of_group(alignment: Alignment, roles: [Role], columns: Span) -> Text {
  require roles.size == alignment.rows.size and columns.end <= alignment.width
  claim every index, member in alignment.rows {
    if roles[index] == :marked and is_complete(member, alignment, roles, columns) {
      result == sequence(member.symbols[columns.start..columns.end])
    }
  }

  cells = List.filled_by(
    columns.size(),
    offset => group.cell_in(alignment, roles, columns.start + offset),
  )
  prove every index, member in alignment.rows {
    if roles[index] == :marked and is_complete(member, alignment, roles, columns) {
      spelling(cells) == sequence(member.symbols[columns.start..columns.end])
    }
  } by {
    cells_spell_symbols(cells, member.symbols[columns.start..columns.end])
  }

  spelled(cells)
}

proof fn cells_spell_symbols(cells: [Cell], symbols: [u8]) {
  require cells.size == symbols.size
  require every at, symbol in symbols {
    if symbol == '-' { cells[at] is :gap | :unread } else { cells[at] == cell.of_letter(symbol) }
  }

  claim spelling(cells) == sequence(symbols)

  if cells.size > 0 {
    cells_spell_symbols(cells[..cells.size - 1], symbols[..cells.size - 1])
  }
}
