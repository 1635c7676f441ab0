// One sequence of an alignment, and its own position numbers.
import ./cell { Cell }
import ./span { Span }

pub const dash: u8 = '-'

spec fn letters_in(symbols: [u8]) -> Int { symbols.count(symbol => symbol != '-') }

// A row's padding is the unbroken run of question marks and dashes at each of its ends.
spec fn is_padding(symbols: [u8], column: Int) -> Bool {
  (every before in 0..=column { symbols[before] is '?' | '-' })
    or (every after in column..symbols.size { symbols[after] is '?' | '-' })
}

// The symbols are the pasted ones, with all of the padding written as dashes.
pub spec fn are_read_from(symbols: [u8], pasted: [u8]) -> Bool {
  symbols.size == pasted.size and every column, symbol in symbols {
    symbol == if is_padding(pasted, column) { '-' } else { pasted[column] }
  }
}

// Whether there's a letter on each side of this column.
spec fn is_inside(symbols: [u8], column: Int) -> Bool {
  (any before in 0..column { symbols[before] != '-' })
    and (any after in column + 1..symbols.size { symbols[after] != '-' })
}

spec fn meaning(symbols: [u8], column: Int) -> Cell {
  if symbols[column] != '-' { return cell.of_letter(symbols[column]) }
  if is_inside(symbols, column) { :gap } else { :unread }
}

spec fn is_sure(symbols: [u8], column: Int) -> Bool {
  symbols[column] is 'A' | 'C' | 'G' | 'T' | 'U' | '-' and not is_padding(symbols, column)
}

// The least that any difference has to be, going by the symbols alone: they're unequal, and neither
// is unknown or padding. Claims of harm use this, so that they don't rest on `differs_from`.
pub spec fn are_surely_unequal(one: Row, other: Row, column: Int) -> Bool {
  one.symbols[column] != other.symbols[column]
    and is_sure(one.symbols, column)
    and is_sure(other.symbols, column)
}

pub spec fn count_surely_unequal(one: Row, other: Row, columns: Span) -> Int {
  require columns.end <= one.symbols.size == other.symbols.size

  range_list(columns.start, columns.end).count(column => are_surely_unequal(one, other, column))
}

pub type Row {
  pub readonly name: Text,
  pub readonly symbols: List<u8>,
  pub readonly cells: List<Cell>,
  letters_before: List<Size>,
}
  claim @cells.size == @symbols.size and @letters_before.size == @symbols.size + 1
  claim every column in 0..@symbols.size { @cells[column] == meaning(@symbols, column) }
  claim every column, here in @cells { (here == :unread) == is_padding(@symbols, column) }
  claim every column in 0..=@symbols.size {
    @letters_before[column] == letters_in(@symbols[..column])
  }

pub fn Row.new(name: Str, pasted: [u8]) -> Row {
  claim result.name == name and are_read_from(result.symbols, pasted)

  symbols = padded_with_dashes(pasted)
  var letters_before: List<Size> = [0]
  for column, symbol in symbols {
    letters_before.push(letters_before[column] + (if symbol == dash { 0 } else { 1 }))
  }

  Row { name, symbols, cells: cells_of(symbols), letters_before }
}

// The page knows a sequence only as a Row, so nothing that it reports can depend on such a swap.
pub proof fn swapping_padding_changes_nothing(name: Str, pasted: [u8], swapped: [u8]) {
  require swapped.size == pasted.size
  require every column, symbol in swapped {
    if is_padding(pasted, column) { symbol is '?' | '-' } else { symbol == pasted[column] }
  }

  claim Row(name, swapped) == Row(name, pasted)
}

// Some programs fill a short read's ends with question marks.
fn padded_with_dashes(pasted: [u8]) -> List<u8> {
  first = pasted.find_where(symbol => symbol is not '?' | '-') else pasted.size
  last = pasted.find_last_where(symbol => symbol is not '?' | '-') else 0
  List.filled_by(pasted.size, column => if first <= column <= last { pasted[column] } else { dash })
}

fn cells_of(symbols: [u8]) -> List<Cell> {
  first = symbols.find_where(symbol => symbol != dash) else symbols.size
  last = symbols.find_last_where(symbol => symbol != dash) else 0
  List.filled_by(symbols.size, column => {
    if symbols[column] != dash { return cell.of_letter(symbols[column]) }
    if first < column < last { Cell.gap } else { Cell.unread }
  })
}

pub fn Row.letter_count(self) -> Size {
  claim result == letters_in(@symbols)

  @letters_before[@symbols.size]
}

// The row's own number for the letter in this column, counted from 1. A dash has none.
pub fn Row.position_at(self, column: Size) -> Size? {
  require column < @symbols.size
  claim (result is none) == (@symbols[column] == '-')
  claim if result is some(position) { position == letters_in(@symbols[..column]) + 1 }

  if @symbols[column] == dash { none } else { @letters_before[column + 1] }
}

// The column that holds the letter with this number.
pub fn Row.column_of(self, position: Int) -> Size? {
  claim (result is not none) == (1 <= position <= letters_in(@symbols))
  claim if result is some(column) { column < @symbols.size and @position_at(column) == position }

  for column in 0..@symbols.size {
    if @position_at(column) == position { return column }
  }

  none
}

// The row's own letters that lie in these columns, as a span of its positions.
pub fn Row.positions_in(self, columns: Span) -> Span {
  require columns.end <= @symbols.size
  claim result.start == letters_in(@symbols[..columns.start])
  claim result.size() == letters_in(@symbols[columns.start..columns.end])

  Span { start: @letters_before[columns.start], end: @letters_before[columns.end] }
}
