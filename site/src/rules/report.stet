// What there is to say about a window, or about why there isn't one.
import ./alignment { Alignment }
import ./cell { Cell }
import ./counting
import ./group { Stance }
import ./role { Role }
import ./row { Row }
import ./search
import ./span { Span }

// How many of the outside rows one column sets apart.
pub type Weight = no_rows | some_rows | all_rows

pub data Letter { cell: Cell, weight: Weight }

spec fn is_weight_of(
  weight: Weight,
  stance: Stance,
  alignment: Alignment,
  roles: [Role],
  column: Int,
) -> Bool {
  require roles.size == alignment.rows.size and 0 <= column < alignment.width

  has_any = any i, row in alignment.rows {
    roles[i] == :outside and stance.sets_apart(row.cells[column])
  }

  has_all = every i, row in alignment.rows {
    roles[i] != :outside or stance.sets_apart(row.cells[column])
  }

  match weight {
    :no_rows => not has_any
    :some_rows => has_any and not has_all
    :all_rows => has_any and has_all
  }
}

// What the group has in each column of a window.
pub fn letters(
  alignment: Alignment,
  roles: [Role],
  stances: [Stance],
  columns: Span,
) -> List<Letter> {
  require roles.size == alignment.rows.size and columns.end <= stances.size == alignment.width
  claim result.size == columns.size()
  claim every offset, letter in result {
    group.speaks_for(letter.cell, alignment, roles, columns.start + offset)
  }

  // A letter is picked out only where its column sets rows apart, and in full if that's all of
  // them.
  claim every offset, letter in result {
    column = columns.start + offset
    is_weight_of(letter.weight, stances[column], alignment, roles, column)
  }

  outsiders = role.rows_with(roles, :outside)
  List.filled_by(columns.size(), offset => {
    column = columns.start + offset
    apart =
      outsiders.count(index => stances[column].sets_apart(alignment.rows[index].cells[column]))
    Letter { cell: group.cell_in(alignment, roles, column), weight: weigh(apart, outsiders.size) }
  })
}

fn weigh(apart: Size, outsiders: Size) -> Weight {
  if apart == 0 { :no_rows } else if apart < outsiders { :some_rows } else { :all_rows }
}

pub spec fn spelling(cells: [Cell]) -> [u8] {
  cells.filter(cell => cell is not :gap | :unread).map(cell => cell.symbol())
}

// The DNA itself, without dashes.
pub fn spelled(cells: [Cell]) -> Text {
  claim result == spelling(cells)

  cells.map(cell => cell.symbol()).filter(symbol => symbol != row.dash).utf8_lossy()
}

spec fn letters_of(symbols: [u8]) -> [Cell] {
  symbols.filter(symbol => symbol != '-').map(symbol => cell.of_letter(symbol))
}

spec fn other_strand_of(dna: [Cell]) -> [Cell] { dna.reversed().map(here => here.complement()) }

// They're the same wherever both are known, and that's at least half of the wanted known letters.
spec fn passes_for(stretch: [Cell], wanted: [Cell]) -> Bool {
  require stretch.size == wanted.size

  found =
    range_list(0, wanted.size).count(at => wanted[at] != :unknown and wanted[at] == stretch[at])
  found * 2 >= wanted.count(here => here != :unknown) and every at, here in wanted {
    here == stretch[at] or here == :unknown or stretch[at] == :unknown
  }
}

spec fn has_letters(outside: Row, wanted: [Cell]) -> Bool {
  own = letters_of(outside.symbols)
  wanted.size > 0
    and any end in wanted.size..=own.size { passes_for(own[end - wanted.size..end], wanted) }
}

// The names of the rows to warn of. One that has the DNA on both strands is only in the first list.
pub data Lookalikes { same_strand: List<Text> = [], other_strand: List<Text> = [] }

// A test in the lab knows nothing of columns or strands. It would be fooled by another row that has
// the same DNA somewhere else, or turned round, or in the same place with its dashes moved. Setting
// that row aside wouldn't stop a primer from binding to it.
pub fn others_having(dna: Str, alignment: Alignment, roles: [Role]) -> Lookalikes {
  require roles.size == alignment.rows.size
  spec forward = dna.bytes.map(symbol => cell.of_letter(symbol))
  spec others = range_list(0, roles.size).filter(index => roles[index] != :marked)
  claim result.same_strand
    == others
      .filter(index => has_letters(alignment.rows[index], forward))
      .map(index => alignment.rows[index].name)
  claim result.other_strand
    == others
      .filter(index => not has_letters(alignment.rows[index], forward))
      .filter(index => has_letters(alignment.rows[index], other_strand_of(forward)))
      .map(index => alignment.rows[index].name)

  if dna.is_empty() { return Lookalikes {} }
  wanted = dna.bytes.map(cell.of_letter)
  turned = wanted.reversed().map(here => here.complement())
  prove turned == other_strand_of(forward)
  unmarked = role.unmarked_rows(roles)
  on_same = unmarked.filter(index => occurs_in(alignment.rows[index], wanted))
  rest = unmarked.filter(index => not on_same.has(index))
  prove rest == others.filter(index => not has_letters(alignment.rows[index], forward))
  on_other = rest.filter(index => occurs_in(alignment.rows[index], turned))
  Lookalikes {
    same_strand: on_same.map(index => alignment.rows[index].name),
    other_strand: on_other.map(index => alignment.rows[index].name),
  }
}

// An unknown letter is no difference. But a long run of them would then pass for any DNA at all, so
// at least half of the known letters have to be found.
fn occurs_in(outside: Row, wanted: [Cell]) -> Bool {
  require wanted.size > 0 and wanted.all(here => here is not :gap | :unread)
  claim result == has_letters(outside, wanted)

  own = outside.cells.filter(here => here is not :gap | :unread)
  prove own == letters_of(outside.symbols)
  known = wanted.count(here => here.is_known())
  for end in wanted.size..=own.size {
    invariant every earlier in wanted.size..end {
      not passes_for(own[earlier - wanted.size..earlier], wanted)
    }

    found = letters_in_common(wanted, own[end - wanted.size..end]) else continue
    if found * 2 >= known { return true }
  }

  false
}

// This is none if they differ anywhere.
fn letters_in_common(one: [Cell], other: [Cell]) -> Int? {
  require one.size == other.size
  claim (result is none) == any at, here in one { here.differs_from(other[at]) }
  claim if result is some(common) {
    common == range_list(0, one.size).count(at => one[at].is_known() and one[at] == other[at])
  }

  var count = 0
  for at, here in one {
    if here.differs_from(other[at]) { return none }
    if here.is_known() and here == other[at] { count += 1 }
  }

  count
}

pub type Obstacle =
  | nothing_marked
  | everything_marked
  | rest_set_aside
  | twins(names: List<Text>)
  | needs_length(Size)
  | no_stretch

// Why a search came up empty. `limit` is the longest window that could be asked for.
pub fn obstacle(alignment: Alignment, roles: [Role], stances: [Stance], limit: Size) -> Obstacle {
  if not roles.has(:marked) { return :nothing_marked }
  if not roles.has(:outside) {
    return if roles.has(:aside) { :rest_set_aside } else { :everything_marked }
  }

  twins = counting.outsiders_at(0, alignment, roles, stances, alignment.all_columns())
  if not twins.is_empty() { return :twins(twins) }

  lengths = List.filled_by(limit + 1, length => length)
  shortest = lengths.partition_point(length => search.find(alignment, roles, length).is_empty())
  if shortest <= limit { :needs_length(shortest) } else { :no_stretch }
}

pub fn in_words(names: [Text]) -> Text {
  if names.size > 2 { "{names[0]} and {names.size - 1} others" } else { names.join(" and ") }
}
