// Finds the unmarked rows that have a window's letters, for the warnings on its card.
import ./alignment { Alignment }
import ./cell { Cell }
import ./role { Role }
import ./row { Row }

spec fn letters_of(symbols: [u8]) -> [Cell] {
  symbols.filter(symbol => symbol != '-').map(symbol => cell.of_letter(symbol))
}

spec fn other_strand_of(dna: [Cell]) -> [Cell] { dna.reversed().map(here => here.complement()) }

// They're the same wherever both are known, and that's at least half of the wanted known letters.
spec fn passes_for(stretch: [Cell], wanted: [Cell]) -> Bool {
  require stretch.size == wanted.size

  found =
    range_list(0, wanted.size).count(at => wanted[at] != :unknown and wanted[at] == stretch[at])
  found * 2 >= wanted.count(here => here != :unknown) and every at, here in wanted {
    here == stretch[at] or here == :unknown or stretch[at] == :unknown
  }
}

spec fn has_letters(outside: Row, wanted: [Cell]) -> Bool {
  own = letters_of(outside.symbols)
  wanted.size > 0
    and any end in wanted.size..=own.size { passes_for(own[end - wanted.size..end], wanted) }
}

// The names of the rows to warn of. One that has the DNA on both strands is only in the first list.
pub data Lookalikes { same_strand: List<Text> = [], other_strand: List<Text> = [] }

// A test in the lab knows nothing of columns or strands. It would be fooled by another row that has
// the same DNA somewhere else, or turned round, or in the same place with its dashes moved. Setting
// that row aside wouldn't stop a primer from binding to it.
pub fn others_having(dna: Str, alignment: Alignment, roles: [Role]) -> Lookalikes {
  require roles.size == alignment.rows.size
  spec forward = dna.bytes.map(symbol => cell.of_letter(symbol))
  spec others = range_list(0, roles.size).filter(index => roles[index] != :marked)
  claim result.same_strand
    == others
      .filter(index => has_letters(alignment.rows[index], forward))
      .map(index => alignment.rows[index].name)
  claim result.other_strand
    == others
      .filter(index => not has_letters(alignment.rows[index], forward))
      .filter(index => has_letters(alignment.rows[index], other_strand_of(forward)))
      .map(index => alignment.rows[index].name)

  if dna.is_empty() { return Lookalikes {} }
  wanted = dna.bytes.map(cell.of_letter)
  turned = wanted.reversed().map(here => here.complement())
  prove turned == other_strand_of(forward)
  unmarked = role.unmarked_rows(roles)
  on_same = unmarked.filter(index => occurs_in(alignment.rows[index], wanted))
  rest = unmarked.filter(index => not on_same.has(index))
  prove rest == others.filter(index => not has_letters(alignment.rows[index], forward))
  on_other = rest.filter(index => occurs_in(alignment.rows[index], turned))
  Lookalikes {
    same_strand: on_same.map(index => alignment.rows[index].name),
    other_strand: on_other.map(index => alignment.rows[index].name),
  }
}

// An unknown letter is no difference. But a long run of them would then pass for any DNA at all, so
// at least half of the known letters have to be found.
fn occurs_in(outside: Row, wanted: [Cell]) -> Bool {
  require wanted.size > 0 and wanted.all(here => here is not :gap | :unread)
  claim result == has_letters(outside, wanted)

  own = outside.cells.filter(here => here is not :gap | :unread)
  prove own == letters_of(outside.symbols)
  known = wanted.count(here => here.is_known())
  for end in wanted.size..=own.size {
    invariant every earlier in wanted.size..end {
      not passes_for(own[earlier - wanted.size..earlier], wanted)
    }

    found = letters_in_common(wanted, own[end - wanted.size..end]) else continue
    if found * 2 >= known { return true }
  }

  false
}

// This is none if they differ anywhere.
fn letters_in_common(one: [Cell], other: [Cell]) -> Int? {
  require one.size == other.size
  claim (result is none) == any at, here in one { here.differs_from(other[at]) }
  claim if result is some(common) {
    common == range_list(0, one.size).count(at => one[at].is_known() and one[at] == other[at])
  }

  var count = 0
  for at, here in one {
    if here.differs_from(other[at]) { return none }
    if here.is_known() and here == other[at] { count += 1 }
  }

  count
}
