// Joins blocks of named rows, where a long alignment has been wrapped.
import ./pasted_row { Entry }
import ./problem { Problem }

// Every block has the first one's names.
pub spec fn is_interleaved(pieces: [List<Entry>]) -> Bool {
  every block in pieces {
    block.size == pieces[0].size and every index, row in block { row.name == pieces[0][index].name }
  }
}

// No block starts again from the first row.
spec fn is_sequential(pieces: [List<Entry>]) -> Bool {
  (every block in pieces { block.size > 0 })
    and every later in 1..pieces.size { pieces[later][0].name != pieces[0][0].name }
}

spec fn symbols_across(pieces: [List<Entry>], index: Int) -> [u8] {
  pieces.flat_map(block => if 0 <= index < block.size { block[index].symbols } else { [] })
}

// Each block in turn either continues all the rows so far, or adds rows with new names.
spec fn is_built_up(found: [Entry], pieces: [List<Entry>]) -> Bool {
  block = pieces.last() else return found.is_empty()
  any earlier: List<Entry> {
    is_built_up(earlier, pieces[..pieces.size - 1]) and adds_block(found, earlier, block)
  }
}

spec fn adds_block(found: [Entry], earlier: [Entry], block: [Entry]) -> Bool {
  if block.size == earlier.size and every index, row in block { row.name == earlier[index].name } {
    is_lengthened(found, earlier, block)
  } else {
    found == earlier + block and has_new_names(block, earlier)
  }
}

spec fn has_new_names(block: [Entry], earlier: [Entry]) -> Bool {
  every row in block {
    every other in earlier { row.name != other.name }
  }
}

spec fn is_lengthened(rows: [Entry], earlier: [Entry], block: [Entry]) -> Bool {
  rows.size == earlier.size == block.size and every index, row in earlier {
    rows[index].name == row.name and rows[index].symbols == row.symbols + block[index].symbols
  }
}

pub spec fn is_joined(found: [Entry], pieces: [List<Entry>]) -> Bool {
  if not is_built_up(found, pieces) { return false }
  if is_sequential(pieces) { return found == pieces.flat_map(block => block) }
  if not is_interleaved(pieces) { return true }
  found.size == pieces[0].size and every index, row in found {
    row.name == pieces[0][index].name and row.symbols == symbols_across(pieces, index)
  }
}

// A block that repeats the names so far, after a blank line, continues those rows.
pub fn joined(pieces: [List<Entry>]) -> List<Entry> {
  claim if succeeds { is_joined(result, pieces) }

  var found = List<Entry>()
  for done, block in pieces {
    invariant is_built_up(found, pieces[..done])
    invariant if is_sequential(pieces) or done == 0 {
      found == pieces[..done].flat_map(earlier => earlier)
    }

    invariant if is_sequential(pieces) and done > 0 { found.size > 0 and found[0] == pieces[0][0] }
    invariant if is_interleaved(pieces) and done > 0 {
      found.size == pieces[0].size and every index, row in found {
        row.name == pieces[0][index].name and row.symbols == symbols_across(pieces[..done], index)
      }
    }

    if have_same_names(block, found) {
      lengthen(edit found, block)
    } else {
      check_names_are_new(block, found, done + 1)
      found.extend(block)
    }
  }

  found
}

fn check_names_are_new(block: [Entry], earlier: [Entry], block_number: Int) {
  claim succeeds == has_new_names(block, earlier)

  for row in block {
    if earlier.any(other => other.name == row.name) {
      fail Problem.repeated_name(row.name, block_number)
    }
  }
}

fn lengthen(edit rows: List<Entry>, block: [Entry]) {
  require rows.size == block.size
  claim is_lengthened(rows, old rows, block)

  for index, piece in block { rows[index].symbols.extend(piece.symbols) }
}

pub fn have_same_names(one: [Entry], other: [Entry]) -> Bool {
  claim result
    == (one.size == other.size and every index, row in one { row.name == other[index].name })

  one.map(row => row.name) == other.map(row => row.name)
}
