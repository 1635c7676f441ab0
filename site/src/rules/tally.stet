// How the rows vote in one column, which gives the consensus and the conservation.
import ./alignment { Alignment }
import ./cell { Cell }

pub const bases: List<Cell> = [:a, :c, :g, :t]

// The IUPAC code for each set of bases, where A adds 1, C adds 2, G adds 4 and T adds 8.
const codes = "-ACMGRSVTWYHKDBN"

pub data Tally { a: Size = 0, c: Size = 0, g: Size = 0, t: Size = 0, gaps: Size = 0 }

pub fn Tally.votes(self, cell: Cell) -> Size {
  match cell {
    :a => @a
    :c => @c
    :g => @g
    :t => @t
    :gap => @gaps
    :unknown | :unread => 0
  }
}

pub fn of_column(alignment: Alignment, column: Size) -> Tally {
  require column < alignment.width
  claim every cell: Cell {
    if cell.is_known() {
      result.votes(cell) == alignment.rows.count(row => row.cells[column] == cell)
    }
  }

  var tally = Tally {}
  for row in alignment.rows {
    match row.cells[column] {
      :a => tally.a += 1
      :c => tally.c += 1
      :g => tally.g += 1
      :t => tally.t += 1
      :gap => tally.gaps += 1
      :unknown | :unread => continue
    }
  }

  tally
}

pub fn of_columns(alignment: Alignment) -> List<Tally> {
  List.filled_by(alignment.width, column => of_column(alignment, column))
}

pub fn Tally.known(self) -> Int { @a + @c + @g + @t + @gaps }

// How many rows have the commonest cell.
pub fn Tally.agreeing(self) -> Int { max(max(max(@a, @c), max(@g, @t)), @gaps) }

spec fn Tally.is_won_by(self, cell: Cell) -> Bool {
  every other: Cell { other == cell or @votes(other) < @votes(cell) }
}

// Bases that tie are written as their IUPAC code, and a base wins a tie with a gap.
pub fn Tally.consensus(self) -> u8 {
  claim every base in bases {
    if @is_won_by(base) { cell.of_letter(result) == base }
  }

  claim (result == '-') == @is_won_by(:gap)

  most = @agreeing()
  var set = 0
  for index, base in bases {
    if @votes(base) == most { set += 1 << index }
  }

  codes[set]
}

// What part of all the cells in some columns have their column's commonest letter, and what part
// have another. The rest are unknown.
pub data Shares { agreeing: F64, differing: F64 }

pub fn shares(tallies: [Tally], row_count: Size) -> Shares {
  cells = F64(max(tallies.size * row_count, 1))
  agreeing = tallies.sum(tally => tally.agreeing())
  known = tallies.sum(tally => tally.known())
  Shares { agreeing: F64(agreeing) / cells, differing: F64(known - agreeing) / cells }
}

// Cuts the columns into at most this many even parts, and says how much the rows differ in each.
// The most varied part gets 1.
pub fn variation(tallies: [Tally], most_parts: Size) -> List<F64> {
  parts = min(most_parts, tallies.size)
  amounts = List.filled_by(parts, part => {
    inside = tallies[part * tallies.size / parts..(part + 1) * tallies.size / parts]
    F64(inside.sum(tally => tally.known() - tally.agreeing())) / F64(inside.size)
  })

  highest = amounts.max() else 0.0
  amounts.map(amount => if highest == 0.0 { 0.0 } else { amount / highest })
}
