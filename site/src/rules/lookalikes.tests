import ./helpers { Symbol, aligned }

test "an outside row with the same DNA is noticed, wherever its dashes are" {
  expect others_having("ACT", aligned("AC-T A-CU AGCT"), [:marked, :outside, :outside])
    == Lookalikes { same_strand: ["Sequence 2"] }
}

test "an unknown letter on either side doesn't hide a lookalike" {
  expect others_having("ACTG", aligned("AC-TG A-CNG A-GNG"), [:marked, :outside, :outside])
    == Lookalikes { same_strand: ["Sequence 2"] }
  expect others_having("ACNG", aligned("AC-NG A-CTG"), [:marked, :outside])
    == Lookalikes { same_strand: ["Sequence 2"] }
}

test "a stretch that's mostly unknown is no lookalike" {
  expect others_having("ACTG", aligned("AC-TG A-NNN A-NNG"), [:marked, :outside, :outside])
    == Lookalikes { same_strand: ["Sequence 3"] }
}

test "unknown letters can complete a lookalike on either strand, but an unread end can't" {
  rows = each("AACCGTAG AACC---- CTAC----", "AACCGTAG ----GTAG ----GGTT")
  expect others_having("AACCGTAG", aligned(rows), [:marked, :outside, :outside]) == Lookalikes {}
  expect others_having("AACCGTAG", aligned(rows.replace("-", "N")), [:marked, :outside, :outside])
    == Lookalikes { same_strand: ["Sequence 2"], other_strand: ["Sequence 3"] }
}

fn written(symbols: [Symbol]) -> Text { symbols.map(symbol => "ACGT-N"[symbol]).utf8_lossy() }

test "making any one letter unknown never takes a warning away" (
  before: List<Symbol>,
  middle: List<Symbol>,
  after: List<Symbol>,
  place: Size,
) {
  shared = "GA{written(middle)}TC"
  var dna = shared.replace("-", "").into_bytes()
  var outside = concat([written(before), shared, written(after)])
  edit blurred = if each(false, true) { dna } else { outside }
  at = place % blurred.size
  if blurred[at] != '-' { blurred[at] = 'N' }

  alignment = aligned("{"A".repeat(outside.size)} {outside.utf8_lossy()}")
  expect others_having(dna.utf8_lossy(), alignment, [:marked, :outside])
    == Lookalikes { same_strand: ["Sequence 2"] }
}

// This model works on the text, and turns the row round where the page turns the window.
fn turned_round(symbols: Str) -> Text {
  symbols.bytes.reversed()
    .map(symbol => "TGCAA"[("ACGTU".find(symbol) else return symbol)])
    .utf8_lossy()
}

fn plainly_has(symbols: Str, dna: Str) -> Bool {
  own = symbols.replace("-", "").replace("U", "T").replace("R", "N")
  for start in 0..own.size {
    if start + dna.size > own.size { break }
    pairs = List.filled_by(dna.size, at => (dna[at], own[start + at]))
    known = pairs.filter(((hers, theirs)) => hers != 'N' and theirs != 'N')
    is_enough = known.size * 2 >= dna.replace("N", "").size
    if is_enough and known.all(((hers, theirs)) => hers == theirs) { return true }
  }

  false
}

type Base = u8 where it < 5
type Damage = dash_added | dashed_out | made_unknown | made_ambiguous | made_rna | swapped(Base)

// A row with a copy of the window's letters in it, which may be too damaged to count.
data Planted {
  before: List<Symbol>,
  after: List<Symbol>,
  damage: List<(Size, Damage)>,
  is_turned: Bool,
  role: Role,
}

fn Planted.symbols(self, dna: Str) -> Text {
  var middle = dna.bytes.list()
  for (place, kind) in @damage {
    at = place % middle.size
    match kind {
      :dash_added => middle.insert(at, '-')
      :dashed_out => middle[at] = '-'
      :made_unknown => middle[at] = 'N'
      :made_ambiguous => middle[at] = 'R'
      :made_rna => middle = middle.replace("T", "U")
      :swapped(base) => middle[at] = "ACGTN"[base]
    }
  }

  whole = "{written(@before)}{middle.utf8_lossy()}{written(@after)}"
  if @is_turned { turned_round(whole) } else { whole }
}

test "just the unmarked rows that have the letters are named, whichever strand they're on" (
  first: Base,
  rest: List<Base>,
  plants: [Planted; 3],
) {
  dna = ([first] + rest).map(base => "ACGTN"[base]).utf8_lossy()
  reads = plants.map(plant => plant.symbols(dna))
  width = reads.sum(symbols => symbols.size)
  var expected = Lookalikes {}
  for index, symbols in reads {
    if plants[index].role == :marked { continue }
    if plainly_has(symbols, dna) {
      expected.same_strand.push("Sequence {index + 1}")
    } else if plainly_has(turned_round(symbols), dna) {
      expected.other_strand.push("Sequence {index + 1}")
    }
  }

  alignment = aligned(reads.map(symbols => symbols.pad_end(width, fill: '-')).join(" "))
  expect others_having(dna, alignment, plants.map(plant => plant.role)) == expected
}
