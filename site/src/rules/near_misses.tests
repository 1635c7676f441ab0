import random
import ./helpers { aligned }
import ./row { Row }

// The first row is marked. Each near miss is given as "rows@columns:margin".
fn listed(rows: Str, longest: Size, aside: [Int] = []) -> List<Text> {
  alignment = aligned(rows)
  roles =
    List.filled_by(alignment.rows.size, index => if index == 0 { Role.marked } else { :outside })
  find(alignment, role.setting_aside(roles, aside), longest).map(miss => {
    numbers = miss.rows.map(index => "{index}").join("+")
    "{numbers}@{miss.first.columns.label()}:{miss.first.margin}"
  })
}

test "fewest rows come first, and then the higher count" {
  expect listed("AACCGTAGTCCA GACTGTAGCTCG GACTGT------ ------AGCTCG", 4) == ["2@9–12:3", "3@1–4:2"]
  expect listed("AACCGTAGTCCA GACTGTAGCTCG GACTGT------ ------AGCTCG GACTGTAGNNCN", 4)
    == ["3@1–4:2", "2+4@9–12:3"]
}

test "a near miss has at most half of the outside rows, which those aside don't count among" {
  expect listed("A A A C C", 1) == ["1+2@1:1"]
  expect listed("A A A C C", 1, aside: [4]) == []
  expect listed("A A C", 1, aside: [2]) == [] and listed("A C", 1, aside: [1]) == []
}

test "sets that tie go by their topmost rows, and then by their next" {
  expect listed("AAA CAA ACC ACA CAC", 1) == ["1+3@3:1", "1+4@2:1", "2+3@1:1"]
}

test "a needless row isn't listed for a higher count" {
  expect listed("AAAAA CTTCC CTT-- AAAAA CTTCC", 2) == ["3@1–2:2"]
  expect listed("AAAA CACC CA-- AAAA CACC", 2) == ["3@1–2:1"]
}

fn alignment_of(rows: [Text]) -> Alignment {
  Alignment(rows.map(symbols => Row("Row", symbols)), rows[0].size)
}

// This model tries every set of rows, and searches an alignment that really lacks them.
fn first_without(rows: [Text], roles: [Role], gone: [Int], longest: Size) -> Find? {
  kept = List
    .filled_by(rows.size, index => Int(index))
    .filter(index => roles[index] != :aside and not gone.has(index))
  if kept.size < 2 { return none }
  alignment = alignment_of(kept.map(index => rows[index]))
  search.find(alignment, kept.map(index => roles[index]), longest).first()
}

fn plain_near_misses(rows: [Text], roles: [Role], longest: Size) -> List<NearMiss> {
  var sets: List<List<Int>> = [[]]
  for index, it in roles {
    if it == :outside { sets.append(sets.map(set => set + [Int(index)])) }
  }

  working = sets
    .filter(set => set.size * 2 <= roles.count(it => it == :outside))
    .filter_map(set => NearMiss { rows: set, first: try first_without(rows, roles, set, longest) })
  var misses = working.filter(
    miss => miss.rows.size > 0 and not working.any(other => {
      other.rows != miss.rows and other.rows.all(index => miss.rows.has(index))
    })
  )

  misses.sort_by(miss => miss.rows[..])
  misses.sort_by(miss => -miss.first.margin)
  misses.sort_by(miss => miss.rows.size)
  misses[..min(misses.size, 5)]
}

// Rows like these often have no window, and several near misses.
fn patchy_row(edit rng: random.Rng, it: Role, width: Int) -> Text {
  symbols = if it == :marked { "AAAAAAAAAAAAAAAAAANC" } else { "AAAAACCGN-" }
  List.filled_by(width, _ => symbols[rng.below(symbols.size)]).utf8_lossy()
}

test "the list is the one that trying every set of rows gives" (seed: u32) {
  var rng = random.new(seed)
  var roles: List<Role> = [:marked]
  for _ in 0..rng.between(1, 9) {
    roles.push([Role.marked, :aside].get(rng.below(10)) else :outside)
  }

  rng.shuffle(edit roles)
  (width, longest) = (rng.between(1, 24), rng.between(1, 4))
  rows = roles.map(it => patchy_row(edit rng, it, width))
  alignment = alignment_of(rows)
  expect find(alignment, roles, longest) == plain_near_misses(rows, roles, longest)
}
