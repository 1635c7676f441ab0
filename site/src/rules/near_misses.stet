// When there's no window, finds the few outside rows that are in the way of one.
import ./alignment { Alignment }
import ./contrast { Contrast }
import ./role { Role }
import ./windows { Find }

const most_listed = 5

// `first` is the window that would come first, if these rows were set aside.
pub data NearMiss { rows: List<Int>, first: Find }

// The outside rows that have no difference in some stretch, and the fewest that the others have.
data Blockage { rows: List<Int>, margin: Size }

fn Blockage.rank(self) -> (Size, Int, [Int]) { (@rows.size, -@margin, @rows) }

// The near misses to list, best first. There are none if there's a window already.
pub fn find(alignment: Alignment, roles: [Role], longest: Size) -> List<NearMiss> {
  require roles.size == alignment.rows.size

  if not roles.has(:marked) { return [] }
  all = blockages(alignment, roles, longest)
  if all.any(blockage => blockage.rows.is_empty()) { return [] }
  leanest(all).map(blockage => {
    found = windows.find(alignment, role.setting_aside(roles, blockage.rows), longest)
    NearMiss { rows: blockage.rows, first: found[0] }
  })
}

// What blocks the longest stretch from each column. A shorter one has those rows in its way too.
fn blockages(alignment: Alignment, roles: [Role], longest: Size) -> List<Blockage> {
  contrast = Contrast(alignment, roles)
  outside = role.rows_with(roles, :outside)
  var found = List<Blockage>()
  for start in 0..alignment.width {
    columns = windows.agreeing_from(contrast.stances, start, longest)
    var blockage = Blockage { rows: [], margin: 0 }
    for place, index in outside {
      count = contrast.count(place, columns)
      if count == 0 {
        blockage.rows.push(index)
      } else if blockage.margin == 0 or count < blockage.margin {
        blockage.margin = count
      }
    }

    if blockage.margin > 0 and blockage.rows.size * 2 <= outside.size { found.push(blockage) }
  }

  found
}

// Fewer rows rank first, so a set with a needless row is dropped before its turn comes.
fn leanest(take left: List<Blockage>) -> List<Blockage> {
  var chosen = List<Blockage>()
  while chosen.size < most_listed {
    best = copy (left.min_by(one => one.rank()) else break)
    left.retain(one => not best.rows.all(index => one.rows.has(index)))
    chosen.push(best)
  }

  chosen
}
