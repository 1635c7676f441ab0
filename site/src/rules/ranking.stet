// Puts windows in order.
import ./layout { are_separate }
import ./windows { Find }

pub spec fn is_ranked(found: [Find]) -> Bool {
  every later in 0..found.size {
    every earlier in 0..later { found[earlier].margin >= found[later].margin }
  }
}

// The most differences come first, then the most columns, and then the most slack.
pub fn best_first(found: [Find]) -> List<Find> {
  claim result.size == found.size and every one in result { found.has(one) }
  claim is_ranked(result)
  claim every one in found { one.margin <= result[0].margin }

  var order = List.filled_by(found.size, index => index)
  slacks = order.map(index => slack(found, index))
  order.sort_by(index => (-found[index].margin, -found[index].columns.size(), -slacks[index]))
  order.map(index => found[index])
}

// How far a window could slide both ways and be as good. Among equals, the one with the most slack
// has its differences in the middle.
fn slack(found: [Find], index: Int) -> Int {
  here = found[index]
  var steps = 0
  while steps < here.columns.size() {
    for offset in [-steps - 1, steps + 1] {
      other = found.get(index + offset) else return steps
      if other.margin < here.margin or other.columns.start != here.columns.start + offset {
        return steps
      }
    }

    steps += 1
  }

  steps
}

// Those that tie keep their order.
pub fn by_margin(found: [Find]) -> List<Find> {
  claim is_ranked(result) and is_permutation(result, found)
  claim if are_separate(found) { are_separate(result) }

  found.sorted_by(one => -one.margin)
}
