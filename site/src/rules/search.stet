// Finds short windows that distinguish the marked rows, by the rule in windows.stet.
import ./alignment { Alignment }
import ./contrast { Contrast, contrast_tells_truly, means_the_same, works }
import ./group
import ./layout { Layout, are_separate, without_overlaps }
import ./ranking { best_first, by_margin, is_ranked }
import ./role { Role }
import ./row
import ./span { Span }
import ./windows { Find, distinguishes, has_true_margin, tells_each_pair_apart }

spec fn could_offer(alignment: Alignment, roles: [Role], longest: Int, found: Find) -> Bool {
  require roles.size == alignment.rows.size

  found.columns.size() <= longest
    and distinguishes(alignment, roles, found.columns)
    and has_true_margin(alignment, roles, found)
}

// The windows to offer, best first.
pub fn find(alignment: Alignment, roles: [Role], longest: Size) -> List<Find> {
  require roles.size == alignment.rows.size
  claim every found in result {
    distinguishes(alignment, roles, found.columns) and found.columns.size() <= longest
  }

  claim every found in result { has_true_margin(alignment, roles, found) }

  claim is_ranked(result) and are_separate(result)

  // No window that short has more differences than the first.
  claim every rival: Find {
    if could_offer(alignment, roles, longest, rival) {
      result.first() is some(best) and rival.margin <= best.margin
    }
  }

  // Every stretch that would do has a window on it. So if the page says that there are none, there
  // are none.
  claim every columns: Span {
    if columns.size() <= longest and distinguishes(alignment, roles, columns) {
      any found in result {
        found.columns.start < columns.end and columns.start < found.columns.end
      }
    }
  }

  // The harm would be to take another plant for hers: some pair of rows whose pasted symbols are
  // the same there, or unequal only where one is unknown or padding.
  claim every found in result { tells_each_pair_apart(alignment, roles, found.columns) }

  // Another would be to trust a window for a count that unknown letters or padding had raised.
  claim every found in result {
    every i, hers in alignment.rows {
      every j, other in alignment.rows {
        if roles[i] == :marked and roles[j] == :outside {
          found.margin <= row.count_surely_unequal(hers, other, found.columns)
        }
      }
    }
  }

  if not roles.has(:marked) { return [] }
  contrast = Contrast(alignment, roles)
  prove every columns: Span { means_the_same(contrast, alignment, roles, longest, columns) } by {
    contrast_tells_truly(contrast, alignment, roles, longest, columns)
  }

  choose(contrast, longest)
}

spec fn is_sound(contrast: Contrast, longest: Int, found: Find) -> Bool {
  works(contrast, longest, found.columns) and found.margin == contrast.margin_in(found.columns)
}

fn choose(contrast: Contrast, longest: Size) -> List<Find> {
  claim every found in result { is_sound(contrast, longest, found) }
  claim is_ranked(result) and are_separate(result)
  claim every rival: Span {
    if works(contrast, longest, rival) {
      result.first() is some(best) and contrast.margin_in(rival) <= best.margin
    }
  }

  claim every columns: Span {
    if works(contrast, longest, columns) {
      any found in result {
        found.columns.start < columns.end and columns.start < found.columns.end
      }
    }
  }

  // The first sort decides which of the candidates that overlap are kept.
  ranked = best_first(candidates(contrast, longest))
  var layout = without_overlaps(ranked, contrast.stances.size)
  fill_in(edit layout, contrast, longest)

  // The shorter windows went in last, though one may have more differences than an earlier window.
  // So a second sort puts them in their places, and leaves the rest in order.
  by_margin(layout.found)
}

// The best window from each column that has one.
fn candidates(contrast: Contrast, longest: Size) -> List<Find> {
  claim every found in result { is_sound(contrast, longest, found) }
  claim every rival: Span {
    if works(contrast, longest, rival) {
      any one in result { contrast.margin_in(rival) <= one.margin }
    }
  }

  var found = List<Find>()
  for start in 0..contrast.stances.size {
    invariant every rival: Span {
      if rival.start < start and works(contrast, longest, rival) {
        any one in found { contrast.margin_in(rival) <= one.margin }
      }
    }

    if best_from(start, contrast, longest) is some(best) { found.push(best) }
  }

  found
}

// The longest window from this column, if it distinguishes. A shorter one can't do better.
fn best_from(start: Size, contrast: Contrast, longest: Size) -> Find? {
  proved require start < contrast.stances.size
  claim if result is some(best) {
    best.columns.start == start < best.columns.end and is_sound(contrast, longest, best)
  }

  claim every rival: Span {
    if rival.start == start and works(contrast, longest, rival) {
      result is some(best) and contrast.margin_in(rival) <= best.margin
    }
  }

  columns = group.agreeing_from(contrast.stances, start, longest)
  margin = contrast.margin_in(columns)
  if margin > 0 { Find { columns, margin } } else { none }
}

// Where there's no room for a full-length window, there may be for a shorter one.
fn fill_in(edit layout: Layout, contrast: Contrast, longest: Size) {
  require layout.is_taken.size == contrast.stances.size
  claim every one in old layout.found { layout.found.has(one) }
  claim every one in layout.found {
    (old layout.found).has(one) or is_sound(contrast, longest, one)
  }

  claim every columns: Span {
    if works(contrast, longest, columns) { layout.reaches(columns) }
  }

  for start in 0..contrast.stances.size {
    invariant every earlier: Span {
      if earlier.start < start and works(contrast, longest, earlier) { layout.reaches(earlier) }
    }

    room = layout.room_from(start, longest)
    if best_from(start, contrast, room) is some(best) { layout.add(best) }
  }
}
