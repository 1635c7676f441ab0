// Windows that don't overlap, and the columns that they take up.
import ./span { Span }
import ./windows { Find }

pub spec fn are_separate(found: [Find]) -> Bool {
  every later in 0..found.size {
    every earlier in 0..later {
      (one, other) = (found[earlier].columns, found[later].columns)
      every column in one.start..one.end { not (other.start <= column < other.end) }
    }
  }
}

pub type Layout { pub readonly found: List<Find>, pub readonly is_taken: List<Bool> }
  claim are_separate(@found)
  claim every one in @found {
    every column in one.columns.start..one.columns.end { @is_taken.get(column) == true }
  }
  claim every column, is_taken in @is_taken {
    if is_taken {
      any one in @found { one.columns.start <= column < one.columns.end }
    }
  }

pub spec fn Layout.reaches(self, columns: Span) -> Bool {
  any column in columns.start..columns.end { @is_taken.get(column) == true }
}

// How many free columns there are from this one on, up to `most`.
pub fn Layout.room_from(self, start: Size, most: Size) -> Size {
  claim result <= most and every column in start..start + result { @is_taken.get(column) == false }
  claim result == most or @is_taken.get(start + result) != false

  var room: Size = 0
  while room < most and @is_taken.get(start + room) == false { room += 1 }
  room
}

pub fn Layout.add(edit self, one: Find) {
  proved require every column in one.columns.start..one.columns.end {
    @is_taken.get(column) == false
  }

  claim @found == old @found + [one] and @is_taken.size == old @is_taken.size
  claim every column, was_taken in old @is_taken {
    @is_taken[column] == (was_taken or one.columns.start <= column < one.columns.end)
  }

  @is_taken[one.columns.start..one.columns.end].fill(true)
  @found.push(one)
}

pub fn without_overlaps(ranked: [Find], width: Size) -> Layout {
  require ranked.all(one => one.columns.end <= width)
  claim result.is_taken.size == width and every one in result.found { ranked.has(one) }
  claim result.found.first() == ranked.first()

  var layout = Layout { found: [], is_taken: List.filled(width, false) }
  for one in ranked {
    size = one.columns.size()
    if layout.room_from(one.columns.start, size) == size { layout.add(one) }
  }

  layout
}
