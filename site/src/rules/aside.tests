import ./card_letters { Letter, letters }
import ./counting
import ./helpers { Symbol }
import ./obstacle { Obstacle }
import ./reading
import ./windows

test "the windows, their letters and the reason for none are the same without the rows set aside" (
  columns: List<[Symbol; 6]>,
  others: [Role; 4],
  turn: Symbol,
  longest: Symbol,
) {
  unturned = [Role.marked, :outside].list() + others
  roles = unturned[turn..].list() + unturned[..turn]
  rows = List.filled_by(6, index => {
    symbols = columns.map(
      column => (if roles[index] == :marked { "AAAAAN" } else { "ACCG-N" })[column[index]]
    )
    ">Row {index}\n{symbols.utf8_lossy()}-\n"
  })

  kept = [0, 1, 2, 3, 4, 5].filter(index => roles[index] != :aside)
  expect all_that_shows(rows, roles, longest)
    == all_that_shows(kept.map(index => rows[index]), kept.map(index => roles[index]), longest)
}

fn all_that_shows(
  rows: [Text],
  roles: [Role],
  longest: Size,
) -> (List<(windows.Find, List<Letter>, List<Text>)>, Obstacle) {
  alignment = reading.parse(rows.join(""))
  stances = group.stances(alignment, roles)
  cards = search.find(alignment, roles, longest).map(
    find => (
      find,
      letters(alignment, roles, stances, find.columns),
      counting.outsiders_at(find.margin, alignment, roles, stances, find.columns),
    )
  )

  (cards, obstacle.find(alignment, roles, stances, 4))
}
