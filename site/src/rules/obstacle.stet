// The reason that's given when the search finds no window.
import ./alignment { Alignment }
import ./counting
import ./group { Stance }
import ./role { Role }
import ./search

pub type Obstacle =
  | nothing_marked
  | everything_marked
  | rest_set_aside
  | twins(names: List<Text>)
  | needs_length(Size)
  | no_stretch

// `limit` is the longest window that could be asked for.
pub fn find(alignment: Alignment, roles: [Role], stances: [Stance], limit: Size) -> Obstacle {
  if not roles.has(:marked) { return :nothing_marked }
  if not roles.has(:outside) {
    return if roles.has(:aside) { :rest_set_aside } else { :everything_marked }
  }

  twins = counting.outsiders_at(0, alignment, roles, stances, alignment.all_columns())
  if not twins.is_empty() { return :twins(twins) }

  lengths = List.filled_by(limit + 1, length => length)
  shortest = lengths.partition_point(length => search.find(alignment, roles, length).is_empty())
  if shortest <= limit { :needs_length(shortest) } else { :no_stretch }
}
