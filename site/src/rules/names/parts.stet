// Cuts a name round its species, so that the rest can give way where there's little room.
import ./species { species_words }

pub data Parts { before: Text, species: Text, after: Text }

pub fn parts_of(name: Str) -> Parts {
  words = species_words(name)
  if words.is_empty() { return Parts { before: name, species: "", after: "" } }
  (start, end) = (words[0].start, words[words.size - 1].end)
  Parts { before: name[..start], species: name[start..end], after: name[end..] }
}
