// Reads a row's species from its name.
import unicode
import ./words { Word, words_of }

// The species as it's offered to choose. It's empty if the name has none.
pub fn species_of(name: Str) -> Text {
  species_words(name).map(word => Text(word.qualifier()?.label else word.text)).join(" ")
}

// A species is a genus and an epithet, and runs on through a hybrid's second parent.
pub fn species_words(name: Str) -> List<Word> {
  all = words_of(name)
  first_parent = through_epithet(all, has_genus: true)
  rest = all[first_parent.size..]
  [sign, next, ..] = rest else return first_parent
  if not is_hybrid_sign(sign) { return first_parent }

  // The second parent's genus may go unsaid, as in "Populus tremula x alba".
  has_genus = unicode.is_upper(next.text.char_list()[0])
  first_parent.list() + [sign] + through_epithet(rest[1..], has_genus)
}

// With a number on it, an x is some other word.
fn is_hybrid_sign(word: Word) -> Bool {
  word.digits == 0 and word.qualifier()?.is_hybrid_sign == true
}

// The genus if there is one, then any qualifiers, and then the epithet.
fn through_epithet(plant: [Word], has_genus: Bool) -> [Word] {
  for index, word in plant {
    is_genus = has_genus and index == 0
    if not is_genus and word.qualifier() is none { return plant[..index + 1] }
  }

  plant
}
