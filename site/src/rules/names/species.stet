// Reads a row's species from its name.
import unicode
import ./words { Word, hybrid_signs, qualifiers, words_of }

// A species is the first two words, and runs on through a hybrid's second parent.
pub fn species_words(name: Str) -> List<Word> {
  words = words_of(name)
  end = past_epithet(words, 2)
  [sign, parent, ..] = words[end..] else return words[..end]
  if sign.has_number or not hybrid_signs.has(sign.text) { return words[..end] }
  has_genus = unicode.is_upper(parent.text.char_list()[0])
  words[..past_epithet(words, end + if has_genus { 3 } else { 2 })]
}

// Takes `count` words, and more if they'd end in a qualifier.
fn past_epithet(words: [Word], count: Size) -> Size {
  var end = min(count, words.size)
  while end < words.size and qualifiers.has(words[end - 1].text) { end += 1 }
  end
}

// However a row writes cf or aff, its species has the usual dot.
pub fn species_of(name: Str) -> Text {
  species_words(name)
    .map(word => if word.text == "cf" or word.text == "aff" { "{word.text}." } else { word.text })
    .join(" ")
}
