// Picking rows by their names, so that a species needn't be marked one plant at a time.
import unicode

// `marked` says for each row whether this picks it.
pub data Pick { label: Text, marked: List<Bool> }

pub fn Pick.count(self) -> Int { @marked.count(is_marked => is_marked) }

// GenBank, ENA and RefSeq put these before an accession.
const tags = [
  "gi", "gb", "emb", "dbj", "tpg", "tpe", "tpd", "ref", "lcl", "ENA",
  "NC", "NG", "NM", "NR", "NW", "XM", "XR",
]

const hybrid_signs = ["x", "×"]

// These stand between a genus and its epithet, for a hybrid or a plant that's in doubt.
const qualifiers = ["x", "×", "cf", "aff"]

// GenBank may put these between an accession and its species, as in "TPA_asm: ".
const flags = ["UNVERIFIED", "PREDICTED", "TPA", "TSA"]

// The word is `name[start..end]`, and `text` leaves out its number and closing punctuation.
data Word { text: Text, has_number: Bool, start: Size, end: Size }

// The words that aren't numbers, accession codes or flags.
fn words_of(name: Str) -> List<Word> {
  plain = spaced(name)

  // MAFFT puts _R_ before a row that it reversed.
  var words = List<Word>(), start: Size = if name.starts_with("_R_") { 3 } else { 0 }
  while start < plain.size {
    if flag_size(plain[start..]) is some(size) {
      start += size
      continue
    }

    word = plain[start..].cut(' ').0
    end = start + word.size
    number_at = word.bytes.find_where(byte => byte.is_digit()) else word.size
    text = unpunctuated(word[..number_at])
    if not (text.is_empty() or tags.has(text) or is_code(text, word[number_at..], words)) {
      words.push(Word { text, has_number: number_at < word.size, start, end })
    }

    start = end + 1
  }

  words
}

// A code is capitals and a number, as K12 is. In a species that's itself in capitals, that could be
// a numbered epithet, so there it takes the five digits that any GenBank accession has.
fn is_code(letters: Str, number: Str, earlier: [Word]) -> Bool {
  if number.is_empty() or not is_in_capitals(letters) { return false }
  earlier.is_empty()
    or earlier.any(word => not is_in_capitals(word.text) and not qualifiers.has(word.text))
    or number.first_bytes(5).bytes.count(byte => byte.is_digit()) == 5
}

fn is_in_capitals(text: Str) -> Bool {
  text.char_list().all(c => unicode.is_upper(c) or not unicode.is_letter(c))
}

// Drops the punctuation at a word's end. A × is a hybrid's sign, so it stays.
fn unpunctuated(word: Str) -> Str {
  unicode.split_suffix_where(word, c => unicode.is_punctuation_or_symbol(c) and c != '×').0
}

// A word that only begins like a flag, as the code TSA12 does, doesn't reach for a later colon.
fn flag_size(rest: Str) -> Size? {
  flag = try flags.first_where(flag => rest.starts_with(flag))
  colon = try rest.bytes.find(':')
  ending = rest[flag.size..colon]
  if ending.starts_with(" ") or not ending.has(' ') { colon + 1 } else { none }
}

// A species is the first two words, and runs on through a hybrid's second parent.
fn species_words(name: Str) -> List<Word> {
  words = words_of(name)
  end = past_epithet(words, 2)
  [sign, parent, ..] = words[end..] else return words[..end]
  if sign.has_number or not hybrid_signs.has(sign.text) { return words[..end] }
  has_genus = unicode.is_upper(parent.text.char_list()[0])
  words[..past_epithet(words, end + if has_genus { 3 } else { 2 })]
}

// Takes `count` words, and more if they'd end in a qualifier.
fn past_epithet(words: [Word], count: Size) -> Size {
  var end = min(count, words.size)
  while end < words.size and qualifiers.has(words[end - 1].text) { end += 1 }
  end
}

// However a row writes cf or aff, its species has the usual dot.
fn species_of(name: Str) -> Text {
  species_words(name)
    .map(word => if word.text == "cf" or word.text == "aff" { "{word.text}." } else { word.text })
    .join(" ")
}

// A name, cut round its species, so that the rest can give way where there's little room.
pub data Parts { before: Text, species: Text, after: Text }

pub fn parts_of(name: Str) -> Parts {
  words = species_words(name)
  if words.is_empty() { return Parts { before: name, species: "", after: "" } }
  (start, end) = (words[0].start, words[words.size - 1].end)
  Parts { before: name[..start], species: name[start..end], after: name[end..] }
}

fn spaced(name: Str) -> Text { name.replace("_", " ").replace("|", " ") }

fn mentions(name: Str, typed: Str) -> Bool {
  unicode.lower(spaced(name)).contains(unicode.lower(spaced(typed.trim())))
}

// Just the words, in small letters, for comparing a species with what's been typed.
fn plainly(text: Str) -> Text {
  words = unicode.lower(spaced(text)).words().list().map(word => Text(unpunctuated(word)))
  words.filter(word => not word.is_empty()).join(" ")
}

// Punctuation that's typed ends a word, so "sp." finds "Mentha sp" but not "Mentha spicata".
fn fits(species: Str, typed: Str) -> Bool {
  ending = if unpunctuated(typed.trim()) == typed.trim() { "" } else { " " }
  mentions(species, typed) or " {plainly(species)} ".contains(" {plainly(typed)}{ending}")
}

// The species that fit what's been typed, and then every row that mentions it, if that's new.
pub fn picks(names: [Text], typed: Str) -> List<Pick> {
  var found = species_picks(names.map(name => species_of(name)), typed)
  marked = names.map(name => mentions(name, typed))
  if not typed.is_blank() and marked.has(true) and found.all(pick => pick.marked != marked) {
    found.push(Pick { label: "Names with “{typed.trim()}”", marked })
  }

  found
}

// `guesses` has each row's species. Enter takes the first pick, and a hybrid's name contains its
// parent's, so a species that's typed in full goes first.
fn species_picks(guesses: [Text], typed: Str) -> List<Pick> {
  claim every pick in result { pick.marked == guesses.map(guess => guess == pick.label) }
  claim every guess in guesses {
    guess.is_empty() or not fits(guess, typed) or any pick in result { pick.label == guess }
  }

  var offered = Set.of(guesses).keys().filter(guess => not guess.is_empty() and fits(guess, typed))
  offered.sort_by(species => plainly(species) != plainly(typed))
  offered.map(species => Pick { label: species, marked: guesses.map(guess => guess == species) })
}
