// Finds the words of a row's name that could be part of its species.
import unicode

// MAFFT puts this before a row that it reversed.
const reversal_mark = "_R_"

// GenBank, ENA and RefSeq put these before an accession.
const tags = [
  "gi", "gb", "emb", "dbj", "tpg", "tpe", "tpd", "ref", "lcl", "ENA",
  "NC", "NG", "NM", "NR", "NW", "XM", "XR",
]

// GenBank may put these between an accession and its species, as in "TPA_asm: ".
const flags = ["UNVERIFIED", "PREDICTED", "TPA", "TSA"]

// Any GenBank accession has at least this many digits.
const accession_digits = 5

// These stand between a genus and its epithet, for a hybrid or a plant that's in doubt. However a
// row punctuates one, its species has the `label`.
pub table Qualifier | text: Str | label: Str | is_hybrid_sign: Bool {
  letter_x          | "x"       | "x"        | true
  times             | "×"       | "×"        | true
  compare           | "cf"      | "cf."      | false
  akin              | "aff"     | "aff."     | false
}

fn as_qualifier(text: Str) -> Qualifier? { Qualifier.all.first_where(it => it.text == text) }

// The word is `name[start..end]`. Its `text` stops before any number, and has no closing
// punctuation. `digits` counts the first run of digits in that number.
pub data Word { text: Text, digits: Size, start: Size, end: Size }

pub fn Word.qualifier(self) -> Qualifier? { as_qualifier(@text) }

// The words that aren't flags, numbers, tags or codes.
pub fn words_of(name: Str) -> List<Word> {
  var kept = List<Word>()
  for word in unflagged_words(name) {
    if word.text.is_empty() or tags.has(word.text) or is_code(word, kept) { continue }
    kept.push(word)
  }

  kept
}

// A flag can hold a space, or run on to the next word, so it's skipped as the name is cut up.
fn unflagged_words(name: Str) -> List<Word> {
  spaced = with_spaces(name)
  var found = List<Word>()
  var start: Size = if name.starts_with(reversal_mark) { reversal_mark.size } else { 0 }
  while start < spaced.size {
    rest = spaced[start..]
    if flag_size(rest) is some(size) {
      start += size
    } else {
      word = read_word(rest.cut(' ').0, start)
      start = word.end + 1
      found.push(word)
    }
  }

  found
}

// A word that only begins like a flag, as the code TSA12 does, doesn't reach for a later colon.
fn flag_size(rest: Str) -> Size? {
  flag = try flags.first_where(flag => rest.starts_with(flag))
  colon = try rest.bytes.find(':')
  ending = rest[flag.size..colon]
  if ending.starts_with(" ") or not ending.has(' ') { colon + 1 } else { none }
}

fn read_word(whole: Str, start: Size) -> Word {
  number_at = whole.bytes.find_where(byte => byte.is_digit()) else whole.size
  number = whole[number_at..]
  digits = number.bytes.find_where(byte => not byte.is_digit()) else number.size
  Word { text: unpunctuated(whole[..number_at]), digits, start, end: start + whole.size }
}

// A code is capitals and a number, as K12 is. In a species that's itself in capitals, that could be
// a numbered epithet, so there it takes as many digits as an accession has.
fn is_code(word: Word, earlier: [Word]) -> Bool {
  if word.digits == 0 or not is_in_capitals(word.text) { return false }
  is_species_in_capitals = not earlier.is_empty()
    and earlier.all(other => is_in_capitals(other.text) or other.qualifier() is not none)
  not is_species_in_capitals or word.digits >= accession_digits
}

fn is_in_capitals(text: Str) -> Bool {
  text.char_list().all(c => unicode.is_upper(c) or not unicode.is_letter(c))
}

// Drops the punctuation at a word's end. A symbol that's a qualifier is no punctuation, so it
// stays.
pub fn unpunctuated(word: Str) -> Str {
  unicode.split_suffix_where(word, c => {
    unicode.is_punctuation_or_symbol(c) and as_qualifier("{c}") is none
  }).0
}

// Names often have these in place of spaces. Each byte keeps its place.
pub fn with_spaces(name: Str) -> Text { name.replace("_", " ").replace("|", " ") }
