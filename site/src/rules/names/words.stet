// Finds the words of a row's name that could be part of its species.
import unicode

// GenBank, ENA and RefSeq put these before an accession.
const tags = [
  "gi", "gb", "emb", "dbj", "tpg", "tpe", "tpd", "ref", "lcl", "ENA",
  "NC", "NG", "NM", "NR", "NW", "XM", "XR",
]

pub const hybrid_signs = ["x", "×"]

// These stand between a genus and its epithet, for a hybrid or a plant that's in doubt.
pub const qualifiers = ["x", "×", "cf", "aff"]

// GenBank may put these between an accession and its species, as in "TPA_asm: ".
const flags = ["UNVERIFIED", "PREDICTED", "TPA", "TSA"]

// The word is `name[start..end]`, and `text` leaves out its number and closing punctuation.
pub data Word { text: Text, has_number: Bool, start: Size, end: Size }

// The words that aren't numbers, accession codes or flags.
pub fn words_of(name: Str) -> List<Word> {
  plain = with_spaces(name)

  // MAFFT puts _R_ before a row that it reversed.
  var words = List<Word>(), start: Size = if name.starts_with("_R_") { 3 } else { 0 }
  while start < plain.size {
    if flag_size(plain[start..]) is some(size) {
      start += size
      continue
    }

    word = plain[start..].cut(' ').0
    end = start + word.size
    number_at = word.bytes.find_where(byte => byte.is_digit()) else word.size
    text = unpunctuated(word[..number_at])
    if not (text.is_empty() or tags.has(text) or is_code(text, word[number_at..], words)) {
      words.push(Word { text, has_number: number_at < word.size, start, end })
    }

    start = end + 1
  }

  words
}

// A code is capitals and a number, as K12 is. In a species that's itself in capitals, that could be
// a numbered epithet, so there it takes the five digits that any GenBank accession has.
fn is_code(letters: Str, number: Str, earlier: [Word]) -> Bool {
  if number.is_empty() or not is_in_capitals(letters) { return false }
  earlier.is_empty()
    or earlier.any(word => not is_in_capitals(word.text) and not qualifiers.has(word.text))
    or number.first_bytes(5).bytes.count(byte => byte.is_digit()) == 5
}

fn is_in_capitals(text: Str) -> Bool {
  text.char_list().all(c => unicode.is_upper(c) or not unicode.is_letter(c))
}

// Drops the punctuation at a word's end. A × is a hybrid's sign, so it stays.
pub fn unpunctuated(word: Str) -> Str {
  unicode.split_suffix_where(word, c => unicode.is_punctuation_or_symbol(c) and c != '×').0
}

// A word that only begins like a flag, as the code TSA12 does, doesn't reach for a later colon.
fn flag_size(rest: Str) -> Size? {
  flag = try flags.first_where(flag => rest.starts_with(flag))
  colon = try rest.bytes.find(':')
  ending = rest[flag.size..colon]
  if ending.starts_with(" ") or not ending.has(' ') { colon + 1 } else { none }
}

// Names often have these in place of spaces. Each byte keeps its place.
pub fn with_spaces(name: Str) -> Text { name.replace("_", " ").replace("|", " ") }
