// Telling a name from DNA, where only a space stands between them. These are guesses, and a wrong
// one puts all of a row's positions off.

// These are the four bases, RNA's U, and the codes for a letter that isn't known for sure.
pub const symbols_allowed = ascii_set("ACGTURYSWKMBDHVNX?-acgturyswkmbdhvnx")
const everyday_symbols = ascii_set("ACGTUN?-acgtun")

// Spaced DNA usually comes in blocks of ten.
const block_size = 10

// "Oak ACGT" begins with a name, but "ACGT ACGT" is a sequence with a space in it. Rows that are
// spaced like that all begin with a word of one length.
pub fn has_names(lines: [Text]) -> Bool {
  claim if result {
    any line in lines { line.has(' ') }
  }

  if not lines.any(line => line.has(' ')) { return false }
  words = lines.map(line => with_plain_dashes(line.cut(' ').0))
  if words.any(word => word.size != words[0].size) { return true }
  not words.any(word => is_plainly_dna(word)) and lines.any(line => starts_with_name(line))
}

// A word that's shorter than a codon is DNA only if the next is its size, as in "A C G T".
fn starts_with_name(line: Str) -> Bool {
  (word, rest) = line.cut(' ')
  next_word = (rest else "").trim().cut(' ').0
  not looks_like_dna(word) or (word.size < 3 and word.size != next_word.size)
}

// How many of a line's words are its row's name.
pub fn name_size(words: [Str]) -> Size {
  claim 1 <= result <= max(words.size - 1, 1)
  claim every at in 1..result { not is_plainly_dna(words[at]) }

  var count = 1
  while count + 1 < words.size and continues_name(words[count], words[count + 1]) { count += 1 }
  count
}

// Reading the A of "Species A ACGT" as DNA would put every position off by one.
fn continues_name(word: Str, next_word: Str) -> Bool {
  if is_plainly_dna(word) { return false }
  if not word.bytes.all(byte => symbols_allowed.has(byte)) { return true }
  if word.size < next_word.size { return word.size == 1 or not looks_like_dna(word) }

  // In "Red ash ACG TAA", only the case gives it away.
  not looks_like_dna(word) and word == word.lower_ascii() and next_word != next_word.lower_ascii()
}

// "Cat" and "YAM" are spelled in DNA's letters, but DNA keeps to one case and is seldom unsure.
fn looks_like_dna(word: Str) -> Bool {
  could_be_dna(word)
    and (word == word.upper_ascii() or word == word.lower_ascii())
    and everyday_count(word) * 2 > word.size
}

// A block that's nearly all bases is no name, even in mixed case or with the wrong kind of dash.
pub fn is_plainly_dna(word: Str) -> Bool {
  mended = with_plain_dashes(word)
  mended.size >= block_size
    and could_be_dna(mended)
    and everyday_count(mended) * 10 >= mended.size * 9
}

// DNA has T and RNA has U, so a word with both is Latin, such as "acuta".
fn could_be_dna(word: Str) -> Bool {
  capitals = word.upper_ascii()
  word.bytes.all(byte => symbols_allowed.has(byte))
    and not (capitals.has('T') and capitals.has('U'))
}

fn everyday_count(word: Str) -> Size { word.bytes.count(byte => everyday_symbols.has(byte)) }

// Some programs write a gap as a dot, and a word processor joins two dashes into a long one.
fn with_plain_dashes(word: Str) -> Text {
  word.replace(".", "-").replace("–", "--").replace("—", "--")
}
