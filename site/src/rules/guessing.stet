// Telling a name from DNA, where only a space stands between them. These are guesses, and a wrong
// one puts all of a row's positions off.
import ./problem { Problem }

// These are the four bases, RNA's U, and the codes for a letter that isn't known for sure.
pub const symbols_allowed = ascii_set("ACGTURYSWKMBDHVNX?-acgturyswkmbdhvnx")
const everyday_symbols = ascii_set("ACGTUN?-acgtun")

// Spaced DNA usually comes in blocks of ten.
const block_size = 10

// "Oak ACGT" begins with a name, but "ACGT ACGT" is a sequence with a space in it. Rows that are
// spaced like that all begin with a word of one length.
pub fn has_names(lines: [Text]) -> Bool {
  claim if result {
    any line in lines { line.has(' ') }
  }

  if not lines.any(line => line.has(' ')) { return false }
  words = lines.map(line => with_plain_dashes(line.cut(' ').0))
  if words.any(word => word.size != words[0].size) { return true }
  not words.any(word => is_plainly_dna(word)) and lines.any(line => starts_with_name(line))
}

// A word that's shorter than a codon is DNA only if the next is its size, as in "A C G T".
fn starts_with_name(line: Str) -> Bool {
  (word, rest) = line.cut(' ')
  next_word = (rest else "").trim().cut(' ').0
  not looks_like_dna(word) or (word.size < 3 and word.size != next_word.size)
}

// How many of a line's words are its row's name.
pub fn name_size(words: [Str]) -> Size {
  claim 1 <= result <= max(words.size - 1, 1)
  claim every at in 1..result { not is_plainly_dna(words[at]) }

  var count = 1
  while count + 1 < words.size and continues_name(words[count], words[count + 1]) { count += 1 }
  count
}

// Reading the A of "Species A ACGT" as DNA would put every position off by one.
fn continues_name(word: Str, next_word: Str) -> Bool {
  if is_plainly_dna(word) { return false }
  if word.size == next_word.size and looks_like_dna(with_plain_dashes(word)) { return false }
  if not has_only_symbols(word) { return true }
  if word.size < next_word.size and (word.size == 1 or not looks_like_dna(word)) { return true }

  // In "Red ash ACG TAA" or "Betula nana ACGTAC", only the case gives it away.
  is_like_a_word(word) and (next_word != next_word.lower_ascii() or not has_only_symbols(next_word))
}

// The Latin names that look like DNA, such as "nana" and "annua", have "an" in them.
fn is_like_a_word(word: Str) -> Bool {
  word == word.lower_ascii() and (not looks_like_dna(word) or word.contains("an"))
}

// A sequence is one word, or it starts with a long block of bases, or with a block that's the size
// of the next. Only a last block may be shorter. Any other first word may be the end of a name.
pub spec fn starts_evenly(words: [[u8]]) -> Bool {
  words.size < 2
    or words[0].size >= 10
    or words[0].size == words[1].size
    or (words.size == 2 and words[0].size > words[1].size)
}

// A first word that doesn't fit the blocks after it may belong to the name, as in "Oak CA ACGT", or
// to the sequence, as in "Oak ATG ACGT". So it's refused.
pub fn check_start(words: [Str], line_number: Int) {
  claim if succeeds { starts_evenly(words) }

  [first, second, ..] = words else return
  fits = first.size == second.size or (words.size == 2 and first.size > second.size)
  if not fits and not is_plainly_dna(first) { fail Problem.name_or_dna(first, line_number) }
}

// "Cat" and "YAM" are spelled in DNA's letters, but DNA keeps to one case and is seldom unsure.
fn looks_like_dna(word: Str) -> Bool {
  could_be_dna(word)
    and (word == word.upper_ascii() or word == word.lower_ascii())
    and everyday_count(word) * 2 > word.size
}

// A block that's nearly all bases is no name, even in mixed case or with the wrong kind of dash.
pub fn is_plainly_dna(word: Str) -> Bool {
  mended = with_plain_dashes(word)
  mended.size >= block_size
    and could_be_dna(mended)
    and everyday_count(mended) * 10 >= mended.size * 9
}

// DNA has T and RNA has U, so a word with both is Latin, such as "acuta".
fn could_be_dna(word: Str) -> Bool {
  capitals = word.upper_ascii()
  has_only_symbols(word) and not (capitals.has('T') and capitals.has('U'))
}

fn has_only_symbols(word: Str) -> Bool { word.bytes.all(byte => symbols_allowed.has(byte)) }

fn everyday_count(word: Str) -> Size { word.bytes.count(byte => everyday_symbols.has(byte)) }

// Some programs write a gap as a dot or a tilde, and a word processor joins two dashes into a long
// one.
fn with_plain_dashes(word: Str) -> Text {
  word.replace(".", "-").replace("~", "-").replace("–", "--").replace("—", "--")
}
