// Picking rows by their names, so that a species needn't be marked one plant at a time.
import unicode
import ./species { species_of }
import ./words { unpunctuated, with_spaces }

// `marked` says for each row whether this picks it.
pub data Pick { label: Text, marked: List<Bool> }

pub fn Pick.count(self) -> Int { @marked.count(is_marked => is_marked) }

// The species that fit what's been typed, and then every row whose name has it, if that's new.
pub fn picks_for(names: [Text], typed: Str) -> List<Pick> {
  var found = species_picks(names.map(name => species_of(name)), typed)
  marked = names.map(name => has_verbatim(name, typed))
  if not typed.is_blank() and marked.has(true) and found.all(pick => pick.marked != marked) {
    found.push(Pick { label: "Names with “{typed.trim()}”", marked })
  }

  found
}

// `guesses` has each row's species. Enter takes the first pick, and a hybrid's name contains its
// parent's, so a species that's typed in full goes first.
fn species_picks(guesses: [Text], typed: Str) -> List<Pick> {
  claim every pick in result { pick.marked == guesses.map(guess => guess == pick.label) }
  claim every guess in guesses {
    guess.is_empty() or not fits(guess, typed) or any pick in result { pick.label == guess }
  }

  var offered = Set.of(guesses).keys().filter(guess => not guess.is_empty() and fits(guess, typed))
  offered.sort_by(species => bare_words(species) != bare_words(typed))
  offered.map(species => Pick { label: species, marked: guesses.map(guess => guess == species) })
}

// Whether to offer this species for what's been typed. Either way of matching will do.
fn fits(species: Str, typed: Str) -> Bool {
  has_verbatim(species, typed) or has_by_words(species, typed)
}

// What's typed is anywhere in the text, punctuation and all, in capitals or not.
fn has_verbatim(text: Str, typed: Str) -> Bool {
  unicode.lower(with_spaces(text)).contains(unicode.lower(with_spaces(typed.trim())))
}

// What's typed runs from the start of some word, whatever punctuation closes the words of either.
// Its last word may be unfinished, unless she closed it: "sp." finds "Mentha sp" but not "spicata".
fn has_by_words(species: Str, typed: Str) -> Bool {
  is_closed = unpunctuated(typed.trim()) != typed.trim()
  " {bare_words(species)} ".contains(" {bare_words(typed)}{if is_closed { " " } else { "" }}")
}

// The words in small letters, without their closing punctuation, and with one space between them.
fn bare_words(text: Str) -> Text {
  bare = unicode.lower(with_spaces(text)).words().list().map(word => Text(unpunctuated(word)))
  bare.filter(word => not word.is_empty()).join(" ")
}
