// How wide the column of names is, and the divider that changes that. Sizes are in pixels.
import unicode
import extra/panes/divider { Divider }
import ../rules/names/parts { parts_of }
import ../state/study

// She can drag the divider anywhere between these.
const narrowest = 120
const widest = 480

// Until she does, the column fits the names, but is never narrower than this.
const narrowest_fitted = 190

// It's widened no further than this for an accession, though it is for a species.
const widest_for_accession = 360

// The style sheet keeps this much, as 2em, for an accession that's been cut short.
const shortest_accession = 25

// A row's tick and its button take this much, with the space round them.
const controls_width = 76

// These are roughly what a character takes, and a capital in a species.
const character_width = 7
const capital_width = 9

pub live fitted_width =
  (study.alignment.rows.map(row => room_for(row.name)).max() else 0).clamp(narrowest_fitted, widest)

// The room for a name as far as the end of its species.
fn room_for(name: Str) -> Int {
  parts = parts_of(name)
  without_accession = controls_width + parts.species.char_list().sum(width_in_species)
  accession = parts.before.char_count() * character_width
  at_least = without_accession + if accession > 0 { shortest_accession } else { 0 }
  max(at_least, min(without_accession + accession, widest_for_accession))
}

fn width_in_species(c: Char) -> Int {
  if unicode.is_upper(c) { capital_width } else { character_width }
}

pub view NamesDivider(width: Int, on.resize: Int) {
  var width_when_grabbed = 0

  <Divider
    class="names-divider"
    label="Width of the names"
    size={width}
    least={narrowest}
    most={widest}
    on.grab={@width_when_grabbed = width}
    on.move={on.resize((@width_when_grabbed + value).clamp(narrowest, widest))}
  />
}
