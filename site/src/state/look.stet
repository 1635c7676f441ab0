// How the alignment is colored.
import browser
import ../rules/coloring
import ./study

pub table Scheme | label: Str {
  consensus      | "Unlike the consensus"
  species        | "Unlike your species"
  every_letter   | "Every letter"
}

var wanted = Scheme.consensus
pub var is_dark = false

pub live schemes = Scheme.all.filter(choice => choice != :species or study.marked_count > 0)
pub live scheme = if @schemes.has(@wanted) { @wanted } else { Scheme.consensus }

// Where only a gap is expected, every base is colored.
pub live only_gaps = List.filled(study.alignment.width, coloring.Expected.only(:gap))

pub live expected = Frozen.of(match @scheme {
  :consensus => study.tallies.map(coloring.by_consensus)
  :species => study.stances.map(coloring.by_group)
  :every_letter => @only_gaps
})

pub fn color_by(choice: Scheme) { @wanted = choice }

// A canvas can't use the style sheet's colors, so it has to be told of the theme.
task follow_theme {
  query = window.match_media("(prefers-color-scheme: dark)")
  @is_dark = query.matches
  query.on_change(_ => @is_dark = query.matches)
  await until false
}
