// How the alignment is colored.
import browser
import ../rules/coloring
import ./study

pub var is_dark = false

// Where only a gap is expected, every base is colored.
pub live only_gaps = List.filled(study.alignment.width, coloring.Expected.only(:gap))

pub live expected = Frozen.of(study.tallies.map(coloring.by_consensus))

// A canvas can't use the style sheet's colors, so it has to be told of the theme.
task follow_theme {
  query = window.match_media("(prefers-color-scheme: dark)")
  @is_dark = query.matches
  query.on_change(_ => @is_dark = query.matches)
  await until false
}
