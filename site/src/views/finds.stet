// The windows that distinguish the marked rows, best first.
import browser
import icons { Icon }
import ../rules/obstacle
import ../rules/spreadsheet
import ../rules/wording
import ../state/finder
import ../state/study
import ./find_card { FindCard }
import ./near_miss_list { NearMissList }

const cards_at_a_time = 30

pub view Finds() {
  var extra_cards = 0
  live shown =
    min(max(cards_at_a_time + @extra_cards, (finder.chosen?.index else 0) + 1), finder.found.size)

  <label class="length">
    <span>"Up to {finder.longest.with_noun("column", "columns")}"</span>
    <input
      type="range"
      aria-label="Longest window"
      min="1"
      max={finder.length_limit}
      value={finder.longest}
      on.input={finder.set_longest(value)}
    />
  </label>
  <div class="outcome" role="status">
    if finder.found.is_empty() {
      <Obstacle/>
    } else {
      <p>
        <strong>{finder.found.size.with_noun("window", "windows")}</strong>
        if study.aside.is_empty() {
          " where your rows match and every other row differs."
        } else {
          " where your rows match and those that remain differ. "
          <AsideCount/>
        }
      </p>
      <button
        class="small icon"
        aria-label="Download as CSV"
        data-tip="Download as CSV"
        on.click={download()}
      >
        <Icon name={icons.download}/>
      </button>
    }
  </div>
  if finder.found.is_empty() { <NearMissList/> }
  <ol class="finds">
    // A card goes by where the search put its window, so that it keeps the focus through a slide.
    for index, find in finder.offered[..@shown] key finder.found[index].columns.start {
      <FindCard index={index} find={find}/>
    }
  </ol>
  if @shown < finder.found.size {
    <button on.click={@extra_cards = @shown}>"Show more"</button>
  }
}

view AsideCount() {
  <span class="aside-count">"{study.aside.size.with_noun("row is", "rows are")} set aside."</span>
}

fn download() {
  text = spreadsheet.of_windows(study.alignment, study.roles, finder.offered)

  // Without a byte order mark, Excel garbles accents.
  Files.download(File(["\u{feff}{text}"], "windows.csv"))
}

view Obstacle() {
  live reason = obstacle.find(study.alignment, study.roles, study.stances, finder.length_limit)

  <div class="obstacle">
    match @reason {
      :nothing_marked => <p>"Tick the rows of your species to find what sets it apart."</p>
      :everything_marked => <p>"Every row is marked. Leave some out to compare against."</p>
      :rest_set_aside => <p>"No row is left to compare against. Bring some back."</p>
      :twins(names) => {
        <p>
          "No window can work, since no column sets {wording.of_names(names)} apart from all of your rows."
        </p>
        <p class="muted">
          "Check that the marked rows are all of one species, and that none is left out."
        </p>
      }
      :needs_length(length) => {
        <p>"No window this short sets your rows apart."</p>
        <button on.click={finder.set_longest(length)}>"Allow {length} columns"</button>
      }
      :no_stretch => <p>
        "No window works, even at {finder.length_limit} columns. Wherever your rows match each other, some other row can't be told from them."
      </p>
    }
    if not study.aside.is_empty() { <AsideCount/> }
  </div>
}
