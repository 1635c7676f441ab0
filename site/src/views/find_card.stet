// One distinguishing window, which opens to show its evidence.
import browser
import icons { Icon }
import widgets/toasts
import ../rules/card_letters
import ../rules/counting
import ../rules/excerpt
import ../rules/lookalikes
import ../rules/sliding { Side }
import ../rules/windows { Find }
import ../rules/wording
import ../state/finder
import ../state/study
import ./slide_controls { SlideControls }
import ./verdict_list { VerdictList }

pub view FindCard(index: Size, find: Find) {
  live is_chosen = finder.chosen?.index == index
  live letters = card_letters.letters(study.alignment, study.roles, study.stances, find.columns)

  <li id="find-{index}" class="find" class.chosen={@is_chosen}>
    <button
      id="find-button-{index}"
      class="plain"
      aria-expanded={@is_chosen}
      on.click={if @is_chosen { finder.clear_choice() } else { finder.choose(index) }}
    >
      <span class="find-title">
        <span class="rank">{index + 1}</span>
        <strong>{find.columns.as_columns()}</strong>
        <span class="margin">"{find.margin}+ differences"</span>
      </span>
      <span class="dna">
        for offset, letter in @letters key offset {
          <span class="cell-{letter.cell.name} weight-{letter.weight.name}">
            "{Char(letter.cell.symbol())}"
          </span>
        }
      </span>
    </button>
    if @is_chosen { <Evidence find={find}/> }
  </li>
}

view Evidence(find: Find) {
  live dna = excerpt.of_group(study.alignment, study.roles, find.columns)
  live nearest =
    counting.outsiders_at(find.margin, study.alignment, study.roles, study.stances, find.columns)
  live others = lookalikes.others_having(@dna, study.alignment, study.roles)

  // If a slide shortened the list while it's scrolled to its end, the buttons would drop from under
  // the pointer. So the card is never shorter after a slide than before it.
  var least_height = 0.0

  fn slide(side: Side) {
    @least_height = document.element("div#evidence").get_bounding_client_rect().height
    finder.slide(side)
  }

  <div id="evidence" class="evidence" style.min-height="{@least_height}px">
    <SlideControls on.slide={slide(value)}/>
    <p class="nearest">
      "Nearest, with {find.margin.with_noun("difference", "differences")}: {wording.of_names(@nearest)}."
    </p>
    if not @others.same_strand.is_empty() {
      <p class="warning">
        "Dashes and unknowns aside, these letters also occur in {wording.of_names(@others.same_strand)}."
      </p>
    }
    if not @others.other_strand.is_empty() {
      <p class="warning">
        "On the other strand, these letters also occur in {wording.of_names(@others.other_strand)}."
      </p>
    }
    if not study.aside.is_empty() {
      <h3>"Set aside"</h3>
      <VerdictList rows={study.aside} columns={find.columns}/>
    }
    <ul class="own-positions muted">
      for place, own in excerpt.of_members(study.alignment, study.roles, find.columns) key place {
        <li>
          if own.letters.is_empty() {
            "No letters of {own.name}"
          } else {
            "Position {own.positions.label()} of {own.name}"
            if own.letters != @dna { ", which has {own.letters}" }
          }
        </li>
      }
    </ul>
    <button class="small" disabled={@dna.is_empty()} on.click={await copy_letters(@dna)}>
      <Icon name={icons.clipboard_copy}/>"Copy the letters"
    </button>
    <button class="small narrow-only" on.click={Window.scroll_into_view("sheet")}>
      "See it in the alignment"
    </button>
  </div>
}

fn copy_letters(dna: Text) {
  if await Clipboard.write(dna) {
    toasts.show("Copied {dna.size.with_noun("letter", "letters")}.", kind: :success)
  } else {
    toasts.show("This browser wouldn't copy them.", kind: :error)
  }
}
