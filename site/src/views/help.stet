// How to read the page, and what it counts.
import icons { Icon }
import widgets/dialog
import widgets/shortcuts
import ../state/commands

pub view Help() {
  <button class="ghost icon" aria-label="Help" on.click={commands.show_help(true)}>
    <Icon name={icons.info}/>
  </button>
  if commands.shows_help {
    <dialog.Dialog class="help" aria-label="How it works" on.close={commands.show_help(false)}>
      <header class="row">
        <h2>"How it works"</h2>
        <button class="end" on.click={commands.show_help(false)}>"Close"</button>
      </header>
      <div class="help-topics">
        <Explanations/>
        <section><h3>"Keys"</h3><shortcuts.Sheet commands={commands.all}/></section>
      </div>
    </dialog.Dialog>
  }
}

view Explanations() {
  <section>
    <h3>"Looking"</h3>
    <p>
      "From far away, the conservation strip is green for the rows that agree and pink for those "
      "that differ. Up close it's a stack of letters, each as tall as its share of the rows. Drag "
      "to pan. To zoom, double-click, pinch, or scroll over the strip."
    </p>
  </section>
  <section>
    <h3>"Windows"</h3>
    <p>
      "Tick the rows of your species. In a window, no two of them differ, and each other row "
      "differs from all of them in some column. “3+ differences” means that even the nearest has "
      "three such columns. A filled letter sets every other row apart, and an underlined one some. "
      "The chosen window can slide a column at a time, for as long as it still sets your rows apart."
    </p>
  </section>
  <section>
    <h3>"Setting rows aside"</h3>
    <p>
      "One short read can block every window. The button beside a row's name leaves it out of the "
      "search, so a window then says nothing about that plant, beyond its verdict on the chosen "
      "card. When there's no window, the near misses say which rows are in the way."
    </p>
  </section>
  <section>
    <h3>"Cursors"</h3>
    <p>
      "Click a letter or use the arrow keys to move one cursor, and hold Shift for the other. A "
      "column counts across the alignment. A position counts one row's letters, and skips its dashes."
    </p>
  </section>
  <section>
    <h3>"What counts as a difference"</h3>
    <p>
      "Two unlike letters do, and so does a letter facing a gap, once for each column. An unknown "
      "letter never does, whether it's N, ? or a code such as R. Nor does the run of dashes and ? "
      "at each end of a row, where it simply wasn't read. A ? there shows as a dash."
    </p>
  </section>
}
