# Aligned Sequence Viewer

This is a web page for a biology student who has dozens of aligned DNA sequences, and wants to know
what sets her species apart. From far away it shows where the rows agree, and up close it shows
their letters. She marks the rows of her species, and it finds *windows*: short stretches where
those rows match each other and differ from all the rest. It has no server, so her sequences stay in
her browser.

## Try it

The page is written in Stet, whose pages are experimental, and it has only been tried in Chromium.
Run this in the project's folder, and open http://127.0.0.1:8080.

    stet run --watch

It opens on a sample of made-up sundews, whose DNA is simulated. To find a window of your own:

1. Press "Paste an alignment", paste these eight lines, and press "View it".

   ```
   >Oak 1
   ATGCCGTA-CGTTA
   >Oak 2
   ATGCCGTA-CGTTG
   >Elm
   ATGTCGTAGCGTTA
   >Ash
   ATGCCATAGCGTTA
   ```

2. Tick Oak 1 and Oak 2. The panel lists one window, **Columns 1–13**, with **2+ differences**. Elm
   differs from the oaks in columns 4 and 9, and Ash does in columns 6 and 9. The window stops short
   of column 14, where the oaks differ from each other.
3. Click the window's card to see its evidence. It says "Nearest, with 2 differences: Elm and Ash."
   It also says "Position 1–12 of Oak 1", since a row's positions skip its dash. "Copy the letters"
   copies `ATGCCGTACGTT`.

There's more that you can do, and pressing `?` shows the help and the keys.

- Zoom by double-clicking, pinching or scrolling over the strip, and drag to pan. Up close you see a
  consensus, and a stack that shows each letter's share of its column.
- Type a species' name in the panel to mark all its rows at once.
- Slide the chosen window a column at a time, or download all the windows as CSV.
- Set a row aside with the button beside its name, if it's in the way, as a short read often is.
  When there's no window, the panel says why, and lists *near misses* that name those rows.
- Click and Shift-click to place two cursors. They report columns, each row's own positions, and the
  differences between their rows. The Distances tab compares one row with all the others.

## What's proved

These rules are proved for every input, of the functions in site/src/rules, whenever they return.
Each row is *marked* as your species, *outside* it, or set *aside*.

**A sequence's own positions count its letters and skip its dashes, exactly.**

- Every letter has a position, even an N at a row's end, and that leads back to its own column.
- The unbroken run of `?` and dashes at each end of a whole row is *padding*, which is just the part
  that counts as not read. It's all turned into dashes, so either sign gives the very same row.
- If FASTA is accepted, each row has just the symbols under its name, in order and in capitals,
  without spaces or comment lines.
- In Clustal and plain rows, each word of a row's line goes to its name or its sequence, in order,
  apart from Clustal's running counts. Cutting a text into lines loses nothing but white space.
- The rows have to be aligned already. Rows of unequal length are refused, and never filled out.

**An unknown letter never counts as a difference.**

- N, X, the IUPAC codes such as R, and a `?` that isn't padding are all unknown. U is read as T.
- Two unlike letters are a difference. So is a letter that faces a gap, once for each column, so a
  deletion of four letters counts as four. An unknown letter or padding never is, in a count, in a
  window, or in the cells that are picked out in color.
- A pair of rows has exact counts of letters that differ, of gaps and of columns compared.
- "Next difference" and "Previous difference" find the nearest one that way, if there is one.

**A window is offered only if every outside row differs from the group somewhere inside it.**

- No two marked rows differ anywhere in it, and it's no longer than you asked.
- To differ from the group in a column, a row has to differ from every marked row. So an N in a
  marked row doesn't break a window, but that column is no evidence for it.
- Its count, as in "4+ differences", is exactly how many such columns the nearest outside row has.
- The search's windows are in order of their counts, and don't overlap. Among stretches no longer
  than you asked, none beats the first window, and each that distinguishes overlaps a window.

**A window's letters are the marked rows' own.**

- Each letter or dash on its card is one that a marked row has in that column, and it's the known
  one if any is known. It's picked out just where it sets outside rows apart.
- The letters to copy are those of any marked row that's known throughout the window. A row's
  positions span just its own letters there.
- The CSV has a line for each window and marked row. That gives the window's columns and count, the
  row's own letters and positions, and last the names of all the rows that are aside.
- A row's letters, whether copied or in the CSV, have no dashes, T for U, and N for any unknown one.

**The chosen window warns of just the unmarked rows that have its letters, on either strand.**

- A difference may be just a gap, so another plant can still have a window's letters. The first
  warning is of the rows, outside or aside, that have the letters to copy in any columns.
- The second is of any other unmarked rows that have their reverse complement. That's the letters
  read backward, with A and T swapped, and C and G swapped.
- Gaps are skipped, and an unknown letter matches anything, but at least half of the window's known
  letters have to be found. A window with no letters has no warning.

**A slid window still distinguishes, and sliding back gives just the window that you had.**

- A slide moves it one column, and keeps its number of columns. It's allowed just when those columns
  are in the alignment and distinguish, and its count there is exact. The way back is always allowed.
- It keeps its place in the list, and so its number, whatever its new count. It may overlap a
  neighbor, but it changes no other window.

**Setting rows aside gives the very windows, order and counts that never pasting them would.**

- Setting a row aside unmarks it. Its button brings it back as an outside row, and so does "Bring all
  back". Ticking it, even with Shift, brings that one row back marked. Choosing by name, Clear, and a
  Shift-tick that passes over it leave it aside. None of these changes a row that you didn't choose.
- Such a row's *verdict* in a window is its number of differences there, if it has any. Otherwise
  it's "not read here" if all of its columns there are padding or unknown letters, "partly read here"
  if some are, and "can't be told from yours" if none is.

**Taking a near miss makes its window the first, and sets no row aside needlessly.**

- A near miss is a set of outside rows, at least one and at most half of them. With them all aside,
  the first window has the columns and count that it gave. With only some of them aside, no stretch
  that's short enough would do.
- When there's no window, every near miss is listed, or else five with the fewest rows. Fewest rows
  come first, and none is listed twice.

**A species' choice picks all the rows that were read as that species, and no other.** Each species
that fits what you typed is offered.

**Where a base or a gap outnumbers each of the others in its column, it's the consensus.**

## What's only tested

Everything else is only tested, and that includes all of the rules in the next section. These are
the jobs that the proofs rely on, or stop short of:

- Splitting a text into rows is only tested. That covers where its lines and words break, whether a
  line has a name and where that ends, and that `?` or dashes as padding make no difference to it. So
  is accepting a well-formed text, and what's said of one that isn't.
- Reading a species from a name, and whether it fits what you typed, are only tested. The tests draw
  plants, write names for them, and expect those plants back.
- Just where each window starts and ends is only tested, even for the first. So are the order of
  windows that tie, and the reason that's given when there are none.
- Which of several equally small near misses make the five is tested against trying every set of rows.
- The conservation strip and the percentages are only tested.
- Tests check that the page gives the rules the right rows and columns, and all that it does with
  their answers: drawing, wording, moving a cursor, copying, downloading and saving. They read the
  canvases' colors back, but only spot-check the letters' shapes.

That there's a role for each row, and that columns are in range, is checked as the page runs.

## The other rules

The brief in SPEC.md leaves most of these open, as it does what to make of gaps and padding. A
biologist might choose some of them differently.

### Opening an alignment

- You can paste or open FASTA, Clustal, or plain rows with one on each line. The dialog shows the
  width and the first name before you open it.
- Each Clustal block has to have the first one's rows, in order. In plain rows, a block that repeats
  all the names so far continues them, one with only new names adds rows, and any other is refused.
- In plain rows, some words could be a name or DNA. The A of `Species A ACGT` and the nana of
  `Betula nana ACGTAC` are taken for part of the name. `Oak USA ACGT` is refused, since USA doesn't
  fit the block after it.
- Your alignment opens with no row marked or aside. Opening one can be undone for ten seconds.
  Nothing else can, so Clear and choosing by name replace your ticks for good.

### Names and species

A species is a name's first two words, apart from numbers, codes, accessions and flags.

- A code is capitals and a number, as `K12` is. So `Oak A1` and `Oak B/1-10` are both Oak, and `OAK1`
  has no species. With a space or an underscore before the number, the word stays, so `Oak_A_1` is
  Oak A. Once a species has begun in capitals, a code takes five digits, as an accession has, so
  `QUERCUS ROBUR2` is QUERCUS ROBUR.
- An accession's prefix is passed over, as in `ENA|MN100001|MN100001.1`. So is a flag, which is
  UNVERIFIED, PREDICTED, TPA or TSA, with any ending, up to its colon.
- Punctuation at a word's end, or just before its number, makes no difference, in a name or in what
  you type. Punctuation between letters stays, as in `bursa-pastoris`.
- An x, ×, cf or aff before an epithet belongs to the species, as in `Populus x canescens`. The last
  two count with or without their dot, and are offered with it.
- If a small x or a ×, standing alone, follows the two words, the species runs on through the second
  parent. That's the next word, or the next two if the first begins with a capital. Parents in the
  other order, or abbreviated, make another species, and so does × in place of x. An x with no word
  after it is passed over.
- A species that you've typed in full, in capitals or not, comes first among the choices. The others
  keep the order of their rows. "Names with …" marks every row whose name has what you typed.
  Choosing by name gives the same windows as ticking those rows.
- On a laptop, each row shows the species that chooses it. Until you drag its divider, the names'
  column widens from 190 pixels up to 360 to fit the longest accession and species, and after that
  the accession is cut short. A long species, such as a hybrid, can widen it to 480, which holds
  about 55 characters. On a phone, the name's end is cut.

### The chosen window

- Its letters to copy are pooled from the marked rows. They have an N only where none of those is
  known, and no letter where none was read. Where a row's own letters aren't the same, the card gives
  them beside its positions.
- Its warnings never change the windows, their order or their counts. More than two rows are given
  as in "Elm and 2 others".
- When a slide isn't allowed, its button is disabled. Unless the alignment ends there, the card says
  why: two marked rows would differ, or an outside row would lose its last difference. A button stays
  under the pointer, and keeps the focus even once it's disabled.
- The card, the copied letters, the CSV, and the window's band, number and outline all follow a
  slide, and the card says where it slid from. If its number would cover a neighbor's, it's drawn
  just below. The view doesn't pan after it.
- A slide ends when you close the card, choose another window, change a mark or the length, set a row
  aside or bring one back, or open an alignment. Nothing else ends it, not even choosing the same
  window again by its number or a key.
- After a change of rows or length, the card stays open if the search still finds its window. It
  opens again if that window comes back.

### Rows set aside, and near misses

- The reason for finding no window passes over the rows that are aside, as the search does. The
  consensus, the conservation strip, the cursors and the distances still include them.
- The line above the windows says how many are aside, and the chosen card gives each one's verdict.
- Among near misses with equally many rows, the higher count comes first, and then the set with the
  higher topmost row, or next row.
- A near miss gives its window's columns and count, and a verdict for each of its rows. One button
  goes to the columns and changes nothing. The other sets the rows aside and chooses the window.
  Until then it isn't a window, so it has no number, band, letters to copy or CSV.
- Both lists of verdicts give each row's whole name.

### The consensus

Unknown letters have no vote. Bases that tie are written as their IUPAC code, and a base wins a tie
with a gap. A column with no votes, even one that no row reaches, gets N.

### Saved work

- The alignment, the marks, the rows aside and the length are kept for your next visit, but a slide
  isn't. Work that was saved before rows could be set aside has none aside.
- With several tabs open, each keeps its own work through a reload, and a new tab gets the work that
  changed last.
- Saved work that the page no longer accepts is put in the dialog to be corrected, and stays saved
  until you open something else.

## Limits

**Plain rows can be misread without a message,** since the page has to guess where a name ends. A
wrong guess puts all of a row's positions off. FASTA needs no guess, so use it if you can.

- `Oak CAN ACG TAA` has CAN as DNA, since it fits the blocks. `RYG TAA` has its first codon as a
  name. `Tree A` can lose its A to the DNA, if a spreadsheet put a tab before each letter.
- Wrapped rows become extra rows if their blocks are all one width and have no names, no blank
  lines between them, or a running number after each name.

**Some files are refused.** The page doesn't read PHYLIP, NEXUS, Stockholm, MEGA or PIR. A file has
to be in UTF-8, so one in UTF-16, or in Windows-1252 with a `×` in a name, "isn't a plain text file".
If you drop several files, only the first is opened, with no message.

**A species may be misread, so check the ticks after choosing by name.** For one, a number that's
joined to the front of a word hides that word, so `1.Quercus robur` is read as "robur".

**Some results need a second look.**

- Only the chosen card has lookalike warnings, so the other cards and the CSV have none. Nothing
  warns of a row whose read ends partway through the letters.
- A short marked read can block every window. The message then names an outside row, and no near
  miss points to the short one.
- A long deletion in your species can fill the top of the list with windows that are all dashes, and
  have nothing to copy.
- Distances doesn't say how many columns were compared, so a row can come first, as 100% alike, on
  just one.
- From far away, crowded window numbers of 100 and up can cover each other's last digit. A click
  still chooses the right one.

**Only one alignment is kept for your next visit.** Closing a tab loses its work if another tab has
changed since. After "No room to save this", a reload brings back the alignment before it, with no
message.

**It's made for genes and barcodes of up to some thousands of columns.** Sixty rows of 100,000
columns work, but took about ten seconds to open and were too large to save, which the page says. A
search that ended in five near misses took two to four seconds there, and a slide about one second.

## The code

    stet test       # runs the tests, of which the page's need Chromium
    stet prove      # proves the claims
    stet release    # writes the site to site/dist

In site/src, rules/ has plain functions and their claims, state/ has the vars, paint/ draws the
canvases, and views/ has the markup. Tests are beside what they test, and share what's in
helpers.tests and rules/helpers.tests. Start with rules/windows.stet, which is the brief's rule.

| For | See, in rules/ |
|-|-|
| Reading a text | reading.stet, formats.stet, fasta.stet and paste.stet |
| Positions and padding | row.stet |
| Differences | cell.stet, comparison.stet, coloring.stet and counting.stet |
| Finding windows, or why there are none | search.stet, ranking.stet and obstacle.stet |
| A window's letters and warnings | card_letters.stet, excerpt.stet, spreadsheet.stet and lookalikes.stet |
| Sliding | sliding.stet, and state/finder.stet has what ends a slide |
| Rows set aside | role.stet, aside.stet, verdict.stet and near_misses.stet |
| Names | the folder names/ |
| The consensus | tally.stet |

The page uses Stet's look, icons, dialog, toasts, tabs, tooltips, shortcuts, combobox, uploads,
data_table and gestures, and the divider from panes. It leaves these:

- **zoomable** scales a picture both ways. Here only the columns zoom, and they're redrawn.
- **Panes** keeps its panes in one box. On a phone the side panel moves below, and the page scrolls.
- **data_table's grid** has an element for each cell, and an alignment has too many.
- **MultiSelect** would repeat, as chips, the ticks that are already beside the rows.
- **sortable** and **menus** have no job, since rows keep their order and every action has a button.
