# Aligned Sequence Viewer

A web page for reading dozens of aligned DNA sequences, and for finding the short stretches that
set one species apart from the rest. It has no server, and your sequences stay in your browser.
It's written in Stet, whose pages are experimental, and it has only been tried in Chromium.

    stet run --watch    # serves it at http://127.0.0.1:8080
    stet prove          # proves the claims
    stet test           # runs the tests, of which the page's need Chromium
    stet release        # writes the site to site/dist

## Using it

It opens on a sample of made-up sundews, whose DNA is simulated.

1. **Paste an alignment,** or open a file: FASTA, Clustal, or a row on each line. It has to be
   aligned already. Rows of unequal length are refused, and never padded.
2. **Zoom** by double-clicking, pinching, or scrolling over the strip, and drag to pan. From far
   away you see where the rows agree. Up close you see the letters, a consensus, and a stack that
   shows each letter's share of its column.
3. **Tick the rows of your species,** or choose it by name. The panel lists the windows that
   distinguish it, or says why there are none. Choose one to see its evidence and copy its letters,
   or download them all as CSV. The chosen one warns if another plant has its letters, on either
   strand, and can be slid a column at a time.
4. **Set a row aside** with the button beside its name, if it's in the way, as a short read often
   is. When there's no window, the panel lists near misses, which say which rows those are.
5. **Click, and Shift-click,** to place two cursors. They report columns, each row's own positions,
   and the differences between their rows. The Distances tab compares one row with all the others.

Press `?` for help and the keys. The alignment, the marks and the rows set aside are kept for your
next visit. Only opening an alignment can be undone, for ten seconds, so Clear and choosing by name
replace your ticks for good. With several tabs open, each keeps its own work through a reload, and a
new tab gets the work that changed last. Saved work that the page no longer accepts is put in the
dialog to be corrected, and stays saved until you open something else.

## Choosing a species by name

A species is a name's first two words, apart from numbers and accession codes. **Other names may be
misread, so check the ticks.**

- A code is capitals and a number, as `K12` is. So `Oak A1` and `Oak B/1-10` are both Oak, and `OAK1`
  has no species. With a space or an underscore before the number, the word stays. Once a species
  has begun in capitals, a code takes five digits, as an accession has, so `QUERCUS ROBUR2` is
  QUERCUS ROBUR.
- An accession's prefix is passed over, as in `ENA|MN100001|MN100001.1`. So is a flag before the
  species: UNVERIFIED, PREDICTED, TPA or TSA, with any ending, up to its colon.
- Punctuation at a word's end, or just before its number, makes no difference, in a name or in what
  you type. Punctuation between letters stays, as in `bursa-pastoris`.
- An x, ×, cf or aff before an epithet belongs to the species, as in `Populus x canescens`. The last
  two count with or without their dot, and are offered with it.
- If a small x or a ×, standing alone, follows the two words, the species runs on through the second
  parent. That's the next word, or the next two if the first begins with a capital. Parents in the
  other order, or abbreviated, make another species, and so does × in place of x. An x with no word
  after it is passed over.
- A species that you've typed in full, in capitals or not, comes first among the choices. The others
  keep the order of their rows. "Names with …" marks every row whose name has what you typed.

## Sliding the chosen window

"Slide left" and "Slide right" move the chosen window one column, and keep its number of columns.

- **It only slides to where it still distinguishes.** A button is disabled at that end of the
  alignment. It's also disabled, and the card says why, if one more column would bring in a
  difference between two marked rows, or lose an outside row's last difference.
- The card, the copied letters, the CSV, and its band, number and outline all follow it. It keeps its
  number and its place in the list, whatever its new count, and the card says where it slid from.
- It may overlap a neighbor, which stays as it was. If its number would cover the neighbor's, it's
  drawn just below. The view doesn't pan after it.
- It goes back when you close the card, choose another window, change a mark or the length, set a row
  aside or bring one back, or open an alignment. Nothing else moves it, not even choosing it again by
  its number or a key. A slide isn't saved.
- A button stays under the pointer, and keeps the focus even once it's disabled.

## Rows set aside, and near misses

A row is marked, outside, or set aside.

- Setting a row aside unmarks it. Its button brings it back as an outside row, and so does "Bring all
  back". Ticking it brings it back marked. Choosing by name, Clear, and a Shift-tick that passes over
  it leave it aside. A newly opened alignment has none aside, and nor does older saved work.
- The search, and its reason for finding nothing, go as though those rows had never been pasted. The
  consensus, the conservation strip, the cursors, the distances and both lookalike warnings still
  include them.
- The line above the windows says how many are aside, and every line of the CSV ends with their
  names. The chosen window gives each a verdict: its number of differences there, if it has any.
  Otherwise it's "not read here" if all of its columns there are padding or unknown letters, "partly
  read here" if some are, and "can't be told from yours" if none is.

A near miss is a set of outside rows, at most half of them. Setting them all aside would give a
window at the present length, and setting only some of them aside wouldn't.

- Five at most are listed. Fewest rows come first, then the higher count in the first window that
  you'd get, and then the set with the higher topmost row, or next row.
- Each gives that window's columns and count, and a verdict for each of its rows. One button goes to
  the columns and changes nothing. The other sets the rows aside and chooses the window.
- It isn't a window, so it has no number, band, letters to copy or CSV.

A row's species shows beside it on a laptop, even after a GenBank accession, and these lists give
each name whole.

## Limits

**Plain rows can be misread without a message,** since the page has to guess where a name ends.
FASTA needs no guess, so use it if you can.

- `Oak CAN ACG TAA` has CAN as DNA, since it fits the blocks. `RYG TAA` has its first codon as a
  name. `Tree A` can lose its A to the DNA, if a spreadsheet put a tab before each letter. A wrong
  guess puts all of a row's positions off.
- Wrapped rows become extra rows if their blocks are all one width and have no names, no blank
  lines between them, or a running number after each name.

**A number joined to the front of a word hides that word,** so `1.Quercus robur` is read as "robur".

**Only one alignment is kept for your next visit,** the one that changed last. Closing a tab loses
its work if another tab has changed since. After "No room to save this", a reload brings back the
alignment before it, with no message.

**Some results need a second look.**

- The CSV has no lookalike warnings, and nothing warns of a read that ends partway through a lookalike.
- A short marked read can block every window. The message then names an outside row, and no near
  miss points to the short one.
- A long deletion in your species can fill the top of the list with windows that are all dashes, and
  have nothing to copy.
- Distances doesn't say how many columns were compared, so a row can be 100% alike on just one.
- From far away, crowded window numbers of 100 and up can cover each other's last digit.

**A file has to be in UTF-8.** One in UTF-16, or in Windows-1252 with a `×` in a name, "isn't a plain
text file". If you drop several files, only the first is opened, with no message.

It's made for genes and barcodes of up to some thousands of columns. Sixty rows of 100,000 columns
work, but took about ten seconds to open and were too large to save, which the page says. A search
that ended in five near misses took two to four seconds there, and a slide about one second.

## The rules, and what's proved

These are proved for every input, of the functions in site/src/rules, whenever they return.
What the page does with their answers is only tested, as the list at the end says.

**A sequence's own positions count its letters and skip its dashes, exactly.**

- A dash has no position, and each position leads back to its own column (row.stet).
- The unbroken run of `?` and dashes at each end of a whole row is padding. It's all read as dashes,
  and it's just the part that counts as not read. Swapping `?` and dashes there gives the very same
  row (row.stet).
- If FASTA is accepted, each row has just the symbols under its name, in order, in capitals, without
  spaces or comment lines, and with dashes for its padding (fasta.stet, reading.stet).
- In Clustal and plain rows, each word of a row's line goes to its name or its sequence, in order,
  apart from Clustal's running counts (formats.stet). Whether a line has a name, and where that
  ends, are guesses that are only tested. A wrapped row may also be taken for several. Either
  mistake puts positions off, as Limits shows.
- Cutting the text into lines loses nothing but white space (paste.stet).

**An unknown letter never counts as a difference.**

- That holds between two cells (cell.stet), in the count between two rows (comparison.stet), in
  which cells are picked out in color (coloring.stet), and in the windows and their counts.
- A pair's counts of letters, of gaps and of columns compared are exact (comparison.stet).
- Next difference and Previous difference find the nearest difference that way, if there is one,
  and never an unknown letter (comparison.stet).

**A window is offered only if every outside row differs from the group somewhere inside it.**

- No two marked rows differ anywhere in it. Each outside row differs from all the marked rows in some
  column there, and never by an unknown letter or padding (windows.stet).
- That difference may be just a gap, so an outside row can still have the window's letters. The
  warnings below are for that.
- Its count, as in "4+ differences", is exactly how many such columns the nearest outside row has.
- No window is longer than you asked.
- Before any slide, the windows are in order of their counts and don't overlap. Among stretches no
  longer than you asked, none beats the first window, and each that distinguishes overlaps a window.
- Each letter or dash on its card is one that a marked row has in that column, and it's the known
  one if any is known. It's picked out just where it sets outside rows apart (report.stet).
- The letters to copy are those of any marked row that's known throughout the window. A row's
  positions span just its own letters there (excerpt.stet).
- Those letters, here and in the CSV, have no dashes, T for U, and N for any unknown letter, even R.
- The CSV has a line for each window and marked row, with the window's columns and count, and that
  row's own letters and positions (spreadsheet.stet).

**A slid window still distinguishes, and sliding back gives just the window that you had.**

- A step moves it one column that way and keeps its number of columns. It's allowed just when those
  columns are in the alignment and distinguish, and its count there is exact (sliding.stet).
- The step back is always allowed, and gives the same columns and count as before.
- Putting the slid window in its place in the list changes no other window.

**Setting rows aside gives the very windows that leaving them out of the paste would.**

- The windows, their order and their counts are all the same (aside.stet).
- Every line of the CSV ends with the names of all the rows that are aside (spreadsheet.stet).
- Each verdict, such as "partly read here", follows the rule given above (verdict.stet).
- Ticking, setting aside and bringing back change only the rows that you chose. A row that's aside
  stays aside through a choice by name, Clear, or a Shift-tick that passes over it (role.stet).

**Taking a near miss makes its window the first, and sets no row aside needlessly.**

- Each has only outside rows, at least one and at most half. With those aside, the first window has
  the columns and count that it gave. With only some of them aside, no stretch that short would do
  (near_misses.stet).
- When there's no window, every near miss is listed, or else five with the fewest rows. Fewest rows
  come first, and none is listed twice.

**The chosen window warns of just the unmarked rows that have its letters, on either strand.**

- The first warning is of the rows, outside or aside, that have the letters to copy in any columns.
  The second is of any other unmarked rows that have their reverse complement: read backward, with A
  and T swapped, and C and G swapped (report.stet, cell.stet).
- Gaps are skipped, U is T, and an unknown letter matches anything, but at least half of the window's
  known letters have to be found.
- There's no warning of a row whose read ends partway through the letters, or for a window with no
  letters. The other cards and the CSV have no warnings.

**A species' choice picks all the rows that were read as that species, and no other.**

- Each species that fits what you typed is offered (names.stet). Reading a species from a name, and
  whether it fits, are only tested.

Also, where a base or a gap outnumbers each of the others in its column, it's the consensus
(tally.stet).

The rest is only tested:

- which species a name is read as, and that an accession, a flag, a number or closing punctuation
  doesn't change it. The tests draw plants, write names for them, and expect those plants back;
- that a row shows the species that chooses it, the order of the choices, "Names with …", and that
  choosing by name gives the windows that ticking those rows does;
- where the text's lines and words break, that a well-formed text is accepted, and what's said of one
  that isn't;
- that a text is split into the same rows whether it's padded with `?` or with dashes;
- the letters to copy, where every marked row is unknown or unread somewhere in the window;
- just where each window starts and ends, even the first, the order of those that tie, and the reason
  that's given when there are none;
- the order of near misses that have equally many rows, and so which of them make the five. The whole
  list is tested against trying every set of rows;
- that the card, the band, the copied letters and the CSV all speak of the slid columns. They all read
  one list of windows;
- what ends a slide, the reason that's given when one is refused, and that its buttons keep the focus
  and their place;
- that the line above the windows and the chosen card say which rows are aside;
- how a warning words its rows, as in "Elm and 2 others";
- ties in the consensus, the conservation strip, and percentages;
- that the page gives the rules the right rows and columns, and all that it does with their answers:
  drawing, moving a cursor, copying, downloading and saving. The tests read the canvases' colors
  back, but only spot-check the letters' shapes.

That there's a role for each row, and that columns are in range, is checked at run time.

## Where the brief is silent

A biologist might choose some of these differently.

- A letter that faces a gap is a difference, once for each column. A deletion of four letters
  counts as four.
- Padding means "not read", and never differs. A `?` in it is shown as a dash.
- N, X, the IUPAC codes such as R, and a `?` that isn't padding are all unknown. Each has a position,
  even an N at a row's end. U is read as T.
- To differ from the group in a column, a row has to differ from every marked row. So an N in a
  marked row doesn't break a window, but that column is no evidence for it.
- The search's windows don't overlap. They're ranked by how many differences the nearest outside row has. Only
  the chosen one shows its warnings, which never change the windows, their order or their counts.
- A window's letters are pooled from the marked rows. It has an N only where none of them is known,
  and no letter where none was read. Where a row's own letters aren't the same, the card gives them
  beside its positions. The CSV always has each row's own.
- Some words could be a name or DNA. The A of `Species A ACGT` and the nana of `Betula nana ACGTAC`
  are taken for part of the name. `Oak USA ACGT` is refused, since USA doesn't fit the block after
  it. The dialog shows the width and the first name before you open it. FASTA needs no guess.
- The names' column widens to fit the longest accession and species, up to 360 pixels, until you drag
  its divider. If they still don't fit, the accession is cut short. A long species, such as a hybrid,
  can widen it to 480, which holds about 55 characters. On a phone, the name's end is cut.
- A Shift-tick on a row that's aside brings that one row back, marked.
- Each Clustal block has to have the first one's rows, in order. In plain rows, a block that repeats
  all the names so far continues them, one with only new names adds rows, and any other is refused.
- Unknown letters have no vote in the consensus. Bases that tie are written as their IUPAC code,
  and a base wins a tie with a gap. A column with no votes, even one that no row reaches, gets N.

## The code

In site/src, rules/ has plain functions and their claims, state/ has the vars, paint/ draws the
canvases, and views/ has the markup. Tests are beside what they test.

It uses Stet's look, icons, dialog, toasts, tabs, tooltips, shortcuts, combobox, uploads, data_table
and gestures, and the divider from panes. It leaves these:

- **zoomable** scales a picture both ways. Here only the columns zoom, and they're redrawn.
- **Panes** keeps its panes in one box. On a phone the side panel moves below, and the page scrolls.
- **data_table's grid** has an element for each cell, and an alignment has too many.
- **MultiSelect** would repeat, as chips, the ticks that are already beside the rows.
- **sortable** and **menus** have no job, since rows keep their order and every action has a button.
