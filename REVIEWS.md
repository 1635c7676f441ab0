# Reviews

## 2027-01-08, at e6a3606

Two bugs, both in choosing a species by name. I found none in the windows, positions or sliding.

### What I tried

All of it was on the built page, in Chromium.

- 187 random alignments, as FASTA, Clustal and wrapped rows, with gaps, padding, unknown letters, U
  and rows set aside, against a model that I wrote apart from the code. It checked positions, pair
  counts, distances, the first window, near misses, and 474 presses of the slide buttons, with the
  card, warnings, verdicts, copied letters and CSV before each. They all agreed.
- Sliding by mouse, touch and a held key, at widths from 390 to 1,280 pixels and with a real scroll
  bar. The button kept its focus and its place.
- About 30 odd pastes, the same paste twice, odd names in the CSV, and names from several databases.
- Undo, reloads, three tabs, and work that's too large to save.
- Sizes up to 300 rows, and 40 rows of 160,000 columns, which opened in 5 s and slid in 0.4 s.

### Bugs

**1. Choosing a species leaves out its rows that GenBank has flagged.** Paste this, type `robur` in
"Tick its rows, or choose by name", and press Enter.

    >MN100001.1 Quercus robur
    ACGTACGTAC
    >MN100002.1 UNVERIFIED: Quercus robur
    ACGTACGTAT
    >MN100003.1 UNVERIFIED: Quercus alba
    TCGTTCGTAC

- Right: "Quercus robur" marks the first two rows, since the page itself picks that out as the
  species of both. The window is then columns 1–9, with 2+ differences, as ticking them gives.
- Seen: it marks only the first. The window is 1–10, with 1+, and takes in column 10, where her two
  plants differ. Only the second choice, "Names with “robur”", marks both.
- The only other species on offer is "UNVERIFIED: Quercus", which marks robur and alba together.
  `XM_100001.1 PREDICTED: Quercus robur` is likewise offered with Q. suber, as "PREDICTED: Quercus".

**2. With ENA's FASTA headers, a whole genus is offered as one species, and the species is hidden.**
Paste this in a window 1,280 pixels wide, type `Quercus` in the same field, and press Enter.

    >ENA|MN100001|MN100001.1 Quercus robur
    ACGTACGTAC
    >ENA|MN100002|MN100002.1 Quercus suber
    ACGTTCGTAC
    >ENA|MN100003|MN100003.1 Fagus crenata
    TCGTTCGTAC

- Right: the choices include "Quercus robur" and "Quercus suber", and each row shows its species.
  README.md says that accession codes are passed over, and that a row's species shows on a laptop.
- Seen: the one choice is "ENA Quercus", which marks both oaks. Both names are cut to "Quercu…", so
  she can't see that they're two species. The window offered, 1–4, is the same in both.

### For the owner to decide

README.md names or implies each of these. I tried them, and they could hurt a user.

1. **The CSV has no lookalike warnings.** Take Oak `TTGCA-GGT` and Elm `TTGCACGGT`, with Oak marked,
   at 4 columns, and slide left once. The only difference is now a gap at the window's edge, so Elm
   has the same letters, `GCA`, in the same place. The card warns, but the CSV just says
   `1,3,6,1,GCA,Oak,3,5,`. Should it carry the warnings?
2. **A read that ends partway through a lookalike gets no warning.** Take Oak `GATTCAGTGATTCA` and
   Elm `GATCCAGTGATTC-`, at 6 columns, and slide left to `GATTCA`. Elm has five of the six letters
   and then wasn't read, and there's no warning. With N for that dash, there is one.
3. **A short marked read blocks a window, and the message names another row.** Mark Oak1
   `ACGTACGTAC` and Oak2 `-----CGTAC`, against Elm `ACGTTCGTAC`. It says that no column sets Elm
   apart, and to check that the marked rows are one species. No near miss points to Oak2.
4. **A slide also stops where the window would no longer distinguish,** though the request names
   only the alignment's ends. The card says why. This is README.md's open question.
5. **Plain rows can be misread without a message.** `Tree A`, `Tree B` with a tab before each of
   their letters, as a spreadsheet copies them, become "Tree" and "Tree (2)" with one column too
   many. `Oak 1 …`, `Elm 1 …` and then `Oak 11 …`, `Elm 11 …` become four rows.
6. **Work can be lost.** A closed tab's alignment is gone if another tab has changed since. After
   "No room to save this", a reload brings back the alignment before it, with no message.

## 2027-01-08, a second review, at 6752cdc

Three more bugs, all in reading a species from a row's name. The code hasn't changed, so the two
above are still open. I found none in the drawing, the cursors, the file formats or saved work.

### What I tried

All of it was on the built page, in Chromium, where the first review didn't look.

- What's drawn, after each of 1,020 random zooms, drags, scrolls, clicks, keys, resizes, reloads and
  pastes, with 2 to 400 rows and at three pixel densities. The letters, the consensus, which cells are
  picked out against it, the ruler, the chosen band and the cursors all agreed with a separate model.
  Zooming out hid no difference from the consensus.
- Shortcuts from inside fields and the help, odd numbers in the cursors' fields, Shift-ticks, sorting
  Distances, and short screens.
- Files chosen twice, dropped, empty and in other encodings. Clustal Omega's and MAFFT's output was
  read rightly, and PHYLIP, NEXUS, Stockholm, MEGA and PIR were refused.
- Storage that's blocked or cut short, and saved work that's refused, corrected and then undone.
- Clustal of 30 rows and 150,000 columns, which opened in 8 s. Its CSV of 1,671 windows took 0.2 s.
- Names of hybrids and of plants in doubt, and names as other programs write them.

### Bugs

**1. A hybrid that's named by its two parents is marked as its first parent.** Paste this, type
`tremula` in "Tick its rows, or choose by name", and press Enter.

    >MN100001.1 Populus tremula
    ACGTACGTAC
    >MN100002.1 Populus tremula x Populus alba
    ACGTTCGTAC
    >MN100003.1 Populus alba
    TCGTTCGAAC

- Right: "Populus tremula" marks the first row alone, since README.md says that a hybrid is a species
  of its own. The one window is then columns 1–10, as ticking that row gives.
- Seen: the only choice is "Populus tremula, 2 rows", which marks the hybrid too. The windows are
  6–10 and 1–4, with no warning. The hybrid has her very letters in both, and column 5, the only one
  that tells it from hers, is in neither.

**2. Punctuation in a name splits one species, or joins two.** Paste this, whose names end in a
range as Jalview writes them, type `robur` in the same field, and press Enter.

    >Quercus_robur/1-10
    ACGTACGTAC
    >Quercus_robur_2/1-10
    ACGTACGTAT
    >Quercus_alba/1-10
    TCGTTCGTAC

- Right: "Quercus robur" marks the first two rows, since README.md says that numbers are passed over.
  The window is then 1–9, with 2+ differences.
- Seen: "Quercus robur/" and "Quercus robur" are offered as two species, of one row each. The window
  is 1–10, with 1+, and takes in column 10, where her two plants differ. Only the third choice,
  "Names with “robur”", marks both. `Quercus robur-3` and `Quercus robur, Kew` are split off too.
- The other way round, `Quercus_cf_robur` and `Quercus_cf_alba`, with no dot after the cf, are offered
  and marked as one species, "Quercus cf". README.md makes each a species of its own.

**3. A GenBank flag with an underscore hides the row's species.** Paste this in a window 1,280 pixels
wide.

    >MN100001.1 Quercus robur
    ACGT
    >BK100002.1 TPA_asm: Quercus alba
    ACTT
    >MN100003.1 UNVERIFIED_ORG: Quercus suber
    ACTA

- Right: each row shows its species, as README.md says that it does on a laptop.
- Seen: the last two read "BK100002.1 TPA_asm: Quercus…" and "MN100003.1 UNVERIFIED_ORG:". Unlike
  the first review's bug 1, this is in what's shown, so she can't tick these rows by eye either.

### For the owner to decide

1. **A deletion in her species fills the top of the list with windows that have no DNA.** Mark Oak,
   which is `ACGT`, 60 dashes and `TGCA`, against Elm, with 60 letters there. All three windows are
   nothing but dashes, with "20+ differences" and nothing to copy. None has a letter from either side
   of the deletion. Should a window need some letters?
2. **Distances ranks a row first on almost no evidence.** Against Oak `ACGTACGTAC---`, Yew
   `---------CAAA` is "100.0%" alike on one column, above Elm `ACGTACGTAT---`. The table doesn't say
   how many columns were compared.
3. **Enter takes the first species that contains what she typed, even over an exact match.** With
   rows `Poison oak`, `Oak 1` and `Oak 2`, typing `Oak` and Enter marks Poison oak.
4. **Clear, and choosing by name, replace her ticks with no Undo.** README.md's "replacing them can
   be undone" is true only of opening another alignment.
5. **Some files are turned away unhelpfully.** FASTA in UTF-16, or in Windows-1252 with a `×` in a
   name, "isn't a plain text file". Of two files dropped together, the second is ignored in silence.
6. **From far away, crowded window numbers of 100 and up cover each other's last digit.** Among 5,000
   windows, 1354 reads as 135. A click still chooses the right one.
