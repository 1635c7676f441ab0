# Reviews

## 2027-01-08, at e6a3606

Two bugs, both in choosing a species by name. I found none in the windows, positions or sliding.

### What I tried

All of it was on the built page, in Chromium.

- 187 random alignments, as FASTA, Clustal and wrapped rows, with gaps, padding, unknown letters, U
  and rows set aside, against a model that I wrote apart from the code. It checked positions, pair
  counts, distances, the first window, near misses, and 474 presses of the slide buttons, with the
  card, warnings, verdicts, copied letters and CSV before each. They all agreed.
- Sliding by mouse, touch and a held key, at widths from 390 to 1,280 pixels and with a real scroll
  bar. The button kept its focus and its place.
- About 30 odd pastes, the same paste twice, odd names in the CSV, and names from several databases.
- Undo, reloads, three tabs, and work that's too large to save.
- Sizes up to 300 rows, and 40 rows of 160,000 columns, which opened in 5 s and slid in 0.4 s.

### Bugs

**1. Choosing a species leaves out its rows that GenBank has flagged.** Paste this, type `robur` in
"Tick its rows, or choose by name", and press Enter.

    >MN100001.1 Quercus robur
    ACGTACGTAC
    >MN100002.1 UNVERIFIED: Quercus robur
    ACGTACGTAT
    >MN100003.1 UNVERIFIED: Quercus alba
    TCGTTCGTAC

- Right: "Quercus robur" marks the first two rows, since the page itself picks that out as the
  species of both. The window is then columns 1–9, with 2+ differences, as ticking them gives.
- Seen: it marks only the first. The window is 1–10, with 1+, and takes in column 10, where her two
  plants differ. Only the second choice, "Names with “robur”", marks both.
- The only other species on offer is "UNVERIFIED: Quercus", which marks robur and alba together.
  `XM_100001.1 PREDICTED: Quercus robur` is likewise offered with Q. suber, as "PREDICTED: Quercus".

**2. With ENA's FASTA headers, a whole genus is offered as one species, and the species is hidden.**
Paste this in a window 1,280 pixels wide, type `Quercus` in the same field, and press Enter.

    >ENA|MN100001|MN100001.1 Quercus robur
    ACGTACGTAC
    >ENA|MN100002|MN100002.1 Quercus suber
    ACGTTCGTAC
    >ENA|MN100003|MN100003.1 Fagus crenata
    TCGTTCGTAC

- Right: the choices include "Quercus robur" and "Quercus suber", and each row shows its species.
  README.md says that accession codes are passed over, and that a row's species shows on a laptop.
- Seen: the one choice is "ENA Quercus", which marks both oaks. Both names are cut to "Quercu…", so
  she can't see that they're two species. The window offered, 1–4, is the same in both.

### For the owner to decide

README.md names or implies each of these. I tried them, and they could hurt a user.

1. **The CSV has no lookalike warnings.** Take Oak `TTGCA-GGT` and Elm `TTGCACGGT`, with Oak marked,
   at 4 columns, and slide left once. The only difference is now a gap at the window's edge, so Elm
   has the same letters, `GCA`, in the same place. The card warns, but the CSV just says
   `1,3,6,1,GCA,Oak,3,5,`. Should it carry the warnings?
2. **A read that ends partway through a lookalike gets no warning.** Take Oak `GATTCAGTGATTCA` and
   Elm `GATCCAGTGATTC-`, at 6 columns, and slide left to `GATTCA`. Elm has five of the six letters
   and then wasn't read, and there's no warning. With N for that dash, there is one.
3. **A short marked read blocks a window, and the message names another row.** Mark Oak1
   `ACGTACGTAC` and Oak2 `-----CGTAC`, against Elm `ACGTTCGTAC`. It says that no column sets Elm
   apart, and to check that the marked rows are one species. No near miss points to Oak2.
4. **A slide also stops where the window would no longer distinguish,** though the request names
   only the alignment's ends. The card says why. This is README.md's open question.
5. **Plain rows can be misread without a message.** `Tree A`, `Tree B` with a tab before each of
   their letters, as a spreadsheet copies them, become "Tree" and "Tree (2)" with one column too
   many. `Oak 1 …`, `Elm 1 …` and then `Oak 11 …`, `Elm 11 …` become four rows.
6. **Work can be lost.** A closed tab's alignment is gone if another tab has changed since. After
   "No room to save this", a reload brings back the alignment before it, with no message.
