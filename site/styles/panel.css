/* The panel beside the alignment. */
.panel {
  --panel-width: 340px;
  display: flex;
  flex-direction: column;
  gap: 0.5rem;
  width: var(--panel-width);
  padding: 0.85rem 1rem 0;
  min-height: 0;
  border-left: 1px solid var(--border);
  background: color-mix(in srgb, var(--muted) 55%, var(--background));
}

.panel > * { flex: none; }

.panel [role="tabpanel"] {
  display: flex;
  flex: 1;
  flex-direction: column;
  gap: 0.6rem;
  margin: -0.5rem -1rem 0;
  padding: 0.75rem 1rem;
  overflow-y: auto;
}

.marking { display: grid; gap: 0.5rem; outline: none; }
.marking header { display: flex; align-items: baseline; gap: 0.6rem; }
.marking h2 { font-size: 1.2rem; }

.marked-count {
  padding: 0 0.5rem;
  border-radius: 1rem;
  background: var(--marked);
  font-size: 12.5px;
}

.aside-controls { display: flex; align-items: baseline; justify-content: space-between; }
.pick small { color: var(--muted-foreground); }

.length { display: flex; align-items: center; }
.length span { flex: 0 0 7.5rem; }
.length input { flex: 1; min-width: 0; }
.outcome { display: flex; align-items: center; justify-content: space-between; gap: 0.5rem; }
.outcome > button { flex: none; }

.obstacle {
  flex: 1;
  display: grid;
  justify-items: start;
  gap: 0.6rem;
  padding: 1rem;
  border: 1px dashed var(--input);
  border-radius: var(--radius);
  overflow-wrap: anywhere;
}

.finds { display: grid; gap: 0.5rem; margin: 0; padding: 0; list-style: none; }

.find {
  margin: 0;
  border: 1px solid var(--border);
  border-radius: var(--radius);
  background: var(--background);
}

.find:hover, .find.chosen { border-color: var(--primary-text); }
.find.chosen { box-shadow: 0 0 0 1px var(--primary-text); }

.find > button {
  display: grid;
  grid-template-columns: minmax(0, 1fr);
  gap: 0.4rem;
  width: 100%;
  padding: 0.6rem 0.7rem;
}

.find-title { display: flex; align-items: center; gap: 0.5rem; }

.margin {
  margin-left: auto;
  color: var(--muted-foreground);
  font-size: 12.5px;
  white-space: nowrap;
}

.dna { display: flex; flex-wrap: wrap; gap: 2px 1px; font: 13px/20px var(--letters); }
.dna span { width: 13px; border-radius: 2px; text-align: center; }
.weight-no_rows { color: var(--muted-foreground); }
.weight-some_rows { box-shadow: inset 0 -3px var(--cell); font-weight: 700; }
.weight-all_rows { background: var(--cell); color: #10201a; font-weight: 700; }

.evidence {
  display: grid;
  align-content: start;
  justify-items: start;
  gap: 0.5rem;
  margin: 0 0.7rem;
  padding: 0.6rem 0;
  border-top: 1px solid var(--border);
  font-size: 13px;
  overflow-wrap: anywhere;
}

.evidence h3 { font: 700 1em var(--font-sans); }
.aside-count { font-weight: 700; }
.verdicts { display: grid; gap: 0.3rem; width: 100%; margin: 0; padding: 0; list-style: none; }

.verdicts li {
  display: flex;
  flex-wrap: wrap;
  justify-content: space-between;
  gap: 0 0.5rem;
  margin: 0;
  padding-left: 0.5rem;
  border-left: 2px solid var(--input);
  overflow-wrap: anywhere;
}

.row-verdict { display: flex; align-items: center; gap: 0.3rem; font-style: italic; }
.row-verdict.warning { font-weight: 700; }

.own-positions { margin: 0; padding: 0; list-style: none; }
.own-positions li { margin: 0; }

.slide-buttons { display: flex; gap: 0.25rem; touch-action: manipulation; }
.slide-notes { display: grid; gap: 0.2rem; }
.slide-notes > :first-child { margin-top: 0.4rem; }
.slid-from { font-weight: 700; }

/* Nothing above the slide buttons may rewrap as the card's text changes. */
.chosen .find-title strong { white-space: nowrap; }
.chosen .margin { overflow: hidden; text-overflow: ellipsis; }

/* For the same reason, a scroll bar takes its room from the padding, and not from the text. */
@media (width >= 900px) {
  .panel [role="tabpanel"]:has(.finds) { overflow-x: hidden; }
  .length, .outcome, .finds { width: calc(var(--panel-width) - 2rem - 1px); }
}

/* These are dashed and unfilled, so that they don't look like windows. */
.near-misses, .near-misses > ul, .near-miss { display: grid; gap: 0.5rem; }
.near-misses h3 { font-size: 1.1rem; }
.near-misses > ul { margin: 0; padding: 0; list-style: none; }
.near-misses > p, .near-miss { font-size: 13px; }

.near-miss {
  margin: 0;
  padding: 0.6rem 0.7rem;
  border: 1px dashed var(--input);
  border-radius: var(--radius);
}

.near-miss .row { --gap: 0.25rem; }

.distances { flex: 0 1 auto; min-height: 0; background: var(--background); font-size: 13px; }
.distances :is(td, th) { height: 2rem; padding: 0.3rem 0.5rem; }

.distances td button {
  display: block;
  max-width: 100%;
  overflow: hidden;
  text-overflow: ellipsis;
  white-space: nowrap;
}

.distances .marked { font-weight: 700; }
.distances tr:has(.marked) { --row-background: var(--marked); }
.distances [aria-current="true"] { color: var(--cursor-b); text-decoration: underline; }
