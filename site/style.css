@import "stet/look";
@import "./styles/sheet.css";
@import "./styles/cursors.css";
@import "./styles/panel.css";
@import "./styles/dialogs.css";

@palette { color: #1d6b55 }

:root {
  --font-size: 14px;
  --font-heading: "Iowan Old Style", Palatino, Georgia, "Liberation Serif", serif;
  --letters: ui-monospace, Menlo, Consolas, "DejaVu Sans Mono", monospace;
  --marked: light-dark(#d3f0e0, #17402f);
  --differing: #e8a2c0;
}

h1, h2, h3, p { margin: 0; }

.app {
  display: grid;
  grid-template: auto minmax(0, 1fr) / minmax(0, 1fr) auto;
  height: 100dvh;
  min-height: 38rem;
}

.masthead {
  grid-column: 1 / -1;
  display: flex;
  align-items: center;
  gap: 0.5rem 1.25rem;
  padding: 0.5rem 1rem;
  background: #12352c;
  color: #eaf4ef;
}

.masthead h1 {
  display: flex;
  align-items: center;
  gap: 0.5rem;
  color: inherit;
  font-size: 1.25rem;
  white-space: nowrap;
}

.masthead h1 svg { color: #7fdcb8; }
.masthead > .ghost { margin-right: -0.75rem; color: inherit; }
.masthead > .ghost:hover { background: #ffffff22; }
.masthead > .open { border-color: transparent; background: #7fdcb8; color: #0c261f; }
.subject { display: flex; flex: 1; gap: 0.75rem; min-width: 0; white-space: nowrap; }
.subject strong { overflow: hidden; text-overflow: ellipsis; }
.subject span { color: #a9c7bb; }

.viewer { display: flex; flex-direction: column; min-width: 0; }

.toolbar {
  display: flex;
  flex-wrap: wrap;
  align-items: center;
  gap: 0.5rem 1rem;
  padding: 0.5rem 1rem;
  border-bottom: 1px solid var(--border);
}

.zoom { display: flex; align-items: center; gap: 0.25rem; }
.zoom input { width: 6rem; }
.coloring { display: flex; align-items: center; gap: 0.5rem; font-size: 13px; }
.coloring select { min-height: 28px; padding-block: 0; font-size: inherit; }
.in-view { flex: 1; font-size: 12.5px; font-variant-numeric: tabular-nums; white-space: nowrap; }

.rank {
  flex: none;
  min-width: 18px;
  height: 18px;
  padding: 0 3px;
  border-radius: 9px;
  background: var(--primary-text);
  color: var(--background);
  font: 700 11px/18px var(--font-sans);
  text-align: center;
}

/* These match the canvases' colors, which are in src/paint/inks.stet. */
.cell-a { --cell: #2fb58a; }
.cell-c { --cell: #4f9df0; }
.cell-g { --cell: #f0bd2e; }
.cell-t { --cell: #f06f52; }
.cell-gap { --cell: #b48ae6; }
.cell-unknown, .cell-unread { --cell: #c4cac7; }
.share-agreeing { --cell: #5c9485; }
.share-differing { --cell: var(--differing); }

.status-line {
  display: flex;
  gap: 1rem;
  padding: 0.3rem 1rem;
  border-top: 1px solid var(--border);
  color: var(--muted-foreground);
  font-size: 12px;
  white-space: nowrap;
}

.pointed { overflow: hidden; text-overflow: ellipsis; white-space: nowrap; }
.legend { display: flex; gap: 0 0.7rem; margin: 0 0 0 auto; padding: 0; list-style: none; }
.legend li { display: flex; align-items: center; gap: 4px; margin: 0; }

.legend li::before {
  content: "";
  width: 10px;
  height: 10px;
  border-radius: 2px;
  background: var(--cell);
}

/* In a narrow window, the panel goes under the alignment and the page scrolls. */
@media (width < 900px) {
  .app { display: block; height: auto; }
  .masthead { flex-wrap: wrap; row-gap: 0; }
  .masthead h1 { flex: 1; font-size: 1.1rem; }
  .subject { flex-basis: 100%; order: 1; }
  .sheet { flex: none; max-height: max(58dvh, 18rem); }
  .status-line, .legend { flex-wrap: wrap; row-gap: 0; }
  .legend { margin: 0; }
  .pair { padding-left: 0; border-left: none; }
  .panel { width: auto; border-top: 1px solid var(--border); border-left: none; }
}

@media (width < 560px) {
  .masthead > .open span {
    position: absolute;
    width: 1px;
    overflow: hidden;
    clip-path: inset(50%);
  }

  .zoom { flex-basis: 100%; }
  .zoom input { flex: 1; }
  .cursor-lines { gap: 0.75rem; width: 100%; }
  .cursor-line { flex-wrap: wrap; }
  .cursor-line select { width: calc(100% - 4rem); }
}
