/* The alignment. Every lane has a name on the left, and the same columns on the right. */
.sheet {
  --names: min(var(--names-wanted), 36vw + 20px);
  flex: 1;
  min-height: 0;
  overflow: hidden auto;
  scrollbar-gutter: stable;
  scroll-padding-top: 184px;
  user-select: none;
}

.sheet-body { position: relative; }
.rows { margin: 0; padding: 0; list-style: none; }

.lane { display: grid; grid-template-columns: var(--names) minmax(0, 1fr); margin: 0; }
.lane canvas { display: block; width: 100%; height: 20px; }
.rows .lane { height: 20px; font-size: 12.5px; line-height: 20px; }
.rows .marked { background: var(--marked); }
.marked .name { font-weight: 700; }

.aside .name { color: var(--muted-foreground); font-style: italic; }
.aside canvas { opacity: 0.55; }

.rows .aside {
  background: repeating-linear-gradient(135deg, var(--muted) 0 4px, transparent 4px 8px);
}

/* The padding keeps the button clear of the divider. */
.row-head { display: flex; padding-right: 7px; }

.row-head label {
  display: flex;
  flex: 1;
  align-items: center;
  gap: 6px;
  min-width: 0;
  min-height: 0;
  padding-left: 1rem;
  font: inherit;
  cursor: pointer;
}

.row-head:hover { background: color-mix(in srgb, var(--primary-text) 10%, transparent); }
.row-head input { flex: none; width: 14px; height: 14px; margin: 0; }

.row-head button {
  display: grid;
  flex: none;
  place-items: center;
  width: 21px;
  height: 20px;
  min-height: 0;
  outline-offset: -2px;
  color: var(--muted-foreground);
}

.row-head button:hover, .aside .row-head button { color: var(--primary-text); }
.row-head svg { width: 13px; height: 13px; }

/* Where a name doesn't fit, what follows its species goes first, and then its accession. */
.name { display: flex; flex: 1; min-width: 0; }
.name span { overflow: hidden; text-overflow: ellipsis; white-space: pre; }
.name .before-species { min-width: 2em; }
.name .species { flex: none; max-width: 100%; }
.name .before-species + .species { max-width: calc(100% - 2em); }
.name .after-species { flex: 1 1 0; }

/* A phone has no room for a species, and only the accession tells the rows apart. */
@media (width < 560px) {
  .name { display: block; overflow: hidden; text-overflow: ellipsis; white-space: nowrap; }
}

/* A surface lies over the canvases, takes the pointer, and holds whatever marks a column. */
.surface {
  position: absolute;
  inset: 0 0 0 var(--names);
  overflow: clip;
  touch-action: pan-y;
  cursor: crosshair;
}

.sheet-head {
  position: sticky;
  top: 0;
  z-index: 2;
  padding: 8px 0 4px;
  border-bottom: 1px solid var(--border);
  background: var(--background);
}

.tracks { position: relative; display: grid; gap: 3px; margin-top: 8px; }

.track-name {
  overflow: hidden;
  white-space: nowrap;
  align-self: center;
  padding-left: 1rem;
  color: var(--muted-foreground);
  font-size: 12.5px;
}

#conservation { height: 60px; }
.ruler { position: relative; height: 20px; }

.ruler span {
  position: absolute;
  bottom: 0;
  padding-bottom: 5px;
  background: linear-gradient(var(--input) 0 0) bottom / 1px 5px no-repeat;
  translate: -50%;
  color: var(--muted-foreground);
  font-size: 11px;
  line-height: 16px;
}

#overview {
  position: relative;
  height: 30px;
  border-radius: 4px;
  background: var(--muted);
  cursor: ew-resize;
  touch-action: none;
}

#overview svg { position: absolute; bottom: 0; width: 100%; height: 24px; fill: var(--differing); }

.lens {
  position: absolute;
  inset-block: -2px;
  min-width: 6px;
  border: 2px solid var(--primary-text);
  border-radius: 4px;
  background: color-mix(in srgb, var(--primary-text) 8%, transparent);
}

.pip { position: absolute; top: 0; height: 5px; min-width: 2px; background: var(--primary-text); }

.band {
  position: absolute;
  inset-block: 0;
  min-width: 2px;
  background: color-mix(in srgb, var(--primary-text) 11%, transparent);
  pointer-events: none;
}

.surface .rank { position: absolute; translate: -50%; cursor: pointer; }

/* The shadow is a veil over everything but the chosen window. */
.band.chosen {
  background: none;
  box-shadow: 0 0 0 2px var(--primary-text), 0 0 0 100vw color-mix(in srgb, var(--background) 35%, transparent);
}

.pointed-column { position: absolute; inset-block: 0; min-width: 1px; pointer-events: none; }

.pointed-column, .pointed-row .row-head {
  background: color-mix(in srgb, var(--foreground) 10%, transparent);
}

.names-divider {
  position: absolute;
  inset-block: 0;
  left: calc(var(--names) - 7px);
  width: 7px;
  cursor: col-resize;
}

.names-divider:is(:hover, .dragging) { background: var(--input); }
