/* The panel beside the alignment. */
.panel {
  display: flex;
  flex-direction: column;
  gap: 1rem;
  width: 340px;
  padding: 0.85rem 1rem;
  overflow-y: auto;
  border-left: 1px solid var(--border);
  background: color-mix(in srgb, var(--muted) 55%, var(--background));
}

.panel > * { flex: none; }
.marking { display: grid; gap: 0.5rem; }
.marking header { display: flex; align-items: baseline; gap: 0.6rem; }
.marking h2 { font-size: 1.2rem; }
.marked-count { padding: 0 0.5rem; border-radius: 1rem; background: var(--marked); font-size: 12.5px; }
.pick small { color: var(--muted-foreground); }
