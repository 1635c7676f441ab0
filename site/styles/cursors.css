/* The cursors, and the bar that reports on them. */
:root { --cursor-a: light-dark(#1f3fb0, #9db4ff); --cursor-b: light-dark(#b0186b, #ff9bcf); }
.cursor-a { --cursor: var(--cursor-a); }
.cursor-b { --cursor: var(--cursor-b); }

.cursor {
  position: absolute;
  inset-block: 0;
  min-width: 1px;
  background: color-mix(in srgb, var(--cursor) 12%, transparent);
  box-shadow: 0 0 0 0.5px color-mix(in srgb, var(--cursor) 60%, transparent);
  pointer-events: none;
}

.ring {
  position: absolute;
  width: 100%;
  height: 20px;
  border-radius: 1px;
  outline: 2px solid var(--cursor);
  outline-offset: -1px;
}

.cursor .flag {
  position: absolute;
  left: 50%;
  width: 18px;
  line-height: 14px;
  font-size: 11px;
  translate: -50%;
}

.flag {
  border: 2px solid var(--cursor);
  border-radius: 4px;
  background: var(--cursor);
  color: var(--background);
  font-weight: 700;
  text-align: center;
}

.flag[aria-pressed="false"] { background: none; color: var(--cursor); }
.surface:focus-visible { outline: none; }
.surface:focus-visible .ring.active { outline-width: 4px; }

.cursor-bar {
  display: flex;
  flex-wrap: wrap;
  align-items: center;
  gap: 0.5rem 0.75rem;
  padding: 0.6rem 1rem;
  border-top: 1px solid var(--border);
  font-size: 13px;
}

.cursor-lines { display: grid; gap: 0.35rem; }
.cursor-line, .cursor-line label { display: flex; align-items: center; gap: 0.4rem; font: inherit; }
.cursor-line label, .position-note { color: var(--muted-foreground); }

.cursor-line :is(input, select) {
  height: 28px;
  min-height: 0;
  padding-block: 0;
  padding-left: 0.4rem;
  font-size: inherit;
}

.cursor-line select { width: 8.5rem; text-overflow: ellipsis; }
.cursor-line input { width: 3.6rem; padding-right: 0.2rem; }
.cursor-line .flag { flex: none; justify-content: center; width: 28px; height: 28px; }
.position-note { width: 5.4rem; white-space: nowrap; }

.symbol {
  flex: none;
  width: 20px;
  border-radius: 3px;
  background: var(--cell);
  color: #10201a;
  font: 700 13px/22px var(--letters);
  text-align: center;
}

.pair {
  display: flex;
  flex: 1 1 19rem;
  align-items: center;
  justify-content: space-between;
  gap: 0.75rem;
  min-height: 60px;
  padding-left: 0.75rem;
  border-left: 1px solid var(--border);
}

.figure { display: grid; line-height: 1.3; white-space: nowrap; }
.pair strong { font-size: 1.15rem; }
.figure small { color: var(--muted-foreground); font-size: 12px; }
.steppers { display: grid; gap: 4px; }
