.scroller { overflow-x: auto; }

/* The view gives each part its column and row, and the sizes are all worked out here. */
.map {
  --width: calc(100% / var(--columns));
  --head: 4.6rem;
  --row-height: 3.55rem;
  --column: 0;
  --row: 0;
  position: relative;
  min-width: calc(var(--columns) * 5.5rem);
  max-width: calc(var(--columns) * 20rem);
  height: calc(var(--head) + var(--rows) * var(--row-height) + 2.4rem);
}

.map > * { position: absolute; left: calc(var(--column) * var(--width)); }

.term { top: 1.75rem; bottom: 0; width: var(--width); padding-top: 0.35rem; text-align: center; }
.term.shaded { border-radius: 8px; background: color-mix(in oklab, var(--foreground) 3.5%, transparent); }
.term h3 { margin: 0; font-size: 0.9rem; line-height: 1.25; white-space: nowrap; }
.term.unused h3 { color: var(--muted-foreground); font-weight: 400; }
.term small { display: block; color: var(--muted-foreground); font-size: 0.72rem; }

.graduate {
  position: absolute;
  inset: auto 4% 0.35rem;
  display: flex;
  align-items: center;
  justify-content: center;
  gap: 0.25rem;
  padding: 0.2rem 0;
  border-radius: 1rem;
  background: var(--foreground);
  color: var(--card);
  font-size: 0.72rem;
}

.beyond { top: 0; right: 0; bottom: 0; border-left: 2px solid var(--bad); background: var(--hatch); color: var(--bad); }
.beyond span { position: absolute; right: 100%; padding: 0 0.6rem; font-size: 0.8rem; font-weight: 700; white-space: nowrap; }
.beyond.early:not(.none) span { right: auto; }
.beyond.none { left: auto; border-color: var(--good); color: var(--good); }

svg { top: var(--head); width: 100%; height: calc(var(--rows) * var(--row-height)); animation: appear 0.9s; }
path { fill: none; stroke: var(--thread); stroke-width: 2.5px; vector-effect: non-scaling-stroke; }

.wait { stroke-dasharray: 3 5; }

@keyframes appear { 0%, 65% { opacity: 0; } }

.map > .course {
  top: calc(var(--head) + var(--row) * var(--row-height) + 0.15rem);
  left: calc((var(--column) + 0.06) * var(--width));
  display: grid;
  align-content: center;
  justify-content: stretch;
  gap: 0.1rem;
  width: calc(0.88 * var(--width));
  height: calc(var(--row-height) - 0.3rem);
  padding: 0 0.15rem;
  border: 1px solid color-mix(in oklab, var(--foreground) 22%, var(--card));
  border-radius: 7px;
  background: var(--card);
  font-size: 0.75rem;
  line-height: 1.12;
  text-align: center;
  transition: left 0.6s ease-in-out, top 0.6s ease-in-out, opacity 0.2s;
}

.course b { font-weight: 600; }
.course small { color: inherit; font-size: 0.66rem; white-space: nowrap; }
.map > .chained { border-color: var(--thread); background: var(--thread); color: var(--on-thread); }
.map > .delayed { border-color: var(--thread); background: color-mix(in oklab, var(--thread) 14%, var(--card)); }
.map > .gap { border: 1.5px dashed var(--thread); color: var(--thread); }
.map > .electives { border-style: dashed; color: var(--muted-foreground); transition: none; }
.course[aria-pressed="true"] { box-shadow: 0 0 0 2px var(--foreground); }
.faded { opacity: 0.3; }

p.caption { margin: 0; padding-top: 0.6rem; color: var(--muted-foreground); font-size: 0.85rem; }
