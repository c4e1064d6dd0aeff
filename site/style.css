@import "stet/look";

@palette { color: #24476f; gray: warm }

:root {
  --radius: 8px;
  --font-size: 15px;
  --font-heading: "Iowan Old Style", Charter, Georgia, "Liberation Serif", serif;
  --paper: light-dark(#f8f4ec, #171614);
  --good: light-dark(#1c6b45, #74d0a0);
  --caution: light-dark(#8a5600, #eebb62);
  --bad: light-dark(#b02f26, #f59488);
  --thread: light-dark(#b8501a, #f0a070);
  --on-thread: light-dark(white, #2a1406);
  --hatch: repeating-linear-gradient(
    135deg, transparent 0 6px, color-mix(in oklab, var(--bad) 14%, transparent) 6px 8px
  );
  --top-height: 3.6rem;
  scroll-padding-top: calc(var(--top-height) + 1rem);
}

body { background: var(--paper); }
h2, h3 { font-family: var(--font-heading); letter-spacing: 0; }

/* Anything that shows a verdict takes its colors from it. */
[data-verdict="yes"] { --tone: var(--good); --tint: light-dark(#e2f4e8, #172d22); }
[data-verdict="only_if_approved"] { --tone: var(--caution); --tint: light-dark(#fdf1d2, #33280f); }
[data-verdict="no"] { --tone: var(--bad); --tint: light-dark(#fce9e6, #391d1a); }

.pill {
  flex: none;
  padding: 0.1rem 0.6rem;
  border-radius: 1rem;
  background: var(--tint);
  color: var(--tone);
  font-size: 0.78rem;
  font-weight: 700;
  white-space: nowrap;
}

.top {
  position: sticky;
  top: 0;
  z-index: 5;
  display: flex;
  align-items: center;
  gap: 1rem;
  height: var(--top-height);
  padding: 0 max(1.5rem, (100% - 1340px) / 2);
  border-bottom: 1px solid var(--border);
  background: var(--card);
}

.top h1 { margin: 0 auto 0 0; font-size: 1.45rem; white-space: nowrap; }
.top p { flex: 1; margin: 0.2rem 0 0; color: var(--muted-foreground); font-size: 0.9rem; }
.top .pill { padding: 0.3rem 0.9rem; font-size: 0.9rem; text-decoration: none; }

.guide {
  display: grid;
  grid-template-columns: 20.5rem minmax(0, 1fr);
  align-items: start;
  gap: 1.25rem 2.25rem;
  max-width: calc(1340px + 3rem);
  margin: 0 auto;
  padding: 1.5rem;
}

.questions, .findings { display: grid; grid-template-columns: minmax(0, 1fr); gap: 1.25rem; }

.panel { padding: 1.25rem 1.5rem; border: 1px solid var(--border); border-radius: 14px; background: var(--card); }
.panel h2 { margin: 0 0 0.4rem; font-size: 1.35rem; }
.panel h2 small { margin-left: 0.6rem; color: var(--muted-foreground); font: 400 0.9rem var(--font-sans); }
.panel > p { margin: 0 0 1rem; max-width: 96ch; }

.wrapping td { padding-block: 0.45rem; font-size: 0.9rem; white-space: normal; }
.table-note { margin: 0.6rem 0 0; font-size: 0.85rem; }
.small-print { margin: 0 1.5rem 1rem; color: var(--muted-foreground); font-size: 0.82rem; }

/* Beside the findings, the questions stay in reach while she scrolls. */
@media screen and (min-width: 901px) {
  .questions {
    position: sticky;
    top: calc(var(--top-height) + 0.75rem);
    max-height: calc(100vh - var(--top-height) - 1rem);
    margin: 0 -0.5rem;
    padding: 0 0.5rem 0.5rem;
    overflow-y: auto;
    scrollbar-width: thin;
  }
}

/* The tagline moves under the bar when there's no room for it inside. */
.tagline { display: none; grid-column: 1 / -1; margin: 0; color: var(--muted-foreground); }

@media (max-width: 1150px) {
  .tagline { display: block; }
  .top p { display: none; }
}

@media (max-width: 900px) {
  .panel { padding: 1rem; }
  .guide { grid-template-columns: minmax(0, 1fr); padding: 1rem; }
  .top { gap: 0.25rem; padding: 0 0.5rem 0 1rem; }
  .top h1 { font-size: 1.15rem; line-height: 1.1; white-space: normal; }
}

@media screen {
  .paper-only { display: none; }
}

/* On paper there's only her record and the findings, to take to an adviser. */
@media print {
  body { background: none; }
  .top { position: static; }
  .guide { display: block; padding-bottom: 0; }
  .findings { margin-top: 1rem; print-color-adjust: exact; }
  .findings > *, .findings li { break-inside: avoid; }
  .small-print { margin-bottom: 0; }
  .wrapping td { padding-block: 0.15rem; }
  .questions, .screen-only { display: none !important; }
}

@media (prefers-reduced-motion: reduce) {
  * { animation: none !important; transition: none !important; }
}
