ol { display: grid; gap: 0.8rem; margin: 0 0 1.25rem; padding: 0; list-style: none; counter-reset: step; }

li {
  position: relative;
  display: flex;
  flex-wrap: wrap;
  align-items: center;
  gap: 0.1rem 0.6rem;
  margin: 0;
  padding-left: 2.2rem;
  counter-increment: step;
}

li::before {
  content: counter(step);
  position: absolute;
  top: 0;
  left: 0;
  display: grid;
  place-items: center;
  width: 1.5rem;
  height: 1.5rem;
  border: 1.5px solid;
  border-radius: 50%;
  font-size: 0.8rem;
  font-weight: 700;
}

li.aside { counter-increment: none; }
li.aside::before { content: none; }

h3 { margin: 0; font: 700 1rem/1.5rem var(--font-sans); }
.when { font-size: 0.85rem; font-weight: 600; color: var(--thread); }
li p { flex-basis: 100%; margin: 0; color: var(--muted-foreground); }
li .chase { color: var(--caution); font-weight: 600; }
.tick { flex-basis: 100%; }
.day-sent { display: flex; flex-wrap: wrap; align-items: center; gap: 0.2rem 0.6rem; color: var(--muted-foreground); }
.sent { display: flex; width: fit-content; align-items: center; gap: 0.45rem; min-height: 28px; cursor: pointer; }
.sent input { margin: 0; }

.letter { padding: 0.9rem 1.25rem 1.1rem; border-radius: var(--radius); background: var(--paper); }
header { display: flex; flex-wrap: wrap; align-items: center; gap: 0.5rem; }
header h3 { margin-right: auto; }

blockquote {
  max-width: 80ch;
  margin: 0.5rem 0 0;
  padding: 0;
  border: 0;
  color: var(--foreground);
  font: 1.05rem/1.35 var(--font-heading);
  white-space: pre-line;
}
