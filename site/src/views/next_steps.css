ol { display: grid; gap: 0.8rem; margin: 0 0 1.25rem; padding: 0; list-style: none; counter-reset: step; }

li {
  position: relative;
  display: flex;
  flex-wrap: wrap;
  align-items: center;
  gap: 0.1rem 0.6rem;
  margin: 0;
  padding-left: 2.2rem;
  counter-increment: step;
}

li::before {
  content: counter(step);
  position: absolute;
  top: 0;
  left: 0;
  display: grid;
  place-items: center;
  width: 1.5rem;
  height: 1.5rem;
  border: 1.5px solid;
  border-radius: 50%;
  font-size: 0.8rem;
  font-weight: 700;
}

li.aside { counter-increment: none; }
li.aside::before { content: none; }

h3 { margin: 0; font: 700 1rem/1.5rem var(--font-sans); }
.when { font-size: 0.85rem; font-weight: 600; color: var(--thread); }
li p { flex-basis: 100%; margin: 0; color: var(--muted-foreground); }
li .chase { color: var(--caution); font-weight: 600; }
