li {
  position: relative;
  display: flex;
  flex-wrap: wrap;
  align-items: center;
  gap: 0.1rem 0.6rem;
  margin: 0;
  padding-left: 2.2rem;
  counter-increment: step;
}

li::before {
  content: counter(step);
  position: absolute;
  top: 0;
  left: 0;
  display: grid;
  place-items: center;
  width: 1.5rem;
  height: 1.5rem;
  border: 1.5px solid;
  border-radius: 50%;
  font-size: 0.8rem;
  font-weight: 700;
}

li.aside { counter-increment: none; }
li.aside::before { content: none; }

li > :global(h3) { margin: 0; font: 700 1rem/1.5rem var(--font-sans); }
li > :global(.when) { font-size: 0.85rem; font-weight: 600; color: var(--thread); }
li > :global(p) { flex-basis: 100%; margin: 0; color: var(--muted-foreground); }
