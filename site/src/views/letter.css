.letter { padding: 0.9rem 1.25rem 1.1rem; border-radius: var(--radius); background: var(--paper); }
header { display: flex; flex-wrap: wrap; align-items: center; gap: 0.5rem; }
h3 { margin: 0 auto 0 0; font: 700 1rem/1.5rem var(--font-sans); }

blockquote {
  max-width: 80ch;
  margin: 0.5rem 0 0;
  padding: 0;
  border: 0;
  color: var(--foreground);
  font: 1.05rem/1.35 var(--font-heading);
  white-space: pre-line;
}
