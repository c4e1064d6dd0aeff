h3 { margin: 1.25rem 0 0.25rem; font-size: 1.1rem; }
.chain { margin: 0 0 0.75rem; padding: 0; list-style: none; container-type: inline-size; }

.chain li {
  position: relative;
  display: grid;
  grid-template-columns: 10.5rem 1fr auto;
  align-items: baseline;
  gap: 0 1rem;
  margin: 0;
  padding: 0.25rem 0 0.25rem 1.5rem;
}

/* A dot for each course, on a thread that joins it to the next. */
.chain li::before, .chain li:not(:last-child)::after {
  content: "";
  position: absolute;
  background: var(--thread);
}

.chain li::before { top: 0.65rem; left: 0; width: 10px; height: 10px; border-radius: 50%; }
.chain li::after { top: 1rem; left: 4px; width: 2px; height: 100%; }

.why, del, .others { color: var(--muted-foreground); font-size: 0.9rem; }
.move { display: grid; grid-template-columns: 5.4rem 1.5rem 6.2rem; align-items: baseline; white-space: nowrap; }
del { background: none; }
ins { background: none; color: var(--thread); font-weight: 700; text-decoration: none; }

/* It has little room on a phone, and also beside the questions in a small window. */
@container (max-width: 575px) {
  .chain li { grid-template-columns: 1fr; }
}
