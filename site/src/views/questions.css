fieldset { display: grid; gap: 4px; margin: 0; padding: 0; border: 0; min-width: 0; }
legend { padding: 0; margin: 0; }

h2 { display: flex; align-items: center; gap: 0.55rem; margin: 0 0 0.5rem; font-size: 1.15rem; }

h2 .number {
  display: grid;
  place-items: center;
  width: 1.45rem;
  height: 1.45rem;
  border-radius: 50%;
  background: var(--foreground);
  color: var(--background);
  font: 700 0.8rem var(--font-sans);
}

.name { flex: 1; min-width: 0; font-weight: 500; line-height: 1.25; }
.name small { display: block; color: var(--muted-foreground); font-size: 0.76rem; font-weight: 400; }

.classes { margin: 0 0 0.5rem; padding: 0; list-style: none; outline: none; }
.classes li { display: flex; flex-wrap: wrap; align-items: center; gap: 0.25rem 0.5rem; padding: 0.25rem 0; }
.classes li + li { border-top: 1px solid var(--border); }
.classes .unsettled { margin-inline: -0.4rem; padding-inline: 0.4rem; background: color-mix(in oklab, var(--caution) 12%, transparent); }
.classes .ask { flex: 100%; margin: 0; color: var(--caution); font-size: 0.85rem; font-weight: 600; }
.enrolled { display: flex; flex: 100%; flex-wrap: wrap; gap: 0.35rem 0.5rem; padding-bottom: 0.25rem; }
.turned-away p { margin: 0 0 0.6rem; font-size: 0.85rem; }
.sections label { display: flex; align-items: center; gap: 0.35rem; min-height: 24px; font: inherit; }
.sections input { margin: 0; }
.sections, .fixed { color: var(--muted-foreground); font-size: 0.8rem; }
section :global(input[role="combobox"]) { width: 100%; }

.choice {
  display: flex;
  align-items: center;
  gap: 0.6rem;
  padding: 0.4rem 0.65rem;
  border: 1px solid var(--border);
  border-radius: var(--radius);
  background: var(--card);
  cursor: pointer;
}

.choice input { flex: none; margin: 0; }
.choice:hover { border-color: var(--primary); }
.choice:has(:checked) { border-color: var(--primary); box-shadow: 0 0 0 1px var(--primary); }
