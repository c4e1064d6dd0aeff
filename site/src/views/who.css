.who { display: flex; flex-wrap: wrap; align-items: center; gap: 0.75rem; grid-column: 1 / -1; outline: none; }
.unreadable { display: flex; flex: 100%; flex-wrap: wrap; align-items: center; gap: 0.5rem 1rem; }
.unreadable p { flex: 1 1 20rem; margin: 0; }
.lead { flex: none; margin-right: 0.3rem; color: var(--muted-foreground); font-size: 0.9rem; }
.people { display: flex; align-items: center; gap: 0.4rem; margin-right: auto; max-width: 100%; padding: 2px; overflow-x: auto; }

.people button {
  display: block;
  flex: none;
  width: auto;
  padding: 0.4rem 0.85rem;
  border: 1px solid var(--border);
  border-radius: var(--radius);
  background: var(--card);
  line-height: 1.3;
  text-align: start;
}

.people button:hover { border-color: var(--primary); }
.people button[aria-pressed="true"] { background: var(--primary); color: var(--primary-foreground); }
.people small { color: inherit; opacity: 0.85; }
small { display: block; font-size: 0.78rem; }
.details { display: flex; flex-wrap: wrap; align-items: center; gap: 0.5rem 0.75rem; outline: none; }
.record { margin: 0; line-height: 1.3; }

@media (max-width: 640px) {
  .people { flex: 100%; flex-wrap: wrap; gap: 0.25rem; }
  .lead, .record { flex: 100%; }
  .people button { flex: 1; padding: 0.4rem 0; text-align: center; }
  .people small { display: none; }
}
