.options { display: grid; grid-template-columns: repeat(auto-fill, minmax(15.5rem, 1fr)); gap: 0.5rem; }

.option {
  display: flex;
  align-items: start;
  gap: 0.65rem;
  padding: 0.65rem 0.8rem;
  border: 1px solid var(--border);
  border-radius: var(--radius);
  font-weight: 400;
  cursor: pointer;
}

.option input { flex: none; margin: 0.2rem 0 0; }
.option:hover { border-color: var(--primary); }
.option:has(:checked) { border-color: var(--primary); box-shadow: 0 0 0 1px var(--primary); }
.option:has(:disabled) { border-color: var(--border); opacity: 0.6; cursor: not-allowed; }

small { display: block; color: var(--muted-foreground); font-size: 0.8rem; }
.effect { margin-top: 0.2rem; color: var(--foreground); }
.enough { color: var(--good); font-weight: 600; }
.consent { color: var(--caution); font-weight: 600; }
.replacements > .summer { margin: 0.75rem 0 0; }
