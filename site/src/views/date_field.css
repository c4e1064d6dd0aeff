.not-taken { margin: 0.35rem 0 0; color: var(--caution); font-size: 0.85rem; font-weight: 600; }
