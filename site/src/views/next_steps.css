ol { display: grid; gap: 0.8rem; margin: 0 0 1.25rem; padding: 0; list-style: none; counter-reset: step; }
.chase { color: var(--caution); font-weight: 600; }
