p { margin: 0.35rem 0 0; font-size: 0.85rem; }
.hint { color: var(--muted-foreground); font-size: 0.76rem; }
.passed { color: var(--caution); font-weight: 600; }
