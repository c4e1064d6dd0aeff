.tick { flex-basis: 100%; }
.day-sent { display: flex; flex-wrap: wrap; align-items: center; gap: 0.2rem 0.6rem; color: var(--muted-foreground); }
.sent { display: flex; width: fit-content; align-items: center; gap: 0.45rem; min-height: 28px; cursor: pointer; }
.sent input { margin: 0; }
