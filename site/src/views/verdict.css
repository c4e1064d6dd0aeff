.verdict {
  overflow: hidden;
  outline: none;
  border: 1px solid color-mix(in oklab, var(--tone) 35%, var(--border));
  border-radius: 14px;
  background: var(--card);
}

header {
  display: flex;
  align-items: center;
  justify-content: space-between;
  gap: 1.5rem;
  min-height: 8.5rem;
  padding: 1.25rem 2rem 1.25rem 1.5rem;
  background: var(--tint);
}

h2 { margin: 0; font-size: 1.9rem; line-height: 1.15; }
.dateline { display: flex; flex-wrap: wrap; align-items: baseline; gap: 0 0.6rem; margin-bottom: 0.3rem; }
.dateline button { min-height: 24px; font-size: 0.9rem; text-decoration: underline; }
.day { margin: 0; color: var(--tone); font-size: 0.9rem; font-weight: 600; }
.example { margin: 0; font-size: 0.9rem; }
.missed, .because, .time-left { margin: 0.5rem 0 0; max-width: 56ch; }
.missed, .time-left { font-weight: 600; }

.stamp {
  flex: none;
  padding: 0.35rem 1rem;
  border: 5px double;
  border-radius: 10px;
  color: var(--tone);
  font-size: 1.6rem;
  font-weight: 800;
  letter-spacing: 0.1em;
  text-transform: uppercase;
  rotate: -7deg;
  animation: press 0.22s ease-in;
}

@keyframes press { from { opacity: 0; scale: 1.7; } }

.already-under { margin: 0; padding: 0.8rem 1.5rem; border-block: 2px solid var(--bad); color: var(--bad); }

dl { display: grid; grid-template-columns: repeat(3, 1fr); gap: 0; margin: 0; }
dl > div { padding: 1rem 1.5rem; }
dl > div + div { border-left: 1px solid var(--border); }
dt, dd { margin: 0; color: var(--muted-foreground); font-size: 0.85rem; }
.figure { color: var(--good); font: 700 1.55rem/1.35 var(--font-heading); }
.figure small { color: inherit; font: 500 0.9rem var(--font-sans); }
.unsure .figure { color: var(--caution); }
.fails .figure { color: var(--bad); }

.sooner, .premise, .lapsed, .proviso { margin: 0; padding: 0 1.5rem 0.9rem; font-weight: 600; }
.lapsed, .proviso { color: var(--caution); }

footer {
  display: flex;
  flex-wrap: wrap;
  align-items: center;
  justify-content: space-between;
  gap: 0.5rem 1rem;
  padding: 0.75rem 1.5rem;
  border-top: 1px solid var(--border);
}

footer p { flex: 1 1 20rem; margin: 0; }

@media (max-width: 640px) {
  header { flex-direction: column-reverse; align-items: start; gap: 0.9rem; padding: 1.25rem; }
  h2 { font-size: 1.5rem; }
  .stamp { font-size: 1.1rem; }
  footer, .already-under, .sooner, .premise, .lapsed, .proviso { padding-inline: 1.25rem; }
  dl { grid-template-columns: 1fr; }
  dl > div { padding: 0.7rem 1.25rem; }
  dl > div + div { border-left: 0; border-top: 1px solid var(--border); }
}
