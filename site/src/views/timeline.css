.line { --line: light-dark(#24476f, #9db8d6); container-type: inline-size; }
ol { display: flex; margin: 0.9rem 0 0; padding: 0; list-style: none; }

li {
  --dot: var(--foreground);
  position: relative;
  display: grid;
  flex: 0 1 8.5rem;
  align-content: start;
  gap: 0.15rem;
  min-width: 0;
  margin: 0;
  padding: 0.75rem 0.6rem 0 0;
  border: 0 solid var(--line);
  border-top-width: 2px;
  font-size: 0.82rem;
  line-height: 1.25;
}

li::before {
  content: "";
  position: absolute;
  top: -7px;
  left: 0;
  width: 12px;
  height: 12px;
  border: 2px solid var(--dot);
  border-radius: 50%;
  background: var(--card);
}

li:has([data-kind="ask_by"]) { --dot: var(--thread); }
li.hers::before { border-color: var(--line); outline: 2px solid var(--line); background: var(--line); }
li.gone { --dot: var(--muted-foreground); border-style: dotted; border-color: var(--dot); color: var(--dot); }
li:last-child { border-color: transparent; }

b { font-size: 0.88rem; }
[data-kind="her_day"], [data-kind="form"] { color: var(--line); font-weight: 700; }
[data-kind="ask_by"] { color: var(--thread); }
[data-kind="sent"] { color: var(--caution); }

/* A line with too many days to go across is made narrow. */
.crowded { max-width: 575px; }

/* Where it's narrow, as on a phone, the line runs down the side. */
@container (max-width: 575px) {
  ol { display: block; margin-left: 6px; }
  li { padding: 0 0 0.8rem 1.1rem; border-width: 0 0 0 2px; font-size: 0.9rem; }
  li:last-child { padding-bottom: 0; }
  li::before { top: 0; left: -7px; }
  b { margin-top: -0.2rem; font-size: 0.95rem; }
}
