.bars { position: relative; display: grid; gap: 0.5rem; margin: 2.25rem 0 0.25rem 4.5rem; }
.bar { position: relative; }

.bar p {
  position: absolute;
  top: 0.1rem;
  left: -4.5rem;
  margin: 0;
  color: var(--muted-foreground);
  font-size: 0.8rem;
  line-height: 1.25;
}

.bar p b { display: block; color: var(--foreground); font: 700 1.3rem var(--font-heading); }

ul {
  display: flex;
  height: 3rem;
  margin: 0;
  padding: 0;
  border-radius: 7px;
  background: var(--paper);
  list-style: none;
}

li {
  z-index: 1;
  display: grid;
  flex: none;
  align-content: center;
  margin: 0;
  overflow: hidden;
  border-radius: 7px;
  box-shadow: inset 0 0 0 1px var(--card);
  font-size: 0.8rem;
  line-height: 1.3;
}

li > * { overflow: hidden; padding: 0 0.2rem 0 0.5rem; color: inherit; text-overflow: ellipsis; white-space: nowrap; }
li i { font-style: normal; }
.legend { display: none; }
li b { font-weight: 600; }

.counted { background: #2f527c; color: white; }
.counted.online { background: light-dark(#bcd2ea, #9db8d6); color: #14283f; }
.counted.marked { background: var(--thread); color: var(--on-thread); }
.counted.unsure { border: 2px dashed var(--caution); background: var(--card); color: var(--caution); }
.excess { background: var(--hatch), var(--card); color: var(--foreground); }

.minimum { position: absolute; top: -0.5rem; bottom: -0.4rem; border-left: 2px solid var(--foreground); }
.minimum span { position: absolute; bottom: 100%; translate: -50%; font-size: 0.8rem; font-weight: 700; white-space: nowrap; }

@media (max-width: 640px) {
  .bars { margin: 2.25rem 0 1rem; }
  .bar p { position: static; }
  .bar p b { display: inline; margin-left: 0.4rem; }
  .legend { display: block; color: var(--muted-foreground); font-size: 0.8rem; }
  li i { display: none; }
  li { font-size: 0.7rem; }
  li > * { padding: 0 0 0 0.25rem; }
}
