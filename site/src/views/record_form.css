.record-form { width: 50rem; max-width: calc(100vw - 1.5rem); }
h2 { margin: 0; font-size: 1.5rem; }
.fields { display: grid; grid-template-columns: 2fr 1fr 1fr; align-items: end; gap: 0.75rem 1rem; }
.fields input, .fields select { width: 100%; min-width: 0; }
.wide { grid-column: span 2; }
.other-courses { display: grid; gap: 0.35rem; }
.ticks { display: grid; grid-template-columns: repeat(auto-fill, minmax(14.5rem, 1fr)); gap: 0.3rem 0.5rem; }
.ticks label { font-size: 0.85rem; font-weight: 400; }

@media (max-width: 640px) {
  .fields { grid-template-columns: 1fr; }
  .wide { grid-column: auto; }
}
