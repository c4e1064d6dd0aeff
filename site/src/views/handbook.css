.handbook { width: 66rem; max-width: calc(100vw - 1.5rem); margin-top: 4vh; max-height: 92vh; }
header { display: flex; align-items: center; justify-content: space-between; }
h2 { margin: 0; font-size: 1.5rem; }

dl { display: grid; grid-template-columns: repeat(auto-fit, minmax(min(22rem, 100%), 1fr)); gap: 1.25rem 2.5rem; margin: 0.5rem 0; }
dt { color: var(--foreground); font: 700 1.15rem var(--font-heading); }
dd { margin: 0.2rem 0 0; }
