.switches {
  display: flex;
  flex-wrap: wrap;
  align-items: center;
  justify-content: space-between;
  gap: 0.5rem;
  margin: 1.1rem 0 0.5rem;
}

.paper-only h3 { margin: 0 0 0.25rem; font-size: 1.1rem; }
