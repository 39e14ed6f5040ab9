.cited {
  font-family: var(--font-book);
  font-size: 1.1em;
  line-height: 1.55;
  overflow-wrap: anywhere;
}

.reference { display: inline-block; color: var(--primary-text) }

.entry {
  display: grid;
  flex: 1;
  justify-content: stretch;
  gap: 0.4rem;
  width: 100%;
  min-width: 0;
  padding: 0.85rem 0.75rem;
  border-radius: var(--radius);
  text-align: start;
}

.entry:hover { background: var(--muted) }
.doubts { display: flex; flex-wrap: wrap; gap: 0.35rem }
.badge { flex: 0 1 auto; height: auto; white-space: normal; overflow-wrap: anywhere }

blockquote {
  margin: 0;
  padding: 0.25rem 0 0.25rem 1rem;
  border-inline-start: 4px solid var(--highlight);
  color: inherit;
  font-size: 1.1rem;
}
