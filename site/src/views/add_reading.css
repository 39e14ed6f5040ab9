.add-reading { width: min(60rem, 100vw - 1rem); max-width: none }

.sides {
  display: grid;
  grid-template-columns: minmax(0, 3fr) minmax(0, 2fr);
  gap: 1.5rem;
  align-items: start;
}

.stack { --gap: 0.75rem }

textarea {
  height: 20rem;
  max-height: none;
  field-sizing: fixed;
  font: 0.85rem / 1.5 ui-monospace, monospace;
}

h3 { margin: 0.5rem 0 0; font: 600 0.9rem var(--font-sans) }
.preview { max-height: 8.5rem; margin: 0; padding: 0; overflow-y: auto; list-style: none }

.preview li {
  display: flex;
  align-items: baseline;
  gap: 0.5rem;
  padding-block: 0.25rem;
  border-top: 1px solid var(--border);
}

.preview b { flex: none; min-width: 3.25rem; font-size: 0.8rem }

.opening {
  overflow: hidden;
  font-family: var(--font-book);
  text-overflow: ellipsis;
  white-space: nowrap;
}

@media (width < 800px) {
  .sides { grid-template-columns: minmax(0, 1fr) }
  textarea { height: 9rem }
}
