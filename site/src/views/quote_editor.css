.editor { --gap: 0.9rem; padding-top: 0.75rem }
.toolbar { --gap: 0.5rem; margin-inline-start: -0.6rem }

blockquote {
  margin: 0;
  padding: 0.25rem 0 0.25rem 1rem;
  border-inline-start: 4px solid var(--highlight);
  color: inherit;
  font-size: 1.1rem;
}

h3 { margin: 0 0 0.4rem; font: 600 1em var(--font-sans) }
