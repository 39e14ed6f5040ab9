.editor { --gap: 0.9rem; padding-top: 0.75rem }
.toolbar { --gap: 0.5rem; margin-inline-start: -0.6rem }
h3 { margin: 0 0 0.4rem; font: 600 1em var(--font-sans) }
