.negation {
  display: grid;
  grid-template-columns: auto 1fr;
  gap: 0.4rem 0.6rem;
  padding: 0.75rem 1rem;
  border-radius: var(--radius);
  background: var(--pencil-faint);
}

.negation :global(svg) { margin-top: 0.2em }
.negation:not(.accepted) :global(svg), .negation:not(.accepted) strong { color: var(--pencil) }
.negation.accepted { background: var(--muted) }
p { margin: 0 }
label { grid-column: 2 }
