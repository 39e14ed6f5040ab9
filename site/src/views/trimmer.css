.passage {
  margin: 0;
  padding: 0.9rem 1.1rem;
  border: 1px solid var(--border);
  border-radius: var(--radius);
  background: var(--paper);
  font: 1.2rem / 1.9 var(--font-book);
  overflow-wrap: anywhere;
  user-select: none;
}

.word { padding: 0.15em 0.05em; border-radius: 3px; cursor: pointer; transition: color 120ms }
.word.struck { color: var(--muted-foreground); text-decoration: line-through 2px var(--pencil) }

.word.warned {
  background: var(--pencil-faint);
  color: var(--pencil);
  box-shadow: 0 0 0 1.5px var(--pencil);
}

@media (hover: hover) { .word:hover { background: var(--pencil-faint) } }

.aside {
  display: inline-block;
  padding: 0.1rem 0.4rem;
  border-radius: 3px;
  background: var(--muted);
  color: var(--muted-foreground);
  font: 0.7rem var(--font-sans);
  vertical-align: 0.15em;
}

.aside.turn {
  background: var(--foreground);
  color: var(--background);
  font-weight: 600;
  white-space: nowrap;
}

.added, .caret {
  display: inline-block;
  width: auto;
  min-height: 0;
  background: var(--ink-faint);
  color: var(--ink);
}

.added { padding: 0 0.2em; border-radius: 3px; font: inherit; line-height: 1.4 }

.caret {
  width: 1.25rem;
  border-radius: 50%;
  font: 0.9rem / 1.25rem var(--font-sans);
  text-align: center;
}

.caret:hover, .caret[aria-pressed="true"] { background: var(--ink); color: var(--paper) }
