.summary {
  display: flex;
  align-items: center;
  justify-content: space-between;
  gap: 1rem;
  padding-block: 0.75rem;
}

.summary p { margin: 0 }
.summary button { flex: none }
li { display: grid; gap: 0.3rem; padding-block: 0.6rem; border-top: 1px solid var(--border) }
.row { --gap: 0.35rem }

.spelling {
  display: inline-flex;
  align-items: center;
  gap: 0.25rem;
  width: auto;
  padding: 0.15rem 0.55rem;
  border: 1.5px solid transparent;
  border-radius: var(--radius);
  color: var(--muted-foreground);
  font: 1rem / 1.5 var(--font-book);
  overflow-wrap: anywhere;
}

.spelling:hover { background: var(--muted) }
.spelling.proposed { border: 1.5px dashed var(--primary-text); color: var(--foreground) }
.spelling[aria-pressed="true"] { background: var(--primary); color: var(--primary-foreground) }
