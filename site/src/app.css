.app { display: flex; flex-direction: column; height: 100dvh }
main { display: flex; flex: 1; flex-direction: column; min-height: 0 }

.top {
  display: flex;
  align-items: center;
  gap: 1.5rem;
  min-height: 3.5rem;
  padding-inline: 1rem;
  border-bottom: 1px solid var(--border);
}

h1 { display: flex; align-items: center; gap: 0.5rem; margin: 0; font-size: 1.25rem; white-space: nowrap }
h1 :global(svg) { color: var(--pencil) }
.tools { display: flex; margin-inline-start: auto }
