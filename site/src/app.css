.app { display: flex; flex-direction: column; height: 100dvh }

main, .screen {
  display: flex;
  flex: 1;
  flex-direction: column;
  min-height: 0;
  margin: 0;
  padding: 0;
  outline-offset: -2px;
}

.top {
  display: flex;
  align-items: center;
  gap: 1.5rem;
  min-height: 3.5rem;
  padding-inline: 1rem;
  border-bottom: 1px solid var(--border);
}

h1 {
  display: flex;
  align-items: center;
  gap: 0.5rem;
  margin: 0;
  font-size: 1.25rem;
  white-space: nowrap;
}

h1 :global(svg) { color: var(--pencil) }
.tools { display: flex; margin-inline-start: auto }
.screens { align-self: stretch; margin: 0; border: 0; box-shadow: none }

@media (width < 600px) {
  .top { gap: 0.75rem; padding-inline: 0.75rem 0.25rem }
  .top:has(.screens) h1 span { position: absolute; clip-path: inset(50%) }
}
