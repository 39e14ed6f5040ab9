.editor { --gap: 0.9rem }

.toolbar {
  --gap: 0.4rem;
  position: sticky;
  top: -0.5rem;
  z-index: 1;
  margin: -0.5rem -0.6rem;
  padding: 0.5rem 0.6rem 0.5rem 0;
  background: var(--background);
}

.flag { background: var(--pencil-faint); color: var(--pencil); font-weight: 600 }
