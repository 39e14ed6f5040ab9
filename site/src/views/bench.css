.bench {
  position: relative;
  height: 100%;
  padding: 0.5rem 1.25rem 2rem;
  overflow-y: auto;
  scroll-padding-block: 4rem 1rem;
}

.entries { margin: 0 -0.75rem; padding: 0; list-style: none }
.entries li + li { border-top: 1px solid var(--border) }
