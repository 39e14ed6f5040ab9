.export {
  display: grid;
  flex: 1;
  grid-template-columns: 17rem minmax(0, 46rem);
  place-content: start center;
  align-items: start;
  gap: 2.5rem;
  padding: 2rem 1rem;
  overflow-y: auto;
  background: var(--desk);
}

aside { position: sticky; top: 0 }
aside h2 { font-size: 1.6rem }

.manuscript {
  min-height: 32rem;
  padding: 3rem clamp(1.25rem, 5vw, 4rem);
  border-radius: 3px;
  background: var(--paper);
  box-shadow: var(--paper-shadow);
  font: 1.1rem / 1.6 var(--font-book);
  overflow-wrap: anywhere;
}

.manuscript h2 { margin: 0 0 0.75rem; font-size: 1.4rem }
.manuscript p + h2 { margin-top: 2.25rem }
.quotation { margin: 1rem 0 0 1.5rem }
.doubt, .memo { margin: 0.25rem 0 0 1.5rem; font: 0.85rem / 1.5 var(--font-sans) }
.doubt { color: var(--pencil); font-weight: 600 }
.memo { color: var(--muted-foreground) }
.source { margin: 0.25rem 0 0 1.5rem; text-indent: -1.5rem }

@media (width < 800px) {
  .export {
    grid-template-columns: minmax(0, 1fr);
    grid-auto-rows: max-content;
    gap: 1.5rem;
    padding-top: 1rem;
  }

  aside { position: static }
}
