.bar { --gap: 0.5rem 1rem; padding: 0.5rem 1rem; border-bottom: 1px solid var(--border) }
.bar [type="search"] { flex: 0 1 22rem }

.board {
  position: relative;
  display: flex;
  flex: 1;
  gap: 1rem;
  min-height: 0;
  padding: 1rem 1rem 0;
  overflow-x: auto;
  background: var(--desk);
}

.column { position: relative; display: flex; flex: 0 0 min(24rem, 82vw); flex-direction: column }
.column.unfiled { order: -1 }
.column > p { position: absolute; inset: 5rem 0 auto; text-align: center; pointer-events: none }
.board > .empty { flex: 1 0 16rem; align-self: center }

header {
  display: flex;
  flex: none;
  align-items: center;
  gap: 0.5rem;
  height: 2.75rem;
  border-bottom: 2px solid var(--foreground);
}

h2, .title {
  flex: 1;
  min-width: 0;
  margin: 0;
  padding-inline: 0.25rem;
  font: 600 1.15rem var(--font-book);
}

h2 { font-style: italic; font-weight: 400 }
.title { border-color: transparent; background: none; box-shadow: none; text-overflow: ellipsis }
.title:is(:hover, :focus) { background: var(--paper) }
.count { flex: none; padding-inline: 0.25rem }

.cards {
  display: flex;
  flex: 1;
  flex-direction: column;
  gap: 0.6rem;
  padding: 0.75rem 0.2rem 2rem;
  overflow-y: auto;
}

.cards :global(li) {
  flex: none;
  gap: 0;
  padding: 0;
  border-radius: var(--radius);
  background: var(--paper);
  box-shadow: 0 1px 2px #2b1d0a33;
}
