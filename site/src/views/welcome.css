.welcome {
  display: grid;
  flex: 1;
  grid-auto-rows: max-content;
  grid-template-columns: minmax(0, 29rem) minmax(0, 36rem);
  align-items: start;
  justify-content: center;
  gap: 2.5rem 4rem;
  padding: clamp(1.5rem, 12vh, 8rem) 1.5rem 2rem;
  overflow-y: auto;
  background: var(--desk);
}

.pitch { display: grid; gap: 1.25rem }
.pitch > * { margin: 0 }
h2 { font-size: clamp(2.1rem, 4.4vw, 3.2rem); line-height: 1.15 }

mark {
  display: inline-block;
  padding: 0;
  background: linear-gradient(transparent 55%, var(--highlight) 55% 92%, transparent 92%);
  color: inherit;
}

.pitch > p { font: 1.2rem / 1.55 var(--font-book) }
ul { display: grid; gap: 0.6rem; padding: 0; list-style: none }
li { display: flex; align-items: center; gap: 0.75rem; font-size: 0.95rem }

li b {
  flex: 0 0 2.6rem;
  border-radius: 3px;
  background: var(--paper);
  color: var(--pencil);
  font: 600 1.05rem / 2rem var(--font-book);
  text-align: center;
}

.pitch button { min-height: 2.6rem; padding-inline: 1.1rem }
.sample { background: var(--paper) }

.demo {
  --gap: 1rem;
  padding: clamp(1rem, 3vw, 1.75rem);
  border-radius: var(--radius);
  background: var(--background);
  box-shadow: var(--paper-shadow);
}

h3 { font: italic 1.25rem var(--font-book) }

@media (width < 900px) {
  .welcome { grid-template-columns: minmax(0, 36rem); padding: 1.5rem 1rem }
}
