.reader {
  flex: 1;
  min-height: 0;
  overflow-y: auto;
  padding: 0.5rem 1.5rem 3rem;
  background: var(--desk);
  container-type: inline-size;
}

.leaf { max-width: 42rem; margin-inline: auto; padding-top: 1.75rem }
.gap { margin: 0 0 1.75rem; text-align: center; font-style: italic }

.paper {
  position: relative;
  padding: 2.25rem 3.5rem 2rem;
  border-radius: 3px;
  background: var(--paper);
  box-shadow: var(--paper-shadow);
  font: 1.125rem / 1.7 var(--font-book);
}

.folio {
  position: absolute;
  inset: -0.7rem auto auto 1.25rem;
  padding: 0.1rem 0.65rem;
  border-radius: 3px;
  background: var(--foreground);
  color: var(--background);
  font: 600 0.8rem / 1.5 var(--font-sans);
}

.line { position: relative; overflow-wrap: anywhere }
.line.spaced { margin-top: 0.9rem }
.line.skipped { color: var(--muted-foreground); font-size: 0.85rem; letter-spacing: 0.08em }

.line.footnote { padding-inline-start: 0.75rem; border-inline-start: 3px solid var(--border); font-size: 0.9rem }
.line.opens-notes { margin-top: 0.9rem }
.start { margin: 0.1rem 0.6rem 0.1rem 0; font-family: var(--font-sans); letter-spacing: normal }

.piece { padding-block: 0.15em; cursor: text; user-select: none; scroll-margin-block: 8rem }
.piece.quoted { background: var(--highlight-faint) }
.piece.selected { background: var(--highlight) }

.piece.broken {
  text-decoration: underline dotted 1.5px var(--primary-text);
  text-underline-offset: 0.2em;
}

.piece:focus-visible { outline-offset: 0 }
@media (hover: hover) { .piece:hover { background: var(--highlight) } }

.skip {
  position: absolute;
  inset: 0.2rem -2.9rem auto auto;
  width: auto;
  min-height: 0;
  padding: 0.2rem 0.45rem;
  border-radius: 3px;
  color: var(--muted-foreground);
  font: 0.75rem var(--font-sans);
  letter-spacing: normal;
}

.skip:hover, .skip[aria-pressed="true"] { background: var(--muted) }
@media (hover: hover) { .line:not(:hover, :focus-within, .skipped) .skip { opacity: 0 } }

.frame { position: relative; display: flex; flex: 1; flex-direction: column; min-height: 0 }

.prompt {
  position: absolute;
  inset: auto 0 1rem;
  display: flex;
  align-items: center;
  gap: 1rem;
  width: fit-content;
  margin: 0 auto;
  padding: 0.5rem 0.5rem 0.5rem 1rem;
  border-radius: var(--radius);
  background: var(--foreground);
  color: var(--background);
  box-shadow: var(--paper-shadow);
}

/* Where the printed lines don't fit, they run on as a paragraph. */
@container (width < 36rem) {
  .paper { padding: 1.5rem 1rem 1rem; font-size: 1.05rem }
  .line:not(.skipped, .footnote) { display: inline }
  .starting .line { display: block }
  .skip { position: static; display: inline-block; margin-inline: 0.3rem; background: var(--muted) }
  .line.spaced:not(.skipped, .footnote)::before { content: ""; display: block; height: 0.9rem }
}
