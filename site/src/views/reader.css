.reader {
  flex: 1;
  min-height: 0;
  overflow-y: auto;
  padding: 0.5rem 1.5rem 3rem;
  background: var(--desk);
  container-type: inline-size;
}

.leaf { max-width: 42rem; margin-inline: auto; padding-top: 1.75rem }
.gap { margin: 0 0 1.75rem; text-align: center; font-style: italic }

.paper {
  position: relative;
  padding: 2.25rem 3.5rem 2rem;
  border-radius: 3px;
  background: var(--paper);
  box-shadow: var(--paper-shadow);
  font: 1.125rem / 1.7 var(--font-book);
}

.folio {
  position: absolute;
  inset: -0.7rem auto auto 1.25rem;
  padding: 0.1rem 0.65rem;
  border-radius: 3px;
  background: var(--foreground);
  color: var(--background);
  font: 600 0.8rem / 1.5 var(--font-sans);
}

.line { position: relative; overflow-wrap: anywhere }
.line.spaced { margin-top: 0.9rem }
.line.skipped { color: var(--muted-foreground); font-size: 0.85rem; letter-spacing: 0.08em }
