h3 { margin: 0 0 0.4rem; font: 600 1em var(--font-sans) }
ul { margin: 0; padding: 0; list-style: none }
li { --gap: 0.35rem; padding-block: 0.6rem; border-top: 1px solid var(--border) }
p { flex: 1; margin: 0; font-family: var(--font-book); overflow-wrap: anywhere }
small { font-family: var(--font-sans); white-space: nowrap }
button.proposed { border: 1.5px dashed var(--primary-text) }
button[aria-pressed="true"] { background: var(--primary); color: var(--primary-foreground) }
