.notes-bar { --gap: 0.35rem; margin-top: 0.5rem }
.notes-bar small { white-space: nowrap }
