.question {
  gap: 0.35rem;
  padding: 0.4rem 0.75rem 0.6rem;
  border: 1.5px solid var(--border);
  border-radius: var(--radius);
  overflow-wrap: anywhere;
}

.question.unanswered { border-style: dashed; border-color: var(--primary-text) }
legend { margin: 0; padding-inline: 0.3rem }
p { margin: 0 }
mark { white-space: nowrap }
