.bar {
  display: flex;
  align-items: center;
  gap: 0.5rem;
  padding: 0.5rem 1rem;
  border-bottom: 1px solid var(--border);
}

select { flex: 0 1 28rem; min-width: 0; text-overflow: ellipsis }
button { flex: none }
