.question {
  display: flex;
  flex-wrap: wrap;
  align-items: center;
  justify-content: space-between;
  gap: 1rem;
  padding: 1.25rem;
  border: 1px solid var(--warning-mark);
  border-radius: var(--radius);
  background: var(--warning-soft);
}
