.suggestion {
  display: flex;
  align-items: center;
  justify-content: space-between;
  gap: 0.75rem;
  padding-top: 0.6rem;
  border-top: 1px dashed var(--border);
  font-size: 0.82rem;
}

.suggestion button { flex: none }
