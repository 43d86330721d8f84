.result {
  display: inline-block;
  margin-inline-end: 0.2rem;
  min-width: 3.1rem;
  padding: 0.05rem 0.5rem;
  border-radius: 1rem;
  background: color-mix(in srgb, var(--result) 10%, transparent);
  color: var(--result);
  font-size: 0.82rem;
  font-weight: 600;
  text-align: center;
  white-space: nowrap;
}

.bold { background: var(--result); color: var(--card); print-color-adjust: exact }
