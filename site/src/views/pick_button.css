.pick { border: 1px solid var(--line); border-radius: 2rem; background: var(--card) }
.pick:enabled:hover { border-color: var(--primary) }
.picked { color: var(--primary-foreground); background: var(--primary) }

.loan {
  padding: 0.25rem 0.3rem;
  border: 1px dashed;
  border-radius: 4px;
  font-size: 0.72rem;
  font-weight: 600;
  text-align: center;
  text-wrap: balance;
  color: var(--destructive);
}
