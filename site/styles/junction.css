/* The case on the table. */
.junction { display: grid; gap: 12px }

.loads { display: grid; grid-template-columns: 1fr 1fr; gap: 12px }

.load {
  padding: 10px 14px 12px;
  border: 2px solid var(--timber-edge);
  border-radius: 12px;
  background: var(--timber);
  cursor: pointer;
  transition: border-color 0.2s;
}

.load.doomed { border-color: var(--doom) }

.load header {
  display: flex;
  justify-content: space-between;
  color: var(--muted-foreground);
  font-size: 0.75rem;
  letter-spacing: 0.06em;
  text-transform: uppercase;
}

.load.doomed .fate { color: var(--doom) }
.load h3 { margin: 2px 0 8px; font-size: 1.25rem }

.facts { display: flex; flex-wrap: wrap; gap: 5px; margin: 0; padding: 0; list-style: none }
.facts li { margin: 0; padding: 2px 9px; border-radius: 6px; background: #ffffff12; font-size: 0.88rem }

@media (max-width: 600px) {
  .loads { grid-template-columns: 1fr; gap: 8px }
}
