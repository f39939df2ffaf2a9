/* The case on the table. */
.junction { display: grid; gap: 12px }

.speech { padding: 10px 16px; border-left: 4px solid var(--ghost); border-radius: 4px 12px 12px 4px; outline: none; background: #8ff5d214 }
.speech p { margin: 0 }
.speech .charge { color: #e4fff5; font-size: 1.05rem; line-height: 1.4 }
.speech .remark { color: var(--ghost); font: italic 1.12rem/1.45 var(--font-heading) }
.speech.triumphant { border-color: var(--doom); background: #ff82661c }
.speech.triumphant .charge { color: #ffe3dc }

.loads { display: grid; grid-template-columns: 1fr 1fr; gap: 12px }

.load {
  padding: 10px 14px 12px;
  border: 2px solid var(--timber-edge);
  border-radius: 12px;
  background: var(--timber);
  cursor: pointer;
  transition: border-color 0.2s;
}

.load.doomed { border-color: var(--doom) }

.load .where {
  margin: 0;
  display: flex;
  justify-content: space-between;
  color: var(--muted-foreground);
  font-size: 0.75rem;
  letter-spacing: 0.06em;
  text-transform: uppercase;
}

.load.doomed .fate { color: var(--doom) }
.load h2 { margin: 2px 0 8px; font: 700 1.35rem/1.25 var(--font-heading) }

.facts { display: flex; flex-wrap: wrap; gap: 5px; margin: 0; padding: 0; list-style: none }
.facts li { margin: 0; padding: 2px 9px; border-radius: 6px; background: #ffffff12; font-size: 0.88rem }
.facts .changed { outline: 2px dashed var(--ghost); outline-offset: -1px; background: #8ff5d21c }
.changed ins { background: none; color: var(--ghost); font-weight: 700; text-decoration: none }
.changed span, .changed del { background: none; color: var(--muted-foreground) }

@media (max-width: 600px) {
  .junction { gap: 8px }
  .loads { grid-template-columns: 1fr; gap: 8px }
  .speech .charge { font-size: 0.98rem }
}
