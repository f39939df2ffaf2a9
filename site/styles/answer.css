/* Assembling a reason. */
.ideas { display: flex; flex-flow: row wrap; gap: 8px; margin: 0; padding: 0; border: 0; outline: none }
.ideas legend { margin-bottom: 8px; padding: 0; font-size: 1.05rem; font-weight: 700 }
.ideas legend small { margin-left: 4px; color: var(--muted-foreground); font-size: 0.85rem; font-weight: 400 }

.idea {
  display: grid;
  align-content: center;
  justify-items: start;
  gap: 0;
  height: auto;
  padding: 6px 12px;
  border: 2px solid var(--timber-edge);
  background: var(--timber);
  text-align: start;
  white-space: normal;
}

.idea small { color: var(--muted-foreground); font-size: 0.8rem; font-weight: 400 }
.idea.shared { border-style: dashed; background: none }
.idea[aria-pressed="true"] { border-color: var(--lamp); background: var(--lamp); color: var(--ink) }
.idea[aria-pressed="true"] small { color: inherit }

.draft { display: flex; flex-wrap: wrap; align-items: start; gap: 10px 16px }
.draft [role="status"] { flex: 1 1 300px }
.draft .actions { margin-left: auto }
.draft p { margin: 0 }

.sentence { padding: 9px 14px; border-radius: 6px; background: var(--paper); color: var(--ink); font: italic 1.15rem/1.45 var(--font-heading) }
.sentence.blank { background: #f3e7cf1c; color: var(--muted-foreground) }
.draft .caution { margin-top: 5px; color: var(--lamp); font-size: 0.88rem }

@media (hover: hover) {
  .idea:enabled:hover { border-color: var(--lamp) }
}

@media (max-width: 600px) {
  .ideas legend small { display: block; margin: 0 }
  .idea { flex: 1 1 45%; justify-content: start }
  .draft .actions { flex: 1 1 100% }
}
