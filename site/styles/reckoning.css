/* The end of a night. */
.reckoning { display: grid; grid-template-columns: minmax(0, 1fr) minmax(0, 1fr); gap: 24px; align-items: start }
.reckoning .codex { padding: 24px 32px }

.verdict {
  display: grid;
  grid-column: 1 / -1;
  grid-template-columns: minmax(0, 1.2fr) minmax(0, 1fr);
  align-items: center;
  gap: 12px 24px;
  padding: 20px 36px;
  border-radius: 14px;
  background: radial-gradient(circle at 78% 60%, #7a5630, #33241d 46%, var(--timber));
}

.verdict p { margin: 0 }
.verdict h2 { margin: 4px 0 10px; outline: none; color: var(--lamp); font: 700 clamp(2rem, 4.4vw, 3.2rem)/1.08 var(--font-heading) }
.verdict .remark { color: var(--ghost); font: italic 1.25rem/1.35 var(--font-heading) }
.verdict .remark + .remark { margin-top: 8px }
.verdict .actions { justify-content: flex-start }

.heap { width: 100%; max-height: 420px }

.tally { display: flex; flex-wrap: wrap; gap: 12px 28px; margin: 22px 0 }
.tally div { display: flex; flex-direction: column-reverse }
.tally dt { color: var(--muted-foreground); font-size: 0.88rem; font-weight: 400 }
.tally dd { margin: 0; font: 700 2.2rem/1.1 var(--font-heading) }

.uncopied { flex: 1 1 100% }
.notice { margin: 0 0 12px; padding: 10px 16px; border-radius: 10px; background: #8ff5d214; color: var(--ghost) }
.lost { padding-block: 15vh; text-align: center }
.lost .actions { justify-content: center; margin-top: 20px }

@media (max-width: 760px) {
  .reckoning, .verdict { grid-template-columns: minmax(0, 1fr) }
  .verdict { padding: 18px; background: radial-gradient(circle at 50% 80%, #7a5630, #33241d 46%, var(--timber)) }
  .reckoning .codex { padding: 16px 20px }
  .tally { display: grid; grid-template-columns: 1fr 1fr }
}
