/* The list of cases that are over. */
.wreckage h2 { margin: 0 0 6px; color: var(--lamp); font: 700 1.35rem var(--font-heading) }
.wreckage p { margin: 0 }
.wreckage ol { display: grid; gap: 5px; margin: 0; padding: 0; list-style: none }
.wreckage ol > li { margin: 0; border-radius: 8px; background: var(--timber) }
.wreckage .source { outline: 2px dashed var(--ghost); outline-offset: -2px }

.wreckage details { margin: 0; padding: 0; border: 0 }
.wreckage summary { display: flex; align-items: center; gap: 10px; padding: 6px 12px 6px 8px; cursor: pointer }
.wreckage summary svg { flex: none; width: 48px; height: 36px }
.wreckage summary span { display: grid; flex: 1; line-height: 1.3 }
.wreckage summary small { color: var(--muted-foreground); font-size: 0.82rem; font-weight: 400 }
.wreckage summary .regret { color: var(--doom) }

.report { display: grid; gap: 6px; margin: 0; padding: 2px 12px 12px; font-size: 0.92rem }
