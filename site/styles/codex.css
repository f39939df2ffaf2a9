/* The code, on its sheet of paper. */
.codex {
  padding: 16px 20px 18px;
  border-radius: 4px;
  background: var(--paper);
  box-shadow: inset 0 0 46px #a8763040, 0 6px 24px #0008;
  color: var(--ink);
  font-family: var(--font-heading);
}

.codex h2 { margin: 0 0 10px; padding-bottom: 8px; border-bottom: 3px double #8a6a45; font-size: 1.4rem; text-align: center }
.codex ol { margin: 0 0 8px; padding: 0; list-style: none }
.codex p { margin: 0; font-size: 1.08rem; line-height: 1.3 }
.codex .unwritten { padding-block: 18px; color: #6b5238; font-style: italic; text-align: center }
.codex .small-print { padding-top: 8px; border-top: 1px solid #8a6a4566; color: #6b5238; font-size: 0.86rem }

.clause { margin: 0 -8px; padding: 5px 8px; border-radius: 4px }
.clause h3 { margin: 0; color: #8d2b1a; font: 700 0.72rem/1.5 var(--font-sans); letter-spacing: 0.08em; text-transform: uppercase }
.clause small { color: #6b5238; font-size: 0.86rem; font-style: italic }
.clause.exception { margin-left: 6px; padding-left: 12px; border-left: 2px solid #8d2b1a; border-radius: 0 4px 4px 0 }
.clause.cited { background: #7fe6c480 }
.clause.overtaken p { color: #6b5238; text-decoration: line-through #8d2b1a99 }
