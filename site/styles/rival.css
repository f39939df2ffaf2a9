/* All that belongs to the rival is in blue ink. */
.speech .opinion { margin-top: 8px; padding-top: 8px; border-top: 1px solid #ffffff22; color: var(--rival) }
.masthead .opponent { margin: 0; color: var(--rival) }
.verdict .score { margin-bottom: 14px; color: var(--rival); font-size: 1.05rem }
.draft .borrowed { margin-top: 5px; color: var(--rival); font-size: 0.88rem }
.wreckage summary .reproach { color: var(--rival) }

.codex .whose { color: #8d2b1a; font: 700 0.8rem/1.5 var(--font-sans); letter-spacing: 0.1em; text-align: center; text-transform: uppercase }
.codex.rival { background: #dbe6f7; box-shadow: inset 0 0 46px #3f66a840, 0 6px 24px #0008; color: #14213a }
.codex.rival :is(h2, .exception) { border-color: #28498a }
.codex.rival :is(.whose, h3) { color: #28498a }

/* The two codes stand side by side, with the wreckage below them. */
.reckoning .rival + .wreckage { grid-column: 1 / -1 }

@media (max-width: 600px) {
  .masthead .opponent { order: 1; flex-basis: 100% }
}
