/* All that belongs to the rival is in blue ink. */
.speech .opinion { margin-top: 8px; padding-top: 8px; border-top: 1px solid #ffffff22; color: var(--rival) }
.masthead .opponent { margin: 0; color: var(--rival) }

@media (max-width: 600px) {
  .masthead .opponent { order: 1; flex-basis: 100% }
}
