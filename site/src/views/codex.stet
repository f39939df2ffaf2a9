// The player's code, written out on paper.
import ../rules/code { Citation }
import ../rules/hindsight
import ../rules/night { Night }
import ../rules/reason { Reason }
import ../words/law
import ../words/loads

// `cited` is the clause that the ghost is pointing at.
pub view Codex(night: Night, title: Str, cited: Citation? = none) {
  <section class="codex" aria-label={title}>
    <h2>{title}</h2>
    if night.code.articles.is_empty() {
      <p class="unwritten">
        "Nothing yet. Each reason that you give is written here, and used against you."
      </p>
    } else {
      for number, article in night.code.articles key number {
        <ol>
          for clause, reason in article.reasons key clause {
            at = Citation { article: number, clause }
            <Clause night={night} at={at} reason={reason} is_cited={cited == at}/>
          }
        </ol>
      }
      <p class="small-print">
        "Earlier articles outrank later ones, and an exception outranks all that came before it in "
        "its article. Of the lines that fit one load and not the other, the top-ranking one decides."
      </p>
    }
  </section>
}

view Clause(night: Night, at: Citation, reason: Reason, is_cited: Bool) {
  live overtaker = night.code.overtaker(at)

  <li
    class="clause"
    class.exception={at.clause > 0}
    class.cited={is_cited}
    class.overtaken={@overtaker is not none}
  >
    <h3>{law.heading(at)}</h3>
    <p>{law.sentence(reason, at.clause > 0)}</p>
    if @overtaker is some(higher) {
      <small>"Given again as {law.title(higher)}"</small>
    } else if hindsight.origin(at, night.rounds) is some(position) {
      round = night.rounds[position]
      <small>
        "Case {position + 1}, after flattening {loads.name(round.case.dilemma.load(round.flattened))}"
      </small>
    }
  </li>
}
