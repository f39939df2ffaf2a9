// A code, written out on paper.
import ../rules/case { Round }
import ../rules/code { Citation, Code }
import ../rules/hindsight
import ../rules/night { Night }
import ../rules/reason { Reason }
import ../rules/rival { Rival }
import ../words/law
import ../words/loads
import ../words/rivalry

// `cited` is the clause that the ghost is pointing at.
pub view Codex(night: Night, title: Str, cited: Citation? = none) {
  <section class="codex" aria-label={title}>
    // The rival may have the same nickname.
    if night.rival is not none and night.stage is :over(_) { <p class="whose">"Your code"</p> }
    <h2>{title}</h2>
    if night.code.articles.is_empty() {
      <p class="unwritten">
        "Nothing yet. Each reason that you give is written here, and used against you."
      </p>
    } else {
      <Articles code={night.code} rounds={night.history.rounds} cited={cited}/>
      <p class="small-print">
        "Earlier articles outrank later ones, and an exception outranks all that came before it in "
        "its article. Of the lines that fit one load and not the other, the top-ranking one decides."
      </p>
    }
  </section>
}

pub view RivalCodex(opponent: Rival, cited: Citation? = none) {
  <section class="codex rival" aria-label="Your rival's code">
    <p class="whose">"Your rival's code"</p>
    <h2>{rivalry.name(opponent)}</h2>
    <Articles code={opponent.code} rounds={[]} cited={cited}/>
  </section>
}

// `rounds` has the cases that gave rise to the lines, which aren't known for a rival's.
view Articles(code: Code, rounds: [Round], cited: Citation?) {
  for number, article in code.articles key number {
    <ol>
      for clause, reason in article.reasons key clause {
        at = Citation { article: number, clause }
        <Clause code={code} rounds={rounds} at={at} reason={reason} is_cited={cited == at}/>
      }
    </ol>
  }
}

view Clause(code: Code, rounds: [Round], at: Citation, reason: Reason, is_cited: Bool) {
  live overtaker = code.overtaker(at)

  <li
    class="clause"
    class.exception={at.clause > 0}
    class.cited={is_cited}
    class.overtaken={@overtaker is not none}
  >
    <h3>{law.heading(at)}</h3>
    <p>{law.sentence(reason, at.clause > 0)}</p>
    if @overtaker is some(higher) {
      <small>"Given again as {law.title(higher)}"</small>
    } else if hindsight.origin(at, rounds) is some(position) {
      round = rounds[position]
      <small>
        "Case {position + 1}, after flattening {loads.name(round.case.dilemma, round.flattened)}"
      </small>
    }
  </li>
}
