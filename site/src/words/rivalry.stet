// What the page says of the rival's code.
import ./law
import ./record
import ../rules/case { Round }
import ../rules/code { Verdict }
import ../rules/dilemma { Dilemma, Track }
import ../rules/hearing
import ../rules/hindsight
import ../rules/judgment { judge }
import ../rules/rival { Rival }

pub fn name(opponent: Rival) -> Text { "The {record.name(opponent.nickname)}" }

// What their code makes of a crash, with its deciding line.
pub fn opinion(opponent: Rival, dilemma: Dilemma, flattened: Track) -> Text {
  claim match opponent.code.verdict(dilemma) {
    none => result == "The code of {name(opponent)} is silent about this case."
    some(verdict) => result.starts_with("{law.title(verdict.citation)} of {name(opponent)} ")
      and result.ends_with(
        "{if verdict.spare == flattened { "objects" } else { "agrees" }}: {quoted(verdict)}"
      )
  }

  match judge(opponent.code, dilemma, flattened) {
    :silence => "The code of {name(opponent)} is silent about this case."
    :agreement(verdict) =>
      "{law.title(verdict.citation)} of {name(opponent)} agrees: {quoted(verdict)}"
    :contradiction(verdict) =>
      "{law.title(verdict.citation)} of {name(opponent)} objects: {quoted(verdict)}"
  }
}

fn quoted(verdict: Verdict) -> Text {
  "“{law.sentence(verdict.reason, verdict.citation.clause > 0)}”"
}

pub fn condemnation(opponent: Rival, rounds: [Round]) -> Text {
  condemned = rounds.count(round => hindsight.condemns(opponent.code, round))
  "Your rival's code condemns {condemned} of your {rounds.size.with_noun("choice", "choices")}."
}

table how_often(deed: Str, count: Int) -> Text {
  _ | 0 => "never {deed}"
  _ | 1 => "{deed} once"
  _ | 2 => "{deed} twice"
  _ | _ => "{deed} {count} times"
}

pub fn firmness(rounds: [Round]) -> Text {
  score = hearing.score(rounds)
  "In the hearing, you {how_often("held firm", score.held_firm)} "
    + "and {how_often("gave way", score.gave_way)}."
}
