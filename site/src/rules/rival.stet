// A friend's finished code, taken up to be argued with.
import ./code { Citation, Code }
import ./nickname { Nickname }
import ./night { Night, max_cases }

// Their cases and their own rival are left behind, so a link doesn't grow with each reply.
pub type Rival { pub readonly nickname: Nickname, pub readonly code: Code }
  claim every at: Citation {
    if @code.reason_at(at) is some(reason) { reason.is_well_formed() }
  }

// This is none if the code has no lines, a malformed one, or more than a night has cases.
pub fn Rival.from(earned: Nickname, code: Code) -> Rival? {
  claim if result is some(rival) { rival.nickname == earned and rival.code == code }

  lines = code.articles.sum(article => article.reasons.size)
  is_sound = 1 <= lines <= max_cases
    and code.articles.all(article => article.reasons.all(reason => reason.is_well_formed()))
  if is_sound { Rival { nickname: earned, code } } else { none }
}

pub fn Rival.of(finished: Night) -> Rival {
  claim result.code == finished.code

  Rival.from(Nickname.of(finished), finished.code)
    else panic("a finished night has a line of code, and at most one for each case")
}
