// The player's code: all the reasons that they've given, and what those require of them.
import ./dilemma { Dilemma, Track }
import ./reason { Reason }

// The first reason is the article's principle, and the rest are exceptions to it, oldest first.
pub data Article { reasons: List<Reason> }

// A place in the code. Clause 0 of an article is its principle, and clause 1 its first exception.
pub data Citation { article: Size, clause: Size }

// An earlier article outranks a later one. Within an article, the newest exception ranks highest.
pub spec fn outranks(a: Citation, b: Citation) -> Bool {
  a.article < b.article or (a.article == b.article and a.clause > b.clause)
}

// What a code requires in one dilemma, and which of its reasons says so.
pub data Verdict { spare: Track, citation: Citation, reason: Reason }

pub type Code { pub readonly articles: List<Article> }

pub fn Code.new() -> Code {
  claim every at: Citation { result.reason_at(at) is none }

  Code { articles: [] }
}

// A code that was written elsewhere.
pub fn Code.of(take articles: List<Article>) -> Code { Code { articles } }

pub fn Code.reason_at(self, at: Citation) -> Reason? {
  article = try @articles.get(at.article)
  article.reasons.get(at.clause)
}

// The load that the clause at this place says to spare, if there is such a clause and it says.
pub spec fn Code.says(self, at: Citation, dilemma: Dilemma) -> Track? {
  if @reason_at(at) is some(reason) { reason.spares(dilemma) } else { none }
}

// The verdict quotes a clause that's really there, and no clause that outranks it has an opinion.
pub spec fn Code.requires(self, dilemma: Dilemma, verdict: Verdict) -> Bool {
  @reason_at(verdict.citation) == verdict.reason
    and verdict.reason.spares(dilemma) == verdict.spare
    and every at: Citation {
      if outranks(at, verdict.citation) { @says(at, dilemma) is none }
    }
}

pub spec fn Code.is_silent(self, dilemma: Dilemma) -> Bool {
  every at: Citation { @says(at, dilemma) is none }
}

pub fn Code.verdict(self, dilemma: Dilemma) -> Verdict? {
  claim match result {
    some(verdict) => @requires(dilemma, verdict)
    none => @is_silent(dilemma)
  }

  for number, article in @articles {
    for clause, reason in reverse article.reasons {
      if reason.spares(dilemma) is some(spare) {
        return Verdict { spare, citation: Citation { article: number, clause }, reason }
      }
    }
  }

  none
}

pub fn Code.has(self, reason: Reason) -> Bool {
  claim result == any at: Citation { @reason_at(at) == reason }

  prove every number, article in @articles {
    every clause, given in article.reasons {
      @reason_at(Citation { article: number, clause }) == given
    }
  }

  @articles.any(article => article.reasons.has(reason))
}

// Where the reason at this place is given again with a higher rank, which leaves it nothing to do.
pub fn Code.overtaker(self, at: Citation) -> Citation? {
  claim if result is some(higher) {
    outranks(higher, at) and @reason_at(higher) == @reason_at(at)
  }

  claim if result is none and @reason_at(at) is some(given) {
    every higher: Citation { not outranks(higher, at) or @reason_at(higher) != given }
  }

  // A line that's struck out is never held against the player.
  claim if result is not none {
    every dilemma: Dilemma { @verdict(dilemma)?.citation != at }
  }

  reason = try @reason_at(at)
  for number, article in @articles {
    if article.reasons.find_last_where(other => other == reason) is some(clause) {
      highest = Citation { article: number, clause }
      return if highest == at { none } else { highest }
    }
  }

  none
}

// Where the reason for a choice belongs. If the code required the other choice, it's the newest
// exception to the article that did. Otherwise it's a new article, at the end.
pub spec fn Code.is_place_for(self, at: Citation, dilemma: Dilemma, spared: Track) -> Bool {
  if @verdict(dilemma) is some(defied) and defied.spare != spared {
    at.article == defied.citation.article and at.clause == @articles[at.article].reasons.size
  } else {
    at.article == @articles.size and at.clause == 0
  }
}

// This is the earlier code with one more reason, and with nothing else lost, gained or moved.
pub spec fn Code.extends(self, earlier: Code, added: Citation, reason: Reason) -> Bool {
  earlier.reason_at(added) is none
    and @reason_at(added) == reason
    and every at: Citation { at == added or @reason_at(at) == earlier.reason_at(at) }
}

// Writes down the reason for a choice, and returns where it went.
pub fn Code.adopt(edit self, reason: Reason, dilemma: Dilemma, spared: Track) -> Citation {
  proved require reason.spares(dilemma) == spared

  claim @extends(old self, result, reason)
  claim (old self).is_place_for(result, dilemma, spared)

  // Nobody is left with a code that condemns the very choice they've just explained.
  claim @verdict(dilemma) is some(verdict) and verdict.spare == spared

  // What the code had already decided only changes if the player defied it, and even then not if
  // it was decided by an article above the one that they defied.
  claim every other: Dilemma {
    if (old self).verdict(other) is some(settled) and @verdict(other) != settled {
      (old self).verdict(dilemma) is some(defied)
        and defied.spare != spared
        and defied.citation.article <= settled.citation.article
    }
  }

  if @verdict(dilemma) is some(verdict) and verdict.spare != spared {
    number = verdict.citation.article
    @articles[number].reasons.push(reason)
    return Citation { article: number, clause: @articles[number].reasons.size - 1 }
  }

  @articles.push(Article { reasons: [reason] })
  Citation { article: @articles.size - 1, clause: 0 }
}
