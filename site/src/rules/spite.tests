import ./ghost
import ./samples { classic, code_of, history_of, promised_lunch }

test "someone who counts heads is first shown a promise, and the ghost rubs that in" {
  code = code_of([:number])
  trap = favorite(code, [classic], ghost.nearest_traps(code, history_of([classic])))
  expect trap == FollowUp { dilemma: promised_lunch, source: 0 }

  verdict = code.verdict(promised_lunch) else panic("the code is silent")
  expect sorest_point(promised_lunch, verdict, [classic]) == :promises
}
