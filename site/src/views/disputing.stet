// Taking a friend's code as a rival.
import router
import widgets/toasts
import ./asking
import ../game
import ../rules/night { Night }
import ../rules/rival { Rival }
import ../words/rivalry

pub view DisputeButton(friend: Night) {
  <button class="primary" on.click={dispute(Rival.of(friend), friend.number)}>
    "Dispute this code"
  </button>
}

action dispute(opponent: Rival, number: u16) {
  skip if running

  game.catch_up()
  question = question_about(opponent)
  if question is some(Question { title, detail, accept, .. })
      and not await asking.confirm(title, detail: detail, accept: accept) {
    return
  }

  if question?.starts_afresh == true {
    game.start_afresh(opponent, number)
  } else {
    game.take_rival(opponent, number)
  }

  if game.night.rival == opponent { router.push("?") } else { toasts.show(asking.too_late) }
}

// `starts_afresh` is whether a yes clears away the saved night.
data Question { title: Text, detail: Text, accept: Text, starts_afresh: Bool }

// What has to be asked first, unless the saved night can simply take this rival.
fn question_about(opponent: Rival) -> Question? {
  if game.is_save_unreadable { return afresh_question("Your saved night can't be read.") }
  match game.night.rival {
    some(current) if current != opponent =>
      afresh_question("Your night already has a different rival, {rivalry.name(current)}.")
    none if game.night.stage is :over(_) and opponent.code == game.night.code => own_code_question
    else => none
  }
}

fn afresh_question(problem: Str) -> Question {
  Question {
    title: "Start afresh?",
    detail: "{problem} Disputing this code replaces your save with a new night and a blank code.",
    accept: "Start the night",
    starts_afresh: true,
  }
}

// A finished night that took its own code as its one rival would have nothing to dispute.
const own_code_question = Question {
  title: "Dispute your own code?",
  detail: "This code is the same as yours, line for line, and a night has only one rival.",
  accept: "Take it as my rival",
  starts_afresh: false,
}
