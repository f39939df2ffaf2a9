// Taking a friend's code as a rival.
import router
import widgets/toasts
import ./asking
import ../game
import ../rules/night { Night }
import ../rules/rival { Rival }
import ../words/rivalry

pub view DisputeButton(friend: Night) {
  <button class="primary" on.click={dispute(Rival.of(friend), friend.number)}>
    "Dispute this code"
  </button>
}

action dispute(opponent: Rival, number: u16) {
  skip if running

  game.catch_up()
  if obstacle(opponent) is some(problem) {
    detail = "{problem} Disputing this code replaces your save with a new night and a blank code."
    if not await asking.confirm("Start afresh?", detail: detail, accept: "Start the night") {
      return
    }

    game.start_afresh(opponent, number)
  } else {
    if is_own_code(opponent) {
      detail = "This code is the same as yours, line for line, and a night has only one rival."
      if not await asking.confirm(
        "Dispute your own code?",
        detail: detail,
        accept: "Take it as my rival",
      ) {
        return
      }
    }

    game.take_rival(opponent, number)
  }

  if game.night.rival == opponent { router.push("?") } else { toasts.show(asking.too_late) }
}

// A finished night that took its own code as its one rival would have nothing to dispute.
fn is_own_code(opponent: Rival) -> Bool {
  game.night.stage is :over(_) and game.night.rival is none and opponent.code == game.night.code
}

// Why the saved night can't simply take this rival.
fn obstacle(opponent: Rival) -> Text? {
  if game.is_save_unreadable { return "Your saved night can't be read." }
  current = try game.night.rival
  if current == opponent { return none }
  "Your night already has a different rival, {rivalry.name(current)}."
}
